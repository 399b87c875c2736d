// Tries every plan, and the land with no fences, through all of the site's seasons.
import ./old_model { OldModel }
import ./site { Site }
import ./trial { Trial }
import ./weather { Parted, Weather }

// Only `run` makes one, so there's nothing to rank unless the models agreed throughout.
pub type Study { pub readonly site: Site, pub readonly weather: Weather }
  claim @weather.is_run_of(@site, @site.seed, @site.seasons)

// All plans go through a season before any starts the next, so a mismatch is the earliest of all.
pub fn run(site: Site) -> Study uses OldModel {
  claim if succeeds { result.site == site and Trial.next_season never failed }

  // No season is skipped, and none follows a failure.
  claim before Weather.next_season(weather, _) {
    Weather.next_season never failed
      and weather.is_run_of(site, site.seed, Weather.next_season.calls.size)
  }

  claim never uses Trial.next_season except [Weather.next_season]

  // The mismatch that's reported is that season's.
  claim if fails Parted(parted) {
    any Weather.next_season(_, _) failed Parted(found) { parted == found }
  }

  var weather = Weather.start(site, site.seed)
  for season in 0..site.seasons {
    invariant weather.is_run_of(site, site.seed, season)
    invariant Weather.next_season never failed and Weather.next_season.calls.size == season

    weather = weather.next_season(site)
  }

  Study { site, weather }
}
