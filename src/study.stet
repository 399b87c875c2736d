// Tries every plan, and the land with no fences, through all of the site's weathers and seasons.
import ./old_model { OldModel }
import ./site { Site }
import ./trial { Trial }
import ./weather { Parted, Weather }

// Only `run` makes one, so there's nothing to rank unless the models agreed throughout.
pub type Study { pub readonly site: Site, pub readonly weathers: List<Weather> }
  claim have_run(@weathers, @site, @site.seasons)

// Each weather is a run of its own, from the site's terrain and with its own seed.
spec fn have_run(weathers: [Weather], site: Site, seasons: Int) -> Bool {
  weathers.size == site.weathers
    and every at, weather in weathers { weather.is_run_of(site, site.seed_of(at), seasons) }
}

// Whether this weather is next, after this many have had a turn. In each season, they go in order.
spec fn has_turn(site: Site, weather: Weather, turns_done: Int) -> Bool {
  at = turns_done - weather.unfenced.seasons_run * site.weathers
  0 <= at < site.weathers and weather.seed() == site.seed_of(at)
}

// All weathers go through a season before any starts the next, so a mismatch is the earliest of
// all.
pub fn run(site: Site) -> Study uses OldModel {
  claim if succeeds { result.site == site and Trial.next_season never failed }

  // The weathers take turns, none is skipped, and none follows a failure. So when one fails, all of
  // the earlier seasons have agreed in every weather, and so has this season in the earlier ones.
  claim before Weather.next_season(weather, _) {
    Weather.next_season never failed and has_turn(site, weather, Weather.next_season.calls.size)
  }

  claim never uses Trial.next_season except [Weather.next_season]

  // The mismatch that's reported is that turn's.
  claim if fails Parted(parted) {
    any Weather.next_season(weather, _) failed Parted(found) {
      parted == found
        and parted.seed == weather.seed()
        and parted.mismatch.season == weather.unfenced.seasons_run
    }
  }

  var weathers = List.filled_by(site.weathers, at => Weather.start(site, site.seed_of(at)))
  for season in 0..site.seasons {
    // Between seasons, every weather has come just as far as the others.
    invariant have_run(weathers, site, season)
    invariant Weather.next_season.calls.size == season * site.weathers

    // Each is replaced as it goes, so that there's never a second copy of them all.
    for at in 0..site.weathers {
      invariant weathers.size == site.weathers and every other, weather in weathers {
        weather.is_run_of(site, site.seed_of(other), if other < at { season + 1 } else { season })
      }

      invariant Weather.next_season.calls.size == season * site.weathers + at

      weathers[at] = weathers[at].next_season(site)
    }
  }

  Study { site, weathers }
}
