// Tries every plan, and the land with no fences, through all of the site's seasons.
import ./land { Land }
import ./site { Site }
import ./trial { Mismatch, Trial }

// Only `run` makes one, so there's nothing to rank unless the models agreed throughout.
pub type Study {
  pub readonly site: Site,
  pub readonly unfenced: Trial,
  pub readonly fenced: List<Trial>,  // One for each of the site's plans.
}
  // Every plan was tried on its own land, with the same seed, for the same time.
  claim has_run(@unfenced, @site.unfenced, @site.seed, @site.seasons)
  claim have_run(@fenced, @site, @site.seasons)

spec fn has_run(trial: Trial, land: Land, seed: u64, seasons: Int) -> Bool {
  trial.land == land and trial.seed == seed and trial.seasons_run == seasons
}

spec fn have_run(trials: [Trial], site: Site, seasons: Int) -> Bool {
  trials.size == site.plans.size
    and every at, plan in site.plans { has_run(trials[at], plan.land, site.seed, seasons) }
}

// `plan` is the name of the plan that was being tried, or none for the land with no fences.
pub data Parted { plan: Text?, mismatch: Mismatch }

// All plans go through a season before any starts the next, so a mismatch is the earliest of all.
pub fn run(site: Site) -> Study {
  claim if succeeds { result.site == site and Trial.next_season never failed }

  var unfenced = Trial.start(site.unfenced, site.seed)
  var fenced = site.plans.map(plan => Trial.start(plan.land, site.seed))
  for season in 0..site.seasons {
    invariant has_run(unfenced, site.unfenced, site.seed, season) and have_run(fenced, site, season)

    unfenced = advance(unfenced, none)
    fenced = List.filled_by(fenced.size, at => advance(fenced[at], site.plans[at].name))
  }

  Study { site, unfenced, fenced }
}

fn advance(trial: Trial, plan: Str?) -> Trial {
  claim if succeeds {
    has_run(result, trial.land, trial.seed, trial.seasons_run + 1)
  }

  trial.next_season() catch Mismatch(mismatch) { fail Parted { plan, mismatch } }
}
