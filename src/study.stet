// Tries every plan, and the land with no fences, through all of the site's seasons.
import ./excess { Excess, are_worst }
import ./land { Land }
import ./old_model { OldModel }
import ./site { Site }
import ./trial { Mismatch, Trial }

// Only `run` makes one, so there's nothing to rank unless the models agreed throughout.
pub type Study {
  pub readonly site: Site,
  pub readonly unfenced: Trial,
  pub readonly fenced: List<Trial>,        // One for each of the site's plans.
  pub readonly worst: List<List<Excess>>,  // For each plan, each field's greatest excess.
}
  // Every plan was tried on its own land, with the same seed, for the same time.
  claim has_run(@unfenced, @site.unfenced, @site.seed, @site.seasons)
  claim have_run(@fenced, @site, @site.seasons)
  // No season's excess on a field is missed, and none is made up.
  claim are_all_worst(@worst, @site, @fenced, @unfenced)

spec fn has_run(trial: Trial, land: Land, seed: u64, seasons: Int) -> Bool {
  trial.land == land and trial.seed == seed and trial.seasons_run == seasons
}

spec fn have_run(trials: [Trial], site: Site, seasons: Int) -> Bool {
  trials.size == site.plans.size
    and every at, plan in site.plans { has_run(trials[at], plan.land, site.seed, seasons) }
}

spec fn are_all_worst(worst: [List<Excess>], site: Site, fenced: [Trial], unfenced: Trial) -> Bool {
  worst.size == fenced.size and every at, trial in fenced {
    are_worst(worst[at], site.fields, trial.history, unfenced.history)
  }
}

// Whether this run is next, after this many. In each season, the land with no fences goes first,
// and then the plans in the file's order.
spec fn has_turn(site: Site, trial: Trial, name: Str?, runs_done: Int) -> Bool {
  turn = runs_done - trial.seasons_run * (site.plans.size + 1)
  if turn == 0 {
    name is none and trial.land == site.unfenced
  } else {
    site.plans.get(turn - 1) is some(plan) and name == plan.name and trial.land == plan.land
  }
}

// `plan` is the name of the plan that was being tried, or none for the land with no fences.
pub data Parted { plan: Text?, mismatch: Mismatch }

// All plans go through a season before any starts the next, so a mismatch is the earliest of all.
pub fn run(site: Site) -> Study uses OldModel {
  claim if succeeds { result.site == site and Trial.next_season never failed }

  // The runs take turns, none is skipped, and none follows a failure. So when one fails, all of the
  // earlier seasons have agreed for every plan, and so has this season for the earlier plans.
  claim before advance(trial, plan) {
    advance never failed and has_turn(site, trial, plan, advance.calls.size)
  }

  claim never uses Trial.next_season except [advance]

  // The mismatch that's reported is that run's.
  claim if fails Parted(parted) {
    any advance(trial, plan) failed Parted(found) {
      parted == found and parted.plan == plan and parted.mismatch.season == trial.seasons_run
    }
  }

  var unfenced = Trial.start(site.unfenced, site.seed)
  var fenced = site.plans.map(plan => Trial.start(plan.land, site.seed))
  var worst = List.filled(site.plans.size, List.filled(site.fields.size, excess.at_first))
  for season in 0..site.seasons {
    invariant has_run(unfenced, site.unfenced, site.seed, season) and have_run(fenced, site, season)
    invariant advance never failed and advance.calls.size == season * (site.plans.size + 1)
    invariant are_all_worst(worst, site, fenced, unfenced)

    unfenced = advance(unfenced, none)
    fenced = List.filled_by(fenced.size, at => advance(fenced[at], site.plans[at].name))
    worst = all_worst_so_far(worst, site, fenced, unfenced)
  }

  Study { site, unfenced, fenced, worst }
}

fn all_worst_so_far(
  earlier: [List<Excess>],
  site: Site,
  fenced: [Trial],
  unfenced: Trial,
) -> List<List<Excess>> {
  proved require earlier.size == fenced.size
  proved require every at, trial in fenced {
    trial.seasons_run == unfenced.seasons_run
      and are_worst(
        earlier[at],
        site.fields,
        trial.history[..trial.seasons_run],
        unfenced.history[..unfenced.seasons_run],
      )
  }

  claim are_all_worst(result, site, fenced, unfenced)

  List.filled_by(
    fenced.size,
    at => excess.worst_so_far(earlier[at], site.fields, fenced[at], unfenced),
  )
}

fn advance(trial: Trial, plan: Str?) -> Trial {
  claim if succeeds {
    has_run(result, trial.land, trial.seed, trial.seasons_run + 1)
      and result.history[..result.seasons_run] == trial.history
      and Trial.next_season never failed
  }

  claim if fails Parted(parted) {
    parted.plan == plan
      and parted.mismatch.season == trial.seasons_run
      and any Trial.next_season(tried) failed Mismatch(found) {
        tried == trial and found == parted.mismatch
      }
  }

  trial.next_season() catch Mismatch(mismatch) { fail Parted { plan, mismatch } }
}
