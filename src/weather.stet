// Tries every plan, and the land with no fences, in the weather that one seed gives.
import ./excess { Excess, are_greatest }
import ./land { Land }
import ./site { Site }
import ./trial { Mismatch, Trial }

pub data Weather {
  unfenced: Trial,
  fenced: List<Trial>,                    // One for each of the site's plans.
  greatest_excesses: List<List<Excess>>,  // By plan, and then by field.
}

pub fn Weather.seed(self) -> u64 { @unfenced.seed }

// `plan` is a plan's position in the site file, or none for the land with no fences.
pub fn Weather.trial(self, plan: Size?) -> read Trial {
  if plan is some(at) { @fenced[at] } else { @unfenced }
}

// Every plan was tried on its own land, with the same seed, for the same time. No season's excess
// on a field is missed, and none is made up.
pub spec fn Weather.is_run_of(self, site: Site, seed: u64, seasons: Int) -> Bool {
  has_run(@unfenced, site.unfenced, seed, seasons)
    and have_run(@fenced, site, seed, seasons)
    and are_all_greatest(@greatest_excesses, site, @fenced, @unfenced)
}

spec fn has_run(trial: Trial, land: Land, seed: u64, seasons: Int) -> Bool {
  trial.land == land and trial.seed == seed and trial.seasons_run == seasons
}

spec fn have_run(trials: [Trial], site: Site, seed: u64, seasons: Int) -> Bool {
  trials.size == site.plans.size
    and every at, plan in site.plans { has_run(trials[at], plan.land, seed, seasons) }
}

spec fn are_all_greatest(
  excesses: [List<Excess>],
  site: Site,
  fenced: [Trial],
  unfenced: Trial,
) -> Bool {
  excesses.size == fenced.size and every at, trial in fenced {
    are_greatest(excesses[at], site.fields, trial.history, unfenced.history)
  }
}

// Whether this run is next, after this many. The land with no fences goes first, and then the plans
// in the file's order.
spec fn has_turn(weather: Weather, site: Site, trial: Trial, name: Str?, runs_done: Int) -> Bool {
  if runs_done == 0 {
    name is none and trial == weather.unfenced
  } else {
    site.plans.get(runs_done - 1) is some(plan)
      and name == plan.name
      and weather.fenced.get(runs_done - 1) == trial
  }
}

// `plan` is the name of the plan that was being tried, or none for the land with no fences.
pub data Parted { seed: u64, plan: Text?, mismatch: Mismatch }

pub fn Weather.start(site: Site, seed: u64) -> Weather {
  claim result.is_run_of(site, seed, 0)

  Weather {
    unfenced: Trial.start(site.unfenced, seed),
    fenced: site.plans.map(plan => Trial.start(plan.land, seed)),
    greatest_excesses: List.filled(site.plans.size, List.filled(site.fields.size, excess.at_first)),
  }
}

pub fn Weather.next_season(self, site: Site) -> Weather {
  proved require @is_run_of(site, @seed(), @unfenced.seasons_run)
  claim if succeeds {
    result.is_run_of(site, @seed(), @unfenced.seasons_run + 1) and Trial.next_season never failed
  }

  // The runs take turns, none is skipped, and none follows a failure. So when one fails, this
  // season has agreed for the earlier plans.
  claim before advance(trial, plan) {
    advance never failed and has_turn(self, site, trial, plan, advance.calls.size)
  }

  claim never uses Trial.next_season except [advance]

  // The mismatch that's reported is that run's.
  claim if fails Parted(parted) {
    parted.seed == @seed()
      and parted.mismatch.season == @unfenced.seasons_run
      and any advance(_, plan) failed Parted(found) { parted == found and parted.plan == plan }
  }

  unfenced = advance(@unfenced, none)
  fenced = List.filled_by(@fenced.size, at => advance(@fenced[at], site.plans[at].name))
  prove have_run(fenced, site, @seed(), @unfenced.seasons_run + 1)
  greatest_excesses = all_greatest_so_far(@greatest_excesses, site, fenced, unfenced)
  Weather { unfenced, fenced, greatest_excesses }
}

fn all_greatest_so_far(
  earlier: [List<Excess>],
  site: Site,
  fenced: [Trial],
  unfenced: Trial,
) -> List<List<Excess>> {
  proved require earlier.size == fenced.size
  proved require every at, trial in fenced {
    trial.seasons_run == unfenced.seasons_run
      and are_greatest(
        earlier[at],
        site.fields,
        trial.history[..trial.seasons_run],
        unfenced.history[..unfenced.seasons_run],
      )
  }

  claim are_all_greatest(result, site, fenced, unfenced)

  List.filled_by(
    fenced.size,
    at => excess.greatest_so_far(earlier[at], site.fields, fenced[at], unfenced),
  )
}

fn advance(trial: Trial, plan: Str?) -> Trial {
  claim if succeeds {
    has_run(result, trial.land, trial.seed, trial.seasons_run + 1)
      and result.history[..result.seasons_run] == trial.history
      and Trial.next_season never failed
  }

  claim if fails Parted(parted) {
    parted.plan == plan
      and parted.seed == trial.seed
      and parted.mismatch.season == trial.seasons_run
      and any Trial.next_season(tried) failed Mismatch(found) {
        tried == trial and found == parted.mismatch
      }
  }

  trial.next_season() catch Mismatch(mismatch) { fail Parted { seed: trial.seed, plan, mismatch } }
}
