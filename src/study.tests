import ./land { Land }
import ./old_model { SeasonEnd }
import ./sand { Sand }
import ./trial { Mismatch }

fn two_plans(seasons: Int = 3) -> Site {
  site.parse("""
    \{"columns": 8, "rows": 8, "terrain": \{"invented": 1}, "seed": 1, "seasons": {seasons},
    "brush": 8,
    "fields": [\{"name": "Millet", "from": [0, 6], "to": [1, 7]},
      \{"name": "By the wall", "from": [3, 0], "to": [4, 7]}], "places": [],
    "plans": [
      \{"name": "Nothing", "fences": []},
      \{"name": "Wall", "fences": [\{"from": [4, 0], "to": [4, 7]}]}]}
    """)
}

// All of a trial but its history, which only proofs can read.
fn state(trial: Trial) -> (Land, u64, Size, Sand, List<Size>) {
  (trial.land, trial.seed, trial.seasons_run, trial.sand, trial.peaks)
}

test "a plan with no fences has exactly the luck of the unfenced land" {
  study = run(two_plans())
  expect state(study.weather.fenced[0]) == state(study.weather.unfenced)
  expect study.weather.fenced[1].sand != study.weather.unfenced.sand

  again = run(two_plans())
  expect again.site == study.site and state(again.weather.unfenced) == state(study.weather.unfenced)
  expect again.weather.worst == study.weather.worst
  expect again.weather.fenced.map(trial => state(trial))
    == study.weather.fenced.map(trial => state(trial))
}

test "of seasons that tie for a field's worst excess, the earliest is kept" {
  // One season blows, and then both models are becalmed.
  one_season = run(two_plans(seasons: 1))
  first = OldModel.run_season.calls.filter_map(call => call.result)
  for storms in OldModel.storms.calls.filter_map(call => call.result) + List.filled(6, []) {
    OldModel.storms.answer_next(storms)
  }

  calm = first.map(end => SeasonEnd { ..end, blown_in: 0, blown_out: 0 })
  for answer in first + calm + calm { OldModel.run_season.answer_next(answer) }

  expect one_season.weather.worst[1][1].season == 1
    and run(two_plans()).weather.worst == one_season.weather.worst
}

test "the Rust tables give every plan the same storms in a season" {
  _ = run(two_plans())
  storms = OldModel.storms.calls.filter_map(call => call.result)
  expect storms.size == 9
  for at in 0..9 { expect storms[at] == storms[at - at % 3] }
}

test "the Rust model is asked about every plan in every season, a season at a time" {
  _ = run(two_plans())
  expect OldModel.run_season.calls.map(call => call.args.season) == [0, 0, 0, 1, 1, 1, 2, 2, 2]
}

test "a mismatch stops everything, and names its plan and season" {
  _ = run(two_plans())
  answers = OldModel.run_season.calls.filter_map(call => call.result)
  wrong = each(0..9)
  for answer in answers[..wrong] { OldModel.run_season.answer_next(answer) }
  OldModel.run_season.answer_next(SeasonEnd { ..answers[wrong], heights: [] })

  plans: List<Text?> = [none, "Nothing", "Wall"]
  plan = plans[wrong % 3]
  mismatch = Mismatch { season: wrong / 3, difference: :cell_count(64, 0) }
  expect run(two_plans()) fails Parted { plan, mismatch }
  expect OldModel.run_season.calls.size == 9 + wrong + 1
}
