import ./land { Land }
import ./old_model { SeasonEnd }
import ./sand { Sand }
import ./trial { Mismatch }

fn two_plans(seasons: Int = 3, seed: u64 = 1, weathers: Int = 1) -> Site {
  site.parse("""
    \{"columns": 8, "rows": 8, "terrain": \{"invented": 1}, "seed": {seed}, "seasons": {seasons},
    "weathers": {weathers}, "brush": 8,
    "fields": [\{"name": "Millet", "from": [0, 6], "to": [1, 7]},
      \{"name": "By the wall", "from": [3, 0], "to": [4, 7]}], "places": [],
    "plans": [
      \{"name": "Nothing", "fences": []},
      \{"name": "Wall", "fences": [\{"from": [4, 0], "to": [4, 7]}]}]}
    """)
}

// All of a trial but its history, which only proofs can read.
fn state(trial: Trial) -> (Land, u64, Size, Sand, List<Size>) {
  (trial.land, trial.seed, trial.seasons_run, trial.sand, trial.peaks)
}

test "a plan with no fences has exactly the luck of the unfenced land" {
  study = run(two_plans())
  expect state(study.weathers[0].fenced[0]) == state(study.weathers[0].unfenced)
  expect study.weathers[0].fenced[1].sand != study.weathers[0].unfenced.sand

  again = run(two_plans())
  expect again.site == study.site
    and state(again.weathers[0].unfenced) == state(study.weathers[0].unfenced)
  expect again.weathers[0].greatest_excesses == study.weathers[0].greatest_excesses
  expect again.weathers[0].fenced.map(trial => state(trial))
    == study.weathers[0].fenced.map(trial => state(trial))
}

test "of seasons that tie for a field's greatest excess, the earliest is kept" {
  // One season blows, and then both models are becalmed.
  one_season = run(two_plans(seasons: 1))
  first = OldModel.run_season.calls.filter_map(call => call.result)
  for storms in OldModel.storms.calls.filter_map(call => call.result) + List.filled(6, []) {
    OldModel.storms.answer_next(storms)
  }

  calm = first.map(end => SeasonEnd { ..end, blown_in: 0, blown_out: 0 })
  for answer in first + calm + calm { OldModel.run_season.answer_next(answer) }

  expect one_season.weathers[0].greatest_excesses[1][1].season == 1
    and run(two_plans()).weathers[0].greatest_excesses == one_season.weathers[0].greatest_excesses
}

test "the Rust tables give every plan the same storms in a season" {
  _ = run(two_plans())
  storms = OldModel.storms.calls.filter_map(call => call.result)
  expect storms.size == 9
  for at in 0..9 { expect storms[at] == storms[at - at % 3] }
}

test "the Rust model is asked about every plan in every season, a season at a time" {
  _ = run(two_plans())
  expect OldModel.run_season.calls.map(call => call.args.season) == [0, 0, 0, 1, 1, 1, 2, 2, 2]
}

test "a mismatch stops everything, and names its plan and season" {
  _ = run(two_plans())
  answers = OldModel.run_season.calls.filter_map(call => call.result)
  wrong = each(0..9)
  for answer in answers[..wrong] { OldModel.run_season.answer_next(answer) }
  OldModel.run_season.answer_next(SeasonEnd { ..answers[wrong], heights: [] })

  plans: List<Text?> = [none, "Nothing", "Wall"]
  plan = plans[wrong % 3]
  mismatch = Mismatch { season: wrong / 3, difference: :cell_count(64, 0) }
  expect run(two_plans()) fails Parted { seed: 1, plan, mismatch }
  expect OldModel.run_season.calls.size == 9 + wrong + 1
}

type OneToFour = Int where 1 <= it <= 4

test "each weather gives exactly the sand that its seed gives alone" (
  drawn: u64,
  weathers: OneToFour,
  seasons: OneToFour,
) {
  seed = each(drawn, u64.max_value() - 1)
  together = run(two_plans(seasons, seed, weathers)).weathers
  expect together.size == weathers
  for at, weather in together {
    alone = run(two_plans(seasons, seed +% u64(at))).weathers[0]
    expect state(weather.unfenced) == state(alone.unfenced)
      and weather.greatest_excesses == alone.greatest_excesses
    expect weather.fenced.map(trial => state(trial)) == alone.fenced.map(trial => state(trial))
  }
}

test "the models are compared by season, then by weather and then by plan, until they part" {
  village = two_plans(seasons: 2, seed: 7, weathers: 3)
  _ = run(village)
  answers = OldModel.run_season.calls.filter_map(call => call.result)
  wrong = each(0..18)
  for answer in answers[..wrong] { OldModel.run_season.answer_next(answer) }
  OldModel.run_season.answer_next(SeasonEnd { ..answers[wrong], heights: [] })

  plans: List<Text?> = [none, "Nothing", "Wall"]
  (seed, plan) = (u64(7 + wrong / 3 % 3), plans[wrong % 3])
  mismatch = Mismatch { season: wrong / 9, difference: :cell_count(64, 0) }
  expect run(village) fails Parted { seed, plan, mismatch }
  expect OldModel.run_season.calls.size == 18 + wrong + 1
}
