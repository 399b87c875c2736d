// A mismatch, impossible wind or impossible terrain halts the ranking.
import /src/old_model { OldModel, RawStorm }
import /src/site
import /src/study
import /src/testing/command { run_on, saved_maps, village }
import /src/testing/sites { two_walls }

with command

// In this site's next run, the Rust model gives its true answers until this call, which has a slab
// too many on this cell. Returns the cell's true height.
fn spoil_answer(source: [u8], call: Size, cell: Size) -> Int {
  _ = study.run(site.parse(source))
  var answers = OldModel.run_season.calls[..call + 1].filter_map(made => made.result)
  height = answers[call].heights[cell]
  answers[call].heights[cell] += 1
  for answer in answers { OldModel.run_season.answer_next(answer) }
  height
}

test "a mismatch halts the ranking, and shows the season and the place" {
  height = spoil_answer(village, call: 14, cell: 48 * 9 + 35)  // The second plan's third season.
  expect run_on(village) == 1 and Stdout.out == "" and not Fs.files.has("maps.html")
  expect Log.lines == [
    "dunes: no ranking, because the models parted in season 3 (rains of year 1), under the plan "
      + "\"Long slant\": at [35, 9], the height in slabs is {height} in Stet and {height + 1} in Rust",
  ]
}

test "a mismatch in a later weather halts the whole ranking, and gives that weather's seed" {
  // This is Near wall's second season in the third weather.
  height = spoil_answer(two_walls(4).source(), call: 19, cell: 0)
  expect run_on(two_walls(4).source()) == 1 and Stdout.out == "" and not Fs.files.has("maps.html")
  expect Log.lines == [
    "dunes: no ranking, because the models parted in season 2 (hot season of year 1), under the "
      + "plan \"Near wall\": at [0, 0], the height in slabs is {height} in Stet and {height + 1} in "
      + "Rust (in the weather with seed 30)",
  ]
}

test "bad wind halts the ranking" {
  OldModel.storms.answer_next([RawStorm { bearing: 45, speed: 900 }])
  expect run_on(village) == 4 and Stdout.out == ""
  expect Log.lines[0].contains(
    "season 1 (harmattan of year 1), the Rust wind tables gave a storm of 900"
  )
}

test "bad wind in a later weather halts the whole ranking, and gives that weather's seed" {
  storms = OldModel.storms(28, 0)
  for _ in 0..3 { OldModel.storms.answer_next(storms) }
  OldModel.storms.answer_next(List.filled(124, RawStorm { bearing: 45, speed: 9 }))
  expect run_on(two_walls(4).source()) == 4 and Stdout.out == "" and not Fs.files.has("maps.html")
  expect Log.lines == [
    "dunes: no ranking, because in season 1 (harmattan of year 1), the Rust wind tables gave 124 "
      + "storms, and a season has room for 123 (in the weather with seed 29)",
  ]
}

test "bad terrain halts the ranking" {
  OldModel.invent_terrain.answer_next([])
  expect run_on(village) == 4 and Log.lines == ["dunes: the Rust model invented impossible terrain"]
}

test "a run that gives no ranking leaves older maps as they were" {
  Fs.files["maps.html"] = "older maps"
  OldModel.storms.answer_next(List.filled(124, RawStorm { bearing: 45, speed: 9 }))
  expect run_on(village) == 4
  expect Log.lines[0].ends_with("gave 124 storms, and a season has room for 123")

  OldModel.storms.answer_next([])  // The Rust model has its storms, and this one has none.
  expect run_on(village) == 1
  expect Log.lines[1].contains("parted in season 1 (harmattan of year 1), with no fences")
  expect saved_maps() == "older maps" and Stdout.out == ""
}
