// These tests run main with the real Rust model, and a fake disk.
import system
import ./testing/command { report_on, run_on, saved_maps, village, village_report }

const fetch_village: [u8] = embed "../test/expected/fetch_village.txt"
const fetch_best_in_reach: [u8] = embed "../test/expected/fetch_best_in_reach.txt"
const fetch_tie: [u8] = embed "../test/expected/fetch_tie.txt"
const fetch_no_better: [u8] = embed "../test/expected/fetch_no_better.txt"
const fetch_one_cell: [u8] = embed "../test/expected/fetch_one_cell.txt"
const fetch_in_3_weathers: [u8] = embed "../test/expected/fetch_in_3_weathers.txt"

with command

test "the example is ranked, and the plan that buries the well isn't recommended" {
  expect report_on(village) == village_report
  expect Stdout.out.contains("Recommended: North wall.")
  expect Stdout.out.contains("Ruled out: Close hook buries the well.")
}

test "a mistake in the site file is reported" {
  expect run_on(village.replace("[20, 19]", "[48, 20]")) == 2 and Stdout.out == ""
  expect Log.lines[0].contains(`"the well" has the point [48, 20]`)
}

fn village_with_extra(cells: Int) -> List<u8> {
  village.replace(`"brush"`, "\"extra_brush\": {cells}, \"brush\"")
}

test "on the example, Great wall is worth fetching brush for, and the page gains just that line" {
  expect run_on(village_with_extra(each(8, 10))) == 0
  expect Stdout.out.utf8_lossy() == fetch_village.utf8_lossy()

  maps = saved_maps()
  recommended = "<p>Recommended: North wall.</p>"
  fetch = "<p>Fetch 8 more cells of brush and build Great wall, to keep 31 m³ more off the fields "
    + "than North wall.</p>"
  expect run_on(village) == 0 and maps.contains(fetch)
  expect maps == saved_maps().replace(recommended, recommended + fetch)
}

test "nothing is added if there's too little to fetch" {
  expect run_on(village_with_extra(each(0, 7))) == 0 and Stdout.out == village_report.bytes
}

test "nobody is sent for brush to build a plan that buries the well" {
  // Close hook and Long slant beat North wall and are in reach, but Great wall isn't.
  expect run_on(village_with_extra(13).replace(`"brush": 36`, `"brush": 23`)) == 0
  expect Stdout.out.contains("Recommended: North wall.\nRuled out: ")
  expect not Stdout.out.contains("Fetch") and not saved_maps().contains("Fetch")
}

fn wall(name: Str, from: Int, to: Int, row: Int = 2) -> Text {
  "\{\"name\": \"{name}\", \"fences\": [\{\"from\": [{from}, {row}], \"to\": [{to}, {row}]}]}"
}

// A small site whose plans are walls that run east and west.
fn walls(plans: [Text], brush: Int, extra: Int) -> Text {
  """
    \{"columns": 20, "rows": 14, "terrain": \{"invented": 87}, "seed": 28, "seasons": 4,
    "brush": {brush}, "extra_brush": {extra},
    "fields": [\{"name": "Amina's millet", "from": [3, 7], "to": [8, 11]},
      \{"name": "Issa's millet", "from": [11, 7], "to": [15, 10]}],
    "places": [\{"name": "the well", "from": [9, 5]}], "plans": [{plans.join(", ")}]}
    """
}

test "the brush is for the best plan in reach" {
  plans = [
    wall("Short wall", 8, 14),
    wall("Longest wall", 8, 19),
    wall("Middle wall", 8, 16),
    wall("Long wall", 8, 17),
  ]
  expect run_on(walls(plans, brush: 7, extra: 3)) == 0
  expect Stdout.out.utf8_lossy() == fetch_best_in_reach.utf8_lossy()
}

test "of plans that do as well as each other, it's for the first that needs least" {
  plans = [
    wall("Short wall", 8, 14),
    wall("Wide wall", 6, 19),
    wall("Musa's wall", 19, 8),
    wall("Hawa's wall", 8, 19),
  ]
  expect run_on(walls(plans, brush: 7, extra: 20)) == 0
  expect Stdout.out.utf8_lossy() == fetch_tie.utf8_lossy()
}

test "none is fetched for a plan that only does as well as the recommended one" {
  plans = [wall("Short wall", 8, 14), wall("Wider wall", 6, 14)]
  expect run_on(walls(plans, brush: 7, extra: 5)) == 0
  expect Stdout.out.utf8_lossy() == fetch_no_better.utf8_lossy()
}

test "one more cell can beat no fences, when no plan is recommended" {
  plans = [wall("Back fence", 2, 5, row: 7), wall("Short wall", 8, 14)]
  expect run_on(walls(plans, brush: 6, extra: 1).replace("[9, 5]", `[1, 12], "buried_at": 6`)) == 0
  expect Stdout.out.utf8_lossy() == fetch_one_cell.utf8_lossy()
}

test "in several weathers, the gain is the difference of the exact averages" {
  plans = [wall("Middle wall", 8, 16), wall("Longest wall", 8, 19)]
  source = walls(plans, brush: 9, extra: 3).replace(`"seasons"`, `"weathers": 3, "seasons"`)
  expect run_on(source) == 0 and Stdout.out.utf8_lossy() == fetch_in_3_weathers.utf8_lossy()
}

test "a gain that rounds to 0.0 still gets its line" {
  expect run_on("""
    \{"columns": 10, "rows": 8, "terrain": \{"invented": 87}, "seed": 20, "weathers": 100,
    "seasons": 1, "brush": 1, "extra_brush": 1, "places": [],
    "fields": [\{"name": "Amina's millet", "from": [1, 3], "to": [3, 5]}],
    "plans": [{wall("One cell", 1, 1, row: 1)}, {wall("Two cells", 0, 1, row: 0)}]}
    """)
    == 0
  expect Stdout.out.contains(
    "Recommended: One cell.\nFetch 1 more cell of brush and build Two cells, to keep 0.0 m³ more "
      + "off the fields than One cell, on average.\n"
  )
}

test "less than no extra brush is refused" {
  expect run_on(walls([wall("Short wall", 8, 14)], brush: 7, extra: -1)) == 2 and Stdout.out == ""
  expect Log.lines[0].contains("extra_brush")
}
