// The command's main job. The tests in end_to_end/ run it too, with a file for each other subject.
import ./testing/command { refusal_of, report_on, run_on, village, village_report }
import ./testing/sites { Draft, Fence, Field, Plan, two_walls }

with command

test "the example is ranked, and the plan that buries the well isn't recommended" {
  expect report_on(village) == village_report
  expect Stdout.out.contains("Recommended: North wall.")
  expect Stdout.out.contains("Ruled out: Close hook buries the well.")
}

test "a surveyed site is ranked, and fences that cross share their cell" {
  var depths = List.filled(9, List.filled(12, 0))
  for (x, y, slabs) in [(10, 1, 60), (9, 2, 8), (2, 6, 2)] { depths[y][x] = slabs }
  cross: List<Fence> = [Fence { from: (1, 3), to: (8, 3) }, Fence { from: (7, 2), to: (7, 8) }]
  draft = Draft {
    columns: 12,
    rows: 9,
    terrain: :surveyed(depths),
    seed: 5,
    seasons: 4,
    brush: 14,
    fields: [Field { name: "Amina's millet", from: (1, 5), to: (4, 7) }],
    plans: [Plan { name: "Nothing", fences: [] }, Plan { name: "Cross", fences: cross }],
  }

  expect report_on(draft.source()) == """
    The Stet and Rust models agreed in every cell, each season for 4 seasons.

    Sand on the fields at the end, in cubic meters:
    Plan       Rank  Brush  Amina's millet  In all  Kept off
    Cross         1     14               6       6         9
    Nothing       2      0              15      15         0
    No fences            0              15      15         0

    Recommended: Cross.
    Warning: only one weather was tried, and another may bury a place or a field. Before you build, set "weathers" to 20 or more.

    All of the sand, in cubic meters:
    Plan       At first  Blown in  Blown out  At the end
    Cross            70       188         73         185
    Nothing          70       188        115         143
    No fences        70       188        115         143

    """
}

test "a mistake in the site file is reported" {
  expect run_on(village.replace("[20, 19]", "[48, 20]")) == 2 and Stdout.out == ""
  expect Log.lines[0].contains(`"the well" has the point [48, 20]`)
}

test "fields that overlap are refused" {
  var draft = two_walls(none)
  draft.fields[1].from = (8, 7)
  Fs.files["site.json"] = draft.source().bytes
  expect refusal_of("site.json", "maps.html")
    == `dunes: site.json: "Issa's millet" overlaps another field`
}
