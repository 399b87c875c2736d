import ./grid { Point }
import ./site
import ./trial { Crossings, Difference, Mismatch }

// The land is bare, so its sand blows in from the north and east. There's brush for one side.
table Kind | fences: Str {
  helpful  | `{"from": [9, 0], "to": [9, 9]}`
  useless  | ""
  too_long | `{"from": [0, 0], "to": [9, 0]}, {"from": [9, 0], "to": [9, 9]}`
}

// The plans are called A, B and C.
fn concluded(plans: [Str]) -> List<Text> {
  names = ["A", "B", "C"]
  entries =
    List.filled_by(plans.size, at => "\{\"name\": \"{names[at]}\", \"fences\": [{plans[at]}]}")
  bare = List.filled(10, List.filled(10, 0))
  results = study.run(site.parse("""
    \{"columns": 10, "rows": 10, "terrain": \{"surveyed": {bare}}, "seed": 1, "seasons": 1,
    "brush": 10, "fields": [\{"name": "Millet", "from": [2, 2], "to": [7, 7]}],
    "places": [], "plans": [{entries.join(", ")}]}
    """))
  conclusions(results, ranking.rank(results))
}

test "the conclusions are true of every mix of three plans" {
  kinds = [each(Kind.all), each(Kind.all), each(Kind.all)]
  names = ["A", "B", "C"]
  var expected = List<Text>()
  if kinds.find(:helpful) is some(at) {
    expected.push("Recommended: {names[at]}.")
  } else if kinds.has(:useless) {
    expected.push("No plan is recommended, as none that's allowed does better than no fences.")
  } else {
    expected.push("No plan is recommended, as every one is ruled out.")
  }

  for at, kind in kinds {
    if kind is :too_long {
      expected.push("Ruled out: {names[at]} needs 19 cells of brush, and there's enough for 10.")
    }
  }

  expect concluded(kinds.map(kind => kind.fences)) == expected
}

fn parting_in_season_6(plan: Str?, difference: Difference) -> Text {
  parting(Parted { plan, mismatch: Mismatch { season: 5, difference } })
}

test "each number in a mismatch is given to the right model" {
  start = "the models parted in season 6 (hot season of year 2), "
  expect parting_in_season_6("Wall", :height(Point { x: 1, y: 2 }, 3, 4))
    == start + `under the plan "Wall": at [1, 2], the height in slabs is 3 in Stet and 4 in Rust`
  expect parting_in_season_6(none, :cell_count(12, 13))
    == start + "with no fences: the map has 12 cells in Stet and 13 in Rust"

  in_stet = Crossings { blown_in: 7, blown_out: 2 }
  in_rust = Crossings { blown_in: 3, blown_out: 4 }
  expect parting_in_season_6(none, :crossings(in_stet, in_rust))
    == start
      + "with no fences: at the edge, Stet counts 7 slabs in and 2 out, and Rust counts 3 in and 4 out"
}
