import ./grid { Point }
import ./land { Land }
import ./old_model { OldModel }
import ./site
import ./trial { Crossings, Difference, Mismatch }

// The land is bare, so its sand blows in from the north and east. There's brush for one side.
table Kind | fences: Str {
  helpful  | `{"from": [9, 0], "to": [9, 9]}`
  useless  | ""
  too_long | `{"from": [0, 0], "to": [9, 0]}, {"from": [9, 0], "to": [9, 9]}`
}

// The plans are called A, B and C.
fn concluded(plans: [Str]) -> List<Text> {
  names = ["A", "B", "C"]
  entries =
    List.filled_by(plans.size, at => "\{\"name\": \"{names[at]}\", \"fences\": [{plans[at]}]}")
  bare = List.filled(10, List.filled(10, 0))
  results = study.run(site.parse("""
    \{"columns": 10, "rows": 10, "terrain": \{"surveyed": {bare}}, "seed": 1, "seasons": 1,
    "brush": 10, "fields": [\{"name": "Millet", "from": [2, 2], "to": [7, 7]}],
    "places": [], "plans": [{entries.join(", ")}]}
    """))
  conclusions(results, ranking.rank(results))
}

test "the conclusions are true of every mix of three plans" {
  kinds = [each(Kind.all), each(Kind.all), each(Kind.all)]
  names = ["A", "B", "C"]
  var expected = List<Text>()
  if kinds.find(:helpful) is some(at) {
    expected.push("Recommended: {names[at]}.")
  } else if kinds.has(:useless) {
    expected.push("No plan is recommended, as none that's allowed does better than no fences.")
  } else {
    expected.push("No plan is recommended, as every one is ruled out.")
  }

  for at, kind in kinds {
    if kind is :too_long {
      expected.push("Ruled out: {names[at]} needs 19 cells of brush, and there's enough for 10.")
    }
  }

  expect concluded(kinds.map(kind => kind.fences)) == expected
}

// The slabs on these cells after each season, going by the Rust model alone.
fn slabs_by_season(ground: Land, cells: [Size], seed: u64, seasons: Size) -> List<Int> {
  var heights = copy ground.first_heights, totals = List<Int>()
  for season in 0..seasons {
    heights = OldModel.run_season(ground, heights, seed, season).heights.map(slabs => Size(slabs))
    totals.push(cells.sum(cell => Int(heights[cell])))
  }

  totals
}

type Seasons = Int where 1 <= it <= 10
type Column = Int where 0 <= it <= 9

test "a field is buried if it's 5 cm deeper after any season, and its worst season is named" (
  seed: u64,
  seasons: Seasons,
  a: Column,
  b: Column,
) {
  village = site.parse("""
    \{"columns": 10, "rows": 8, "terrain": \{"invented": {seed}}, "seed": {seed},
    "seasons": {seasons}, "brush": 8, "places": [],
    "fields": [\{"name": "West", "from": [0, 3], "to": [3, 7]},
      \{"name": "East", "from": [6, 4], "to": [8, 5]}],
    "plans": [\{"name": "A", "fences": [\{"from": [{a}, 0], "to": [{a}, 7]}]},
      \{"name": "B", "fences": [\{"from": [{b}, 2], "to": [{b}, 5]}]}]}
    """)
  results = study.run(village)
  sentences = conclusions(results, ranking.rank(results))
  for plan in village.plans {
    var expected = List<Text>()
    for field in village.fields {
      fenced = slabs_by_season(plan.land, field.cells, seed, seasons)
      unfenced = slabs_by_season(village.unfenced, field.cells, seed, seasons)
      extra = List.filled_by(seasons, at => fenced[at] - unfenced[at])
      most = extra.max() else panic("there's a season")
      if most * 25 >= 5 * field.cells.size {
        season = (extra.find(most) else panic("it's one of them")) + 1
        expected.push(
          "Ruled out: {plan.name} buries {field.name}, with {most} m³ more than no fences after season {season}."
        )
      }
    }

    expect expected.is_empty() or sentences[0] != "Recommended: {plan.name}."
    expect sentences.filter(line => line.starts_with("Ruled out: {plan.name} ")) == expected
  }
}

fn parting_in_season_6(plan: Str?, difference: Difference) -> Text {
  parting(Parted { seed: 1, plan, mismatch: Mismatch { season: 5, difference } })
}

test "each number in a mismatch is given to the right model" {
  start = "the models parted in season 6 (hot season of year 2), "
  expect parting_in_season_6("Wall", :height(Point { x: 1, y: 2 }, 3, 4))
    == start + `under the plan "Wall": at [1, 2], the height in slabs is 3 in Stet and 4 in Rust`
  expect parting_in_season_6(none, :cell_count(12, 13))
    == start + "with no fences: the map has 12 cells in Stet and 13 in Rust"

  in_stet = Crossings { blown_in: 7, blown_out: 2 }
  in_rust = Crossings { blown_in: 3, blown_out: 4 }
  expect parting_in_season_6(none, :crossings(in_stet, in_rust))
    == start
      + "with no fences: at the edge, Stet counts 7 slabs in and 2 out, and Rust counts 3 in and 4 out"
}
