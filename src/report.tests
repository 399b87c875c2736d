import ./grid { Point }
import ./land { Land }
import ./page
import ./site { Field }
import ./testing/by_hand { in_tenths, rust_heights }
import ./testing/sites { Draft, Fence, bare, half_hook, hook, lettered, wall }
import ./trial { Crossings, Difference, Mismatch, Trial }

const warning = "Warning: only one weather was tried, and another may bury a place or a field. "
  + `Before you build, set "weathers" to 20 or more.`

// Plans for the bare land, when there's brush for one side of it.
table Kind | fences: List<Fence> {
  helpful  | half_hook
  useless  | []
  too_long | hook
}

test "the conclusions are true of every mix of three plans" {
  kinds = [each(Kind.all), each(Kind.all), each(Kind.all)]
  names = ["A", "B", "C"]
  var expected = List<Text>()
  if kinds.find(:helpful) is some(at) {
    expected.push("Recommended: {names[at]}.")
  } else if kinds.has(:useless) {
    expected.push("No plan is recommended, as none that's allowed does better than no fences.")
  } else {
    expected.push("No plan is recommended, as every one is ruled out.")
  }

  for at, kind in kinds {
    if kind is :too_long {
      expected.push("Ruled out: {names[at]} needs 19 cells of brush, and there's enough for 10.")
    }
  }

  results = Draft { ..bare, brush: 10, plans: lettered(kinds.map(kind => kind.fences)) }.study()
  expect conclusions(results, ranking.rank(results)) == expected + [warning]
}

// How many more slabs the field holds on this land than with no fences, after each season.
fn extra_by_season(village: Site, ground: Land, field: Field, seed: u64) -> List<Int> {
  fenced = rust_heights(ground, seed, village.seasons)
  unfenced = rust_heights(village.unfenced, seed, village.seasons)
  List.filled_by(
    village.seasons,
    at => field.cells.sum(cell => fenced[at + 1][cell] - unfenced[at + 1][cell]),
  )
}

// The site that this file's generated tests vary.
const west_and_east = Draft {
  columns: 10,
  rows: 8,
  terrain: :invented(87),
  seed: 1,
  seasons: 2,
  brush: 8,
  fields: [
    sites.Field { name: "West", from: (0, 3), to: (3, 7) },
    sites.Field { name: "East", from: (6, 4), to: (8, 5) },
  ],
}

fn well(buried_at: Int) -> sites.Place { sites.Place { name: "the well", from: (4, 2), buried_at } }

type OneToTen = Int where 1 <= it <= 10
type Column = Int where 0 <= it <= 9

test "a field is buried if it's 5 cm deeper after any season, and its worst season is named" (
  seed: u64,
  seasons: OneToTen,
  a: Column,
  b: Column,
) {
  plans: List<sites.Plan> = [wall("A", (a, 0), (a, 7)), wall("B", (b, 2), (b, 5))]
  village = Draft { ..west_and_east, terrain: :invented(seed), seed, seasons, plans }.site()
  results = study.run(village)
  sentences = conclusions(results, ranking.rank(results))
  for plan in village.plans {
    var expected = List<Text>()
    for field in village.fields {
      extra = extra_by_season(village, plan.land, field, seed)
      most = extra.max() else panic("there's a season")
      if most * 25 >= 5 * field.cells.size {
        season = (extra.find(most) else panic("it's one of them")) + 1
        expected.push(
          "Ruled out: {plan.name} buries {field.name}, with {most} m³ more than no fences after season {season}."
        )
      }
    }

    expect expected.is_empty() or sentences[0] != "Recommended: {plan.name}."
    expect sentences.filter(line => line.starts_with("Ruled out: {plan.name} ")) == expected
  }
}

// A site that's small enough to run again for each seed.
data Sketch {
  terrain: u64,
  seed: u64,
  weathers: Int where 2 <= it <= 5,
  seasons: Int where 2 <= it <= 5,
  a: Column,
  buried_at: Int where 1 <= it <= 6,
}

fn Sketch.site(self, seed: u64, weathers: Int) -> Site {
  Draft {
    ..west_and_east,
    terrain: :invented(@terrain),
    seed,
    weathers,
    seasons: @seasons,
    places: [well(@buried_at)],
    plans: [wall("A", (@a, 3), (@a, 7)), wall("B", (@a, 1), (9, 1))],
  }.site()
}

// What a manager notes down from one seed. `extra` is each field's excess after each season.
data Tally { seed: u64, buries_well: Bool, extra: List<List<Int>> }

// Tallies the seeds by hand, with a run for each.
fn Sketch.tallies(self, ground: Land) -> List<Tally> {
  village = @site(@seed, 1)
  List.filled_by(@weathers, at => {
    seed = @seed +% u64(at)
    var alone = Trial.start(ground, seed)
    for _ in 0..@seasons { alone = alone.next_season() }

    extra = village.fields.map(field => extra_by_season(village, ground, field, seed))
    Tally { seed, buries_well: alone.peaks[24] >= ground.first_heights[24] + @buried_at, extra }
  })
}

fn Tally.buries_field(self, village: Site, field: Size) -> Bool {
  @extra[field].any(slabs => slabs * 25 >= 5 * village.fields[field].cells.size)
}

fn reasons_by_hand(village: Site, tallies: [Tally], unfenced: [Tally]) -> List<Text> {
  var reasons = List<Text>()
  seeds = tallies.filter(tally => tally.buries_well).map(tally => tally.seed)
  if seeds.first() is some(first) {
    anyway = unfenced.count(tally => tally.buries_well and seeds.has(tally.seed))
    reasons.push(
      "leaves the well buried in {seeds.size} of {tallies.size} weathers, first with seed {first}."
        + if anyway > 0 { " With no fences it's buried in {anyway} of those." } else { "" }
    )
  }

  for at, field in village.fields {
    var most = 0, worst = ""
    for tally in tallies {
      for season, slabs in tally.extra[at] {
        if slabs <= most { continue }
        most = slabs
        worst = "{slabs} m³ more than no fences after season {season + 1} with seed {tally.seed}"
      }
    }

    count = tallies.count(tally => tally.buries_field(village, at))
    if count > 0 {
      reasons.push(
        "buries {field.name} in {count} of {tallies.size} weathers, at worst with {worst}."
      )
    }
  }

  reasons
}

test "a plan is ruled out by any weather, for the reasons that a tally by hand gives" (
  sketch: Sketch,
) {
  village = sketch.site(sketch.seed, sketch.weathers)
  results = study.run(village)
  sentences = conclusions(results, ranking.rank(results))
  unfenced = sketch.tallies(village.unfenced)
  for plan in village.plans {
    var expected = reasons_by_hand(village, sketch.tallies(plan.land), unfenced)
    brush = plan.land.brush()
    if brush > 8 {
      expected.push("needs {brush} cells of brush, and there's enough for 8.")
    }

    expect expected.is_empty() or sentences[0] != "Recommended: {plan.name}."
    start = "Ruled out: {plan.name} "
    expect sentences.filter(line => line.starts_with(start))
      == expected.map(reason => start + reason)
  }
}

test "the tables have the averages, the least and the sums of what each seed gives alone" (
  sketch: Sketch,
) {
  village = sketch.site(sketch.seed, sketch.weathers)
  results = study.run(village)
  ranked = ranking.rank(results)
  alone = List.filled_by(sketch.weathers, at => study.run(sketch.site(sketch.seed +% u64(at), 1)))
  rankings = alone.map(one => ranking_table(one, ranking.rank(one)).rows)
  budgets = alone.map(one => budget_table(one, ranking.rank(one)).rows)
  for row in ranking_table(results, ranked).rows[1..] {
    for column in 3..7 {
      expect row[column] == in_tenths(column_of(rankings, row[0], column).sum(), sketch.weathers)
    }

    ground = village.plans.first_where(plan => plan.name == row[0])?.land else village.unfenced
    burials = sketch.tallies(ground).count(
      tally => tally.buries_well or tally.buries_field(village, 0) or tally.buries_field(village, 1)
    )
    expect row.size == 9 and row[7].to_int() == column_of(rankings, row[0], 6).min()
    expect row[2] == "{ground.brush()}" and row[8] == "{burials}"
  }

  for row in budget_table(results, ranked).rows[1..] {
    sums = List.filled_by(4, at => column_of(budgets, row[0], at + 1).sum())
    expect row[1..] == sums.map(sum => "{sum}") and sums[0] + sums[1] - sums[2] == sums[3]
  }
}

// The number that each table has for this plan in this column.
fn column_of(tables: [List<List<Text>>], plan: Str, column: Size) -> List<Int> {
  tables.map(
    rows => rows.first_where(row => row[0] == plan)?.get(column)?.to_int() else panic("no number")
  )
}

type Row = Int where 0 <= it <= 4

// Walls that run from the east edge to a column, across the wind. Some bury or cross the well, and
// some bury a field.
data Walls {
  seed: u64,
  weathers: Int where 1 <= it <= 3,
  buried_at: Int where 1 <= it <= 6,
  ends: [(Column, Row); 4],
}

fn Walls.study(self, brush: Int, extra_brush: Int?) -> Study {
  var draft = Draft {
    ..west_and_east,
    seed: @seed,
    weathers: @weathers,
    brush,
    extra_brush: extra_brush.map(cells => u64(cells)),
    places: [well(@buried_at)],
    plans: List.filled_by(4, at => wall("Wall {at}", @ends[at], (9, @ends[at].1))),
  }

  draft.fields[0].from = (0, 4)  // West starts a row further south here, level with East.
  draft.study()
}

// What a manager would do by hand: run the site again as if the brush had been fetched, and see
// whether another plan is recommended.
fn Walls.fetch_line(self, brush: Int, extra_brush: Int) -> Text? {
  results = @study(brush, none)
  now = ranking.rank(results).recommended
  best = try ranking.rank(@study(brush + extra_brush, none)).recommended
  if now == best { return none }

  lacking = 10 - @ends[best].0 - brush
  expect 1 <= lacking <= extra_brush
  gain = ranking.total_sand(results, now) - ranking.total_sand(results, best)
  start = "Fetch {lacking.with_noun("more cell")} of brush and build Wall {best}, to keep"
  than = "m³ more off the fields than {now.map(plan => "Wall {plan}") else "no fences"}"
  if @weathers == 1 { return "{start} {gain} {than}." }
  "{start} {in_tenths(gain, @weathers)} {than}, on average."
}

fn report_and_page(results: Study) -> (Text, Text) {
  ranked = ranking.rank(results)
  (text(results, ranked), page.html(results, ranked).text())
}

fn expect_only_the_fetch_line(walls: Walls, brush: Int, extra_brush: Int) {
  results = walls.study(brush, none)
  var (printed, saved) = report_and_page(results)
  if walls.fetch_line(brush, extra_brush) is some(line) {
    before = recommendation(results, ranking.rank(results))
    printed = printed.replace("{before}\n", "{before}\n{line}\n")
    paragraph = "<p>{before.replace("'", "&#39;")}</p>"
    saved = saved.replace(paragraph, "{paragraph}<p>{line}</p>")
    expect printed.contains(line) and saved.contains(line)
  }

  expect report_and_page(walls.study(brush, extra_brush)) == (printed, saved)
}

test "extra_brush only adds a line, for the plan that would be recommended with that much more" (
  walls: Walls,
  brush: Column,
  extra_brush: Column,
) {
  expect_only_the_fetch_line(walls, brush, extra_brush)
}

test "extra_brush only adds a line for any amounts, where the best walls bury or cross the well" {
  ends: [(Column, Row); 4] = [(0, 1), (0, 2), (0, 0), (5, 0)]
  walls = Walls { seed: 1, weathers: each(1, 2), buried_at: 3, ends }
  expect_only_the_fetch_line(walls, each(0, 4, 5, 9, 10), each(0, 1, 5, 10))
}

test "extra_brush only adds a line when the one plan that's allowed is worse than no fences" {
  ends: [(Column, Row); 4] = [(0, 0), (0, 0), (9, 1), (4, 0)]
  walls = Walls { seed: 150, weathers: 1, buried_at: 4, ends }
  expect walls.fetch_line(1, 5) is not none
  expect_only_the_fetch_line(walls, 1, 5)
}

test "no brush is fetched for a plan that buries one field, though it keeps more off in all" {
  ends: [(Column, Row); 4] = [(0, 4), (9, 0), (9, 0), (9, 0)]
  results = Walls { seed: 1, weathers: 1, buried_at: 6, ends }.study(1, 9)
  ranked = ranking.rank(results)
  expect ranking.total_sand(results, 0) < ranking.total_sand(results, ranked.recommended)
  expect conclusions(results, ranked)[1..] == [
    "Ruled out: Wall 0 buries East, with 5 m³ more than no fences after season 2.",
    "Ruled out: Wall 0 needs 10 cells of brush, and there's enough for 1.",
    warning,
  ]
}

test "whatever the advice is, it ends with a warning just when there's one weather" (
  walls: Walls,
  brush: Column,
  extra_brush: Column,
) {
  (printed, saved) = report_and_page(walls.study(brush, extra_brush))
  count = if walls.weathers == 1 { 1 } else { 0 }
  expect printed.count("Warning") == count and saved.count("Warning") == count
  expect printed.count(".\n{warning}\n\nAll of the sand") == count
  expect saved.replace("&quot;", `"`).count(".</p><p>{warning}</p>\n<h2>Maps") == count
}

fn parting_in_season_6(plan: Str?, difference: Difference) -> Text {
  parting(Parted { seed: 1, plan, mismatch: Mismatch { season: 5, difference } })
}

test "each number in a mismatch is given to the right model" {
  start = "the models parted in season 6 (hot season of year 2), "
  expect parting_in_season_6("Wall", :height(Point { x: 1, y: 2 }, 3, 4))
    == start + `under the plan "Wall": at [1, 2], the height in slabs is 3 in Stet and 4 in Rust`
  expect parting_in_season_6(none, :cell_count(12, 13))
    == start + "with no fences: the map has 12 cells in Stet and 13 in Rust"

  in_stet = Crossings { blown_in: 7, blown_out: 2 }
  in_rust = Crossings { blown_in: 3, blown_out: 4 }
  expect parting_in_season_6(none, :crossings(in_stet, in_rust))
    == start
      + "with no fences: at the edge, Stet counts 7 slabs in and 2 out, and Rust counts 3 in and 4 out"
}
