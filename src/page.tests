// These tests read the page as a manager would. They paint each map, look its colors up in the
// legend, and compare every cell with what the Rust model says is there.
import html as html_reader
import ./land { Land }
import ./testing/by_hand { rust_heights }
import ./testing/sites { Draft, Field, Place, hamlet, wall }

// It's wider than it's high, and has every shade. The tower slumps over the well and over one end
// of Wall's fence. The plans are ranked in another order than the file's.
fn dune_field(seed: u64, seasons: Int, weathers: Int = 1) -> Study {
  study.run(site.parse("""
    \{"columns": 8, "rows": 6, "seed": {seed}, "seasons": {seasons}, "weathers": {weathers},
    "brush": 5,
    "terrain": \{"surveyed": [
      [0, 1, 2, 3, 4, 7, 0, 200], [8, 11, 12, 19, 20, 0, 0, 0], [0, 0, 0, 0, 0, 0, 0, 0],
      [0, 0, 0, 0, 0, 0, 0, 0], [0, 0, 1, 0, 0, 0, 0, 0], [0, 0, 0, 0, 0, 2, 0, 0]]},
    "fields": [\{"name": "Millet", "from": [1, 4], "to": [3, 5]}],
    "places": [\{"name": "Well", "from": [7, 1]},
      \{"name": "School", "from": [0, 2], "to": [0, 3], "buried_at": 50}],
    "plans": [
      \{"name": "Hedge", "fences": [\{"from": [1, 3], "to": [4, 3]}]},
      \{"name": "Wall", "fences": [\{"from": [6, 0], "to": [6, 5]}]}]}
    """))
}

fn page_of(results: Study) -> Text { html(results, ranking.rank(results)).text() }

// Returns the source inside each element that starts with exactly this tag.
fn contents(source: Str, tag: Str) -> List<Str> {
  closing = "</{tag.cut(' ').0}>"
  source.split_text("<{tag}>").list()[1..].map(rest => rest.cut_text(closing).0)
}

fn tags(source: Str, name: Str) -> List<html_reader.Tag> {
  html_reader.tokens(source)
    .filter_map(token => if token is :start(tag) and tag.name == name { copy tag } else { none })
}

fn words(source: Str) -> List<Text> {
  html_reader.tokens(source).filter_map(token => if token is :text(text) and not text.is_blank() {
    copy text.trim()
  } else {
    none
  })
}

fn attribute(tag: html_reader.Tag, name: Str) -> Text { tag.get(name) else panic("no {name}") }
fn number(text: Str) -> Int { text.to_int() else panic("{text} isn't a number") }

// Returns what the legend says that each color means.
fn legend_of(page: Str) -> Map<Text, Text> {
  Map.of(
    contents(page, "span class='key'"),
    entry => (attribute(tags(entry, "rect")[0], "fill"), words(entry).join("")),
  )
}

// Paints a map's paths in order, and returns the meaning of the color that ends up on each cell.
fn painted(page: Str, figure: Str) -> List<Text> {
  meanings = legend_of(page)
  var cells: List<Text> = List.filled(8 * 6, "unpainted")
  for path in tags(figure, "path") {
    for run in attribute(path, "d").split('M').list()[1..] {
      [x, y, width, ..] = run.split_in(ascii_set(" hv")).list() else panic("not a run")
      expect run == "{x} {y}h{width}v1h-{width}z" and number(x) + number(width) <= 8
      for offset in 0..number(width) {
        cells[number(y) * 8 + number(x) + offset] = meanings[attribute(path, "fill")]
      }
    }
  }

  cells
}

table depth_label(slabs: Int) -> Str {
  0       => "bare"
  1       => "0.25 m"
  2..=3   => "0.5 m"
  4..=7   => "1 m"
  8..=11  => "2 m"
  12..=19 => "3 m"
  else    => "5 m or more"
}

// What should be on each cell, going by the Rust model alone.
fn expected_cells(ground: Land, seed: u64, seasons: Size) -> List<Text> {
  heights = rust_heights(ground, seed, seasons)[seasons]
  List.filled_by(heights.size, cell => if not ground.fences[cell] {
    copy depth_label(heights[cell])
  } else if heights[cell] - ground.first_heights[cell] >= 6 {
    "buried fence"
  } else {
    "fence"
  })
}

type OneToFive = Int where 1 <= it <= 5

test "every cell of a plan's maps has that plan's sand and fences, before and after" (
  seed: u64,
  seasons: OneToFive,
) {
  results = dune_field(seed, seasons)
  page = page_of(results)
  lands = results.site.plans + [site.Plan { name: "No fences", land: results.site.unfenced }]
  sections = contents(page, "section")
  expect sections.size == 3
  for plan in lands {
    section = sections.first_where(it => it.starts_with("<h3>{plan.name}")) else panic("not drawn")
    [before, after] = contents(section, "figure") else panic("a plan has two maps")
    expect contents(before, "figcaption") == ["Before"]
    expect contents(after, "figcaption")[0].starts_with("After {seasons} season")
    expect painted(page, before) == expected_cells(plan.land, seed, 0)
    expect painted(page, after) == expected_cells(plan.land, seed, seasons)
  }
}

test "the dune field has every shade, both kinds of fence, and its plans out of order" {
  page = page_of(dune_field(1, 4))
  expect contents(page, "h3") == ["Wall (ruled out)", "Hedge (ruled out)", "No fences"]
  expect Set.of(contents(page, "figure").flat_map(figure => painted(page, figure))).size == 7 + 2
}

// Returns each outline's meaning, and its left, top, width and height in pixels.
fn outlines(page: Str, figure: Str) -> List<(Text, List<Int>)> {
  tags(figure, "rect").map(
    rect => (
      copy legend_of(page)[attribute(rect, "stroke")],
      ["x", "y", "width", "height"].map(name => number(attribute(rect, name))),
    )
  )
}

test "the outlines and the axes line up with the sand's cells, which are 64 pixels here" {
  page = page_of(dune_field(1, 4))
  at = each(0..6)
  figure = contents(page, "figure")[at]
  expect attribute(tags(figure, "g")[0], "transform") == "scale(64)"
  expect figure.contains(`viewBox="-26 -26 564 436"`)

  well = if at % 2 == 0 { "marked place" } else { "marked place that was buried at some time" }
  expect outlines(page, figure) == [
    ("field", [64, 256, 192, 128]),
    (well, [448, 64, 64, 64]),
    ("marked place", [0, 128, 64, 128]),
  ]

  expect words(figure)[2..9] == ["1", "2", "3", "0", "5", "0", "5"]
  expect tags(figure, "text")[3..].map(label => "{attribute(label, "x")} {attribute(label, "y")}")
    == ["32 -6", "352 -6", "-13 36", "-13 356"]
}

data Area { left: Int, top: Int, right: Int, bottom: Int }

fn Area.holds(self, other: Area) -> Bool {
  @left <= other.left and other.right <= @right and @top <= other.top and other.bottom <= @bottom
}

fn Area.overlaps(self, other: Area) -> Bool {
  @left < other.right and other.left < @right and @top < other.bottom and other.top < @bottom
}

// Where each text on a map is written. In a wide bold font of 12 pixels, a digit is 8.4 across.
fn written_areas(figure: Str) -> List<Area> {
  figure.split_text("<text").list()[1..].map(rest => {
    source = "<text" + rest.cut_text("</text>").0
    tag = tags(source, "text")[0]
    (x, y) = (number(attribute(tag, "x")), number(attribute(tag, "y")))
    half = (42 * words(source).join("").char_count()).ceil_div(10)
    Area { left: x - half, top: y - 10, right: x + half, bottom: y + 3 }
  })
}

fn view_of(figure: Str) -> Area {
  view = figure.split_text(`viewBox="`).list()[1].cut('"').0.words().map(word => number(word))
  Area { left: view[0], top: view[1], right: view[0] + view[2], bottom: view[1] + view[3] }
}

// Every map has every name in full, and nothing on it is cut off or written over anything else.
fn expect_legible(results: Study) {
  names =
    results.site.fields.map(field => field.name) + results.site.places.map(place => place.name)
  figures = contents(page_of(results), "figure")
  expect figures.size == 4
  for figure in figures {
    (view, areas, texts) = (view_of(figure), written_areas(figure), words(figure))
    expect names.filter(name => not texts.has(name)) == []
    expect areas.filter(area => not view.holds(area)) == []
    for at, area in areas {
      expect areas[..at].filter(other => other.overlaps(area)) == []
    }

    expect_marks_lead_to_names(results.site, figure)
  }
}

fn numbers(tag: html_reader.Tag, names: [Str]) -> List<Int> {
  names.map(name => number(attribute(tag, name)))
}

// Follows each number on a map to its name in the key, and along its line to that name's outline.
// No mark may hide another, a dot, an outline or a fence.
fn expect_marks_lead_to_names(village: site.Site, figure: Str) {
  named = village.fields.map(field => (field.name, field.cells))
    + village.places.map(place => (place.name, place.cells))
  map = village.unfenced.grid
  scale = 512 / max(map.columns, map.rows)
  (key, lines, badges) = (contents(figure, "li"), tags(figure, "line"), tags(figure, "ellipse"))
  (labels, dots) = (figure.split_text(`<text class="mark"`).list()[1..], tags(figure, "circle"))
  expect [key.size, lines.size, badges.size, labels.size, dots.size].all(size => size == named.size)

  (view, written) = (view_of(figure), written_areas(figure))
  var covered = List<Area>(), pointed_at = List<Area>()
  for at, (name, cells) in named {
    (first, last) = (map.point_of(cells[0]), map.point_of(cells[cells.size - 1]))
    to = if cells.size > 1 { " to [{last.x}, {last.y}]" } else { "" }
    expect words(key[at]) == ["{at + 1}", name, "[{first.x}, {first.y}]{to}"]
    expect labels[at].contains(">{at + 1}</text>")

    [x, y, across, down] = numbers(badges[at], ["cx", "cy", "rx", "ry"]) else panic("four")
    badge = Area { left: x - across, top: y - down, right: x + across, bottom: y + down }
    expect badge.holds(written[at]) and view.holds(badge)
    expect not covered.any(other => other.overlaps(badge))
    covered.push(badge)

    [dot_x, dot_y] = numbers(dots[at], ["cx", "cy"]) else panic("two")
    expect numbers(lines[at], ["x1", "y1", "x2", "y2"]) == [x, y, dot_x, dot_y]
    expect cells.has(dot_y / scale * map.columns + dot_x / scale)
    pointed_at.push(Area { left: dot_x - 2, top: dot_y - 2, right: dot_x + 2, bottom: dot_y + 2 })
  }

  expect not pointed_at.any(dot => covered.any(badge => badge.overlaps(dot)))
  for rect in tags(figure, "rect") {
    [left, top, width, height] = numbers(rect, ["x", "y", "width", "height"]) else panic("four")
    outline = Area { left, top, right: left + width, bottom: top + height }
    expect covered.all(badge => outline.holds(badge) or not outline.overlaps(badge))
  }

  for cell, has_fence in village.plans[0].land.fences {
    if not has_fence { continue }
    (left, top) = (cell % map.columns * scale, cell / map.columns * scale)
    fence = Area { left, top, right: left + scale, bottom: top + scale }
    expect not covered.any(badge => badge.overlaps(fence))
  }
}

test "long names can be read at the map's edges, and side by side" {
  results = Draft {
    ..hamlet,
    seed: 6,
    seasons: 1,
    fields: [Field { name: "The women's cooperative millet", from: (0, 7), to: (1, 11) }],
    places: [
      Place { name: "the old well by the east track", from: (19, 13), buried_at: 9 },
      Place { name: "the cattle trough", from: (18, 13), buried_at: 9 },
    ],
    plans: [wall("Short wall", (5, 5), (8, 5))],
  }.study()

  expect_legible(results)
  expect report.text(results, ranking.rank(results)) == """
    The Stet and Rust models agreed in every cell, each season for 1 season.

    Sand on the fields at the end, in cubic meters:
    Plan        Rank  Brush  The women's cooperative millet  In all  Kept off
    Short wall     1      4                               5       5         7
    No fences             0                              12      12         0

    Recommended: Short wall.
    Warning: only one weather was tried, and another may bury a place or a field. Before you build, set "weathers" to 20 or more.

    All of the sand, in cubic meters:
    Plan        At first  Blown in  Blown out  At the end
    Short wall       224       271        127         368
    No fences        224       271        136         359

    """
}

table Shape | columns: Int | rows: Int {
  one_cell  | 1            | 1
  village   | 20           | 14
  wide      | 256          | 12
  one_row   | 256          | 1
  tall      | 1            | 256
}

// A place's corner is counted from the map's south-east one, so small numbers make a crowd there.
data Spot { west: u8, north: u8, columns: u8, rows: u8, name_length: u8 }

fn spotted(shape: Shape, spots: [Spot]) -> Study {
  places = List.filled_by(spots.size, at => {
    spot = spots[at]
    x = shape.columns - 1 - Int(spot.west) % shape.columns
    y = shape.rows - 1 - Int(spot.north) % shape.rows
    to = [x - Int(spot.columns) % (x + 1), y - Int(spot.rows) % (y + 1)]
    name = "Well {at}{"W".repeat(spot.name_length)}"
    "\{\"name\": \"{name}\", \"from\": [{x}, {y}], \"to\": {to}}"
  })

  study.run(site.parse("""
    \{"columns": {shape.columns}, "rows": {shape.rows}, "terrain": \{"invented": 1}, "seed": 1,
    "seasons": 1, "brush": 0, "places": [{places.join(", ")}],
    "fields": [\{"name": "Millet", "from": [0, 0], "to": [{shape.columns / 2}, {shape.rows - 1}]}],
    "plans": [\{"name": "Slant", "fences": [
      \{"from": [0, 0], "to": [{shape.columns - 1}, {shape.rows - 1}]}]}]}
    """))
}

test "names can be read on a map of any shape, however long and crowded they are" (
  shape: Shape,
  spots: List<Spot>,
) {
  expect_legible(spotted(shape, spots))
}

test "when a map has no room for all of its marks, the picture grows" {
  spots =
    List.filled_by(120, at => Spot { west: 0, north: u8(at), columns: 0, rows: 0, name_length: 0 })
  expect_legible(spotted(:tall, spots))
}

test "the page has the report's tables and conclusions" {
  results = dune_field(1, 4)
  ranked = ranking.rank(results)
  page = page_of(results)
  rows = report.ranking_table(results, ranked).rows + report.budget_table(results, ranked).rows
  expect contents(page, "tr").map(row => words(row))
    == rows.map(row => row.filter(cell => not cell.is_empty()))

  between_table_and_maps = contents(page.replace("</table>", "<h2>"), "h2")[1]
  expect words(between_table_and_maps) == report.conclusions(results, ranked)
}

test "for several weathers, the page has each of the report's lines in order" {
  results = dune_field(1, 4, weathers: 3)
  page = page_of(results)
  without_maps = page.cut_text("<h2>Maps").0 + page.split_text("</section>").list()[3]
  shown = words(without_maps.split_text("</h1>").list()[1]).join(" ")
  printed = report.text(results, ranking.rank(results)).replace("meters:", "meters")
  expect shown.words().list() == printed.words().list()
}

test "After maps show the first weather, and a third map has the sand of the seed in its caption" (
  seed: u64,
  seasons: OneToFive,
) {
  results = dune_field(seed, seasons, weathers: 3)
  page = page_of(results)
  start = "After {seasons.with_noun("season", "seasons")} with seed"
  lands = results.site.plans + [site.Plan { name: "No fences", land: results.site.unfenced }]
  for at, plan in lands {
    section = contents(page, "section").first_where(it => it.starts_with("<h3>{plan.name}"))
      else panic("not drawn")
    (figures, captions) = (contents(section, "figure"), contents(section, "figcaption"))
    expect captions[0] == "Before" and captions[1] == "{start} {seed}"
    expect painted(page, figures[0]) == expected_cells(plan.land, seed, 0)
    expect painted(page, figures[1]) == expected_cells(plan.land, seed, seasons)
    expect figures.size == if plan.name == "No fences" { 2 } else { 3 }
    if figures.size == 2 { continue }

    worst = seed +% u64(verdict.worst_weather(results.site, results.weathers, at))
    expect captions[2] == "{start} {worst}, its worst weather"
    expect painted(page, figures[2]) == expected_cells(plan.land, worst, seasons)
  }
}
