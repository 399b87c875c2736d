// Draws a trial as it stands, as an SVG map with north at the top.
import markup
import ./grid { Grid }
import ./site { Site }
import ./trial { Trial }
import ./verdict

const longer_side = 512  // In pixels, at most.
const margin = 26

// Every map uses the same shades, so that any two can be compared. `from` is in slabs.
pub table Shade | from: Size | color: Str | label: Str {
  bare          | 0          | "#f7f4ec"  | "bare"
  dusted        | 1          | "#f3e2b3"  | "0.25 m"
  thin          | 2          | "#ecca7e"  | "0.5 m"
  drift         | 4          | "#e0a850"  | "1 m"
  low_dune      | 8          | "#c98232"  | "2 m"
  dune          | 12         | "#a65f22"  | "3 m"
  high_dune     | 20         | "#7d4218"  | "5 m or more"
}

pub const fence_color = "#1c1c1c"
pub const buried_fence_color = "#8f8f8f"
pub const field_color = "#1b7a34"
pub const place_color = "#1560c4"
pub const buried_place_color = "#d0142c"

fn shade_of(height: Size) -> Shade {
  Shade.all.last_where(shade => shade.from <= height) else panic("the first shade starts at 0")
}

pub fn draw(site: Site, trial: Trial, title: Str) -> Html {
  (land, heights) = (trial.land, trial.sand.heights)
  map = land.grid
  scale = longer_side / max(map.columns, map.rows)

  var layers =
    Shade.all.map(shade => fill(map, shade.color, cell => shade_of(heights[cell]) == shade))
  layers.push(fill(map, buried_fence_color, cell => land.fences[cell]))
  layers.push(fill(map, fence_color, cell => land.standing_fence(cell, heights[cell]) is not none))

  var marks = site.fields.map(field => outline(map, scale, field.cells, field_color, field.name))
  for place in site.places {
    color = if verdict.is_buried(place, trial) { buried_place_color } else { place_color }
    marks.push(outline(map, scale, place.cells, color, place.name))
  }

  (width, height) = (map.columns * scale + 2 * margin, map.rows * scale + 2 * margin)
  """
    <svg role="img" viewBox="{-margin} {-margin} {width} {height}" width="{width}">
    <title>{title}</title>
    <g transform="scale({scale})" shape-rendering="crispEdges">{layers}</g>
    {marks}{axes(map, scale)}
    </svg>
    """
}

// Paints the chosen cells as one path, with a rectangle for each run of them in a row.
fn fill(map: Grid, color: Str, is_chosen: fn(Size) -> Bool) -> Html {
  var path = ""
  for y in 0..map.rows {
    var run = 0
    for x in 0..=map.columns {
      if x < map.columns and is_chosen(y * map.columns + x) {
        run += 1
      } else if run > 0 {
        path.add("M{x - run} {y}h{run}v1h-{run}z")
        run = 0
      }
    }
  }

  "<path fill='{color}' d='{path}'/>"
}

// The cells are a rectangle's, row by row.
fn outline(map: Grid, scale: Int, cells: [Size], color: Str, name: Str) -> Html {
  (first, last) = (map.point_of(cells[0]), map.point_of(cells[cells.size - 1]))
  (x, y) = (first.x * scale, first.y * scale)
  (width, height) = ((last.x - first.x + 1) * scale, (last.y - first.y + 1) * scale)
  """
    <rect x="{x}" y="{y}" width="{width}" height="{height}" fill="none" stroke="{color}" stroke-width="2"/>
    <text class="name" x="{x + width / 2}" y="{y + height + 13}" fill="{color}">{name}</text>
    """
}

// Numbers the cells as the site file does, so that a fence can be planned from the map.
fn axes(map: Grid, scale: Int) -> List<Html> {
  step = 5 * 8.ceil_div(scale)
  var labels = List<Html>()
  for x in 0..map.columns by step {
    labels.push("<text x='{x * scale + scale / 2}' y='-6'>{x}</text>")
  }

  for y in 0..map.rows by step {
    labels.push("<text x='-13' y='{y * scale + scale / 2 + 4}'>{y}</text>")
  }

  labels
}

expect [0, 1, 3, 4, 19, 20, 400].map(height => shade_of(height))
  == [:bare, :dusted, :thin, :drift, :dune, :high_dune, :high_dune]

test "a run of cells is one rectangle, and stops at the end of its row" {
  expect fill(Grid { columns: 3, rows: 2 }, "red", cell => cell is 1 | 2 | 3).text()
    == "<path fill='red' d='M1 0h2v1h-2zM0 1h1v1h-1z'/>"
}

test "an outline goes around all of its cells" {
  map = Grid { columns: 4, rows: 4 }
  expect outline(map, 10, map.rectangle(11, 5), "red", "A")
    .text()
    .contains(`x="10" y="10" width="30" height="20"`)
}
