// Draws a trial as it stands, as an SVG map with north at the top, and a key to its marks.
import markup
import ./burial
import ./grid { Grid }
import ./marks { Area, Mark, area_of }
import ./site { Field, Place, Site }
import ./trial { Trial }

const longer_side = 512  // In pixels, at most.
const margin = 26

// Every map uses the same shades, so that any two can be compared. `from` is in slabs.
pub table Shade | from: Size | color: Str | label: Str {
  bare          | 0          | "#f7f4ec"  | "bare"
  dusted        | 1          | "#f3e2b3"  | "0.25 m"
  thin          | 2          | "#ecca7e"  | "0.5 m"
  drift         | 4          | "#e0a850"  | "1 m"
  low_dune      | 8          | "#c98232"  | "2 m"
  dune          | 12         | "#a65f22"  | "3 m"
  high_dune     | 20         | "#7d4218"  | "5 m or more"
}

pub const fence_color = "#1c1c1c"
pub const buried_fence_color = "#8f8f8f"
pub const field_color = "#1b7a34"
pub const place_color = "#1560c4"
pub const buried_place_color = "#d0142c"

fn shade_of(height: Size) -> Shade {
  Shade.all.last_where(shade => shade.from <= height) else panic("the first shade starts at 0")
}

// How many pixels a cell is across.
fn scale_of(map: Grid) -> Int { longer_side / max(map.columns, map.rows) }

type Feature = field(Field) | place(Place)

fn Feature.name(self) -> Str {
  match self {
    :field(field) => field.name
    :place(place) => place.name
  }
}

fn Feature.cells(self) -> [Size] {
  match self {
    :field(field) => field.cells
    :place(place) => place.cells
  }
}

fn Feature.color(self, trial: Trial) -> Str {
  match self {
    :field(_) => field_color
    :place(place) => if burial.is_place_buried(place, trial) {
      buried_place_color
    } else {
      place_color
    }
  }
}

// A field or a marked place, with its number on the maps and where that goes.
pub type Label { feature: Feature, number: Int, mark: Mark }

// The fields are numbered first, and then the places. All of a site's maps have the same labels, so
// they keep clear of every plan's fences.
pub fn labels_of(site: Site) -> List<Label> {
  map = site.unfenced.grid
  features =
    site.fields.map(field => Feature.field(field)) + site.places.map(place => Feature.place(place))
  outlines = features.map(feature => copy feature.cells())
  fences = List.filled_by(map.size(), cell => site.plans.any(plan => plan.land.fences[cell]))
  laid_out = marks.lay_out(map, scale_of(map), outlines, fences)
  List.filled_by(features.size, at => Label {
    feature: features[at],
    number: at + 1,
    mark: laid_out[at],
  })
}

pub fn draw(labels: [Label], trial: Trial, title: Str) -> Html {
  (land, heights) = (trial.land, trial.sand.heights)
  map = land.grid
  scale = scale_of(map)

  var layers =
    Shade.all.map(shade => fill(map, shade.color, cell => shade_of(heights[cell]) == shade))
  layers.push(fill(map, buried_fence_color, cell => land.fences[cell]))
  layers.push(fill(map, fence_color, cell => land.standing_fence(cell, heights[cell]) is not none))

  // The numbers are drawn last, so that no line runs over one.
  var outlines = List<Html>(), pointers = List<Html>(), badges = List<Html>(), key = List<Html>()
  var right = map.columns * scale + margin, bottom = map.rows * scale + margin
  for label in labels {
    (mark, color) = (label.mark, label.feature.color(trial))
    outlines.push(outline(area_of(map, scale, label.feature.cells()), color))
    pointers.push(pointer(mark, color))
    badges.push(badge(mark.slot, label.number, color))
    key.push(key_entry(map, label.number, label.feature))
    right = max(right, mark.slot.right)
    bottom = max(bottom, mark.slot.bottom)
  }

  (width, height) = (margin + right, margin + bottom)
  """
    <svg role="img" viewBox="{-margin} {-margin} {width} {height}" width="{width}">
    <title>{title}</title>
    <g transform="scale({scale})" shape-rendering="crispEdges">{layers}</g>
    {outlines}{pointers}{badges}{axes(map, scale)}
    </svg>
    <ul class="names">{key}</ul>
    """
}

// Paints the chosen cells as one path, with a rectangle for each run of them in a row.
fn fill(map: Grid, color: Str, is_chosen: fn(Size) -> Bool) -> Html {
  var path = ""
  for y in 0..map.rows {
    var run = 0
    for x in 0..=map.columns {
      if x < map.columns and is_chosen(y * map.columns + x) {
        run += 1
      } else if run > 0 {
        path.add("M{x - run} {y}h{run}v1h-{run}z")
        run = 0
      }
    }
  }

  "<path fill='{color}' d='{path}'/>"
}

fn outline(area: Area, color: Str) -> Html {
  (width, height) = (area.right - area.left, area.bottom - area.top)
  """
    <rect x="{area.left}" y="{area.top}" width="{width}" height="{height}" fill="none" stroke="{color}" stroke-width="2"/>
    """
}

fn pointer(mark: Mark, color: Str) -> Html {
  (x, y) = mark.slot.center()
  (dot_x, dot_y) = mark.dot
  """
    <line x1="{x}" y1="{y}" x2="{dot_x}" y2="{dot_y}" stroke="{color}" stroke-width="1.5"/>
    <circle cx="{dot_x}" cy="{dot_y}" r="2" fill="{color}"/>
    """
}

fn badge(slot: Area, number: Int, color: Str) -> Html {
  (x, y) = slot.center()
  """
    <ellipse cx="{x}" cy="{y}" rx="{x - slot.left - 1}" ry="{y - slot.top - 1}" fill="#fff" stroke="{color}"/>
    <text class="mark" x="{x}" y="{y + 4}" fill="{color}">{number}</text>
    """
}

// The points tell outlines apart where they're too small or crowded to. `bdi` keeps a name that's
// written from right to left from reordering the numbers around it.
fn key_entry(map: Grid, number: Int, feature: Feature) -> Html {
  cells = feature.cells()
  (first, last) = (map.point_of(cells[0]), map.point_of(cells[cells.size - 1]))
  to = if first == last { "" } else { " to [{last.x}, {last.y}]" }
  "<li><strong>{number}</strong> <bdi>{feature.name()}</bdi> <small>[{first.x}, {first.y}]{to}</small></li>"
}

// Numbers the cells as the site file does, so that a fence can be planned from the map.
fn axes(map: Grid, scale: Int) -> List<Html> {
  step = 5 * 8.ceil_div(scale)
  var numbers = List<Html>()
  for x in 0..map.columns by step {
    numbers.push("<text x='{x * scale + scale / 2}' y='-6'>{x}</text>")
  }

  for y in 0..map.rows by step {
    numbers.push("<text x='-13' y='{y * scale + scale / 2 + 4}'>{y}</text>")
  }

  numbers
}

expect [0, 1, 3, 4, 19, 20, 400].map(height => shade_of(height))
  == [:bare, :dusted, :thin, :drift, :dune, :high_dune, :high_dune]

test "a run of cells is one rectangle, and stops at the end of its row" {
  expect fill(Grid { columns: 3, rows: 2 }, "red", cell => cell is 1 | 2 | 3).text()
    == "<path fill='red' d='M1 0h2v1h-2zM0 1h1v1h-1z'/>"
}

test "an outline goes around all of its cells" {
  map = Grid { columns: 4, rows: 4 }
  expect outline(area_of(map, 10, map.rectangle(11, 5)), "red")
    .text()
    .contains(`x="10" y="10" width="30" height="20"`)
}
