// Finds room on a map for a numbered mark for each outline. The picture is divided into slots of
// one size and each mark takes its own, so no two can overlap. Everything here is in pixels.
import ./grid { Grid }

const slot_height = 20
const digit_width = 10
const clearance = 3  // Between a mark and any outline or dot.

pub data Area { left: Int, top: Int, right: Int, bottom: Int }

// A line runs from the number, which is in `slot`, to a dot inside the outline that it stands for.
pub data Mark { slot: Area, dot: (Int, Int) }

pub fn Area.center(self) -> (Int, Int) { ((@left + @right) / 2, (@top + @bottom) / 2) }

fn Area.grown(self, by: Int) -> Area {
  Area { left: @left - by, top: @top - by, right: @right + by, bottom: @bottom + by }
}

fn Area.overlaps(self, other: Area) -> Bool {
  @left < other.right and other.left < @right and @top < other.bottom and other.top < @bottom
}

fn Area.holds(self, other: Area) -> Bool {
  @left <= other.left and other.right <= @right and @top <= other.top and other.bottom <= @bottom
}

// The cells are a rectangle's, row by row, and each is `scale` across.
pub fn area_of(map: Grid, scale: Int, cells: [Size]) -> Area {
  (first, last) = (map.point_of(cells[0]), map.point_of(cells[cells.size - 1]))
  Area {
    left: first.x * scale,
    top: first.y * scale,
    right: (last.x + 1) * scale,
    bottom: (last.y + 1) * scale,
  }
}

// Gives each outline the free slot that's nearest its dot. The slots go one past the map's east and
// south edges, and further south if they run out.
pub fn lay_out(map: Grid, scale: Int, outlines: [List<Size>], fences: [Bool]) -> List<Mark> {
  areas = outlines.map(cells => area_of(map, scale, cells))
  dots = dots_in(map, scale, outlines)
  width = digit_width * ("{outlines.size}".size + 1)
  columns = (map.columns * scale + clearance).ceil_div(width) + 1
  var rows = (map.rows * scale + clearance).ceil_div(slot_height) + 1
  var free = List
    .filled_by(rows, row => slots_in(row, columns, width))
    .flat_map(
      slots => slots.filter(
        slot => is_clear(slot, areas, dots) and not hides_fence(slot, map, scale, fences)
      )
    )

  var marks = List<Mark>()
  for dot in dots {
    if free.is_empty() {
      free = slots_in(rows, columns, width)
      rows += 1
    }

    nearest =
      free.find_min_by(slot => squared_distance(slot.center(), dot)) else panic("a row has slots")
    marks.push(Mark { slot: free.remove(nearest), dot })
  }

  marks
}

fn slots_in(row: Int, columns: Int, width: Int) -> List<Area> {
  List.filled_by(columns, column => Area {
    left: column * width,
    top: row * slot_height,
    right: (column + 1) * width,
    bottom: (row + 1) * slot_height,
  })
}

// A mark may be inside an outline or outside it, but can't hide its edge or its dot.
fn is_clear(slot: Area, outlines: [Area], dots: [(Int, Int)]) -> Bool {
  room = slot.grown(clearance)
  outlines.all(outline => outline.holds(room) or not outline.overlaps(room))
    and not dots.any(((x, y)) => room.overlaps(Area { left: x, top: y, right: x, bottom: y }))
}

fn hides_fence(slot: Area, map: Grid, scale: Int, fences: [Bool]) -> Bool {
  for y in slot.top / scale..slot.bottom.ceil_div(scale) {
    for x in slot.left / scale..slot.right.ceil_div(scale) {
      if map.cell_at(x, y) is some(cell) and fences[cell] { return true }
    }
  }

  false
}

// Each dot is as near its outline's middle as it can be, in a cell that the fewest outlines share.
// So a field's dot isn't in the well that stands in that field.
fn dots_in(map: Grid, scale: Int, outlines: [List<Size>]) -> List<(Int, Int)> {
  var sharers = List.filled(map.size(), 0)
  for cells in outlines {
    for cell in cells { sharers[cell] += 1 }
  }

  outlines.map(cells => {
    middle = area_of(map, scale, cells).center()
    best = cells.min_by(
      cell => (sharers[cell], squared_distance(area_of(map, scale, [cell]).center(), middle))
    ) else panic("an outline has a cell")
    area_of(map, scale, [best]).center()
  })
}

fn squared_distance(a: (Int, Int), b: (Int, Int)) -> Int { (a.0 - b.0).pow(2) + (a.1 - b.1).pow(2) }

test "a field's dot keeps out of the well at its middle" {
  map = Grid { columns: 3, rows: 3 }
  expect dots_in(map, 10, [map.rectangle(0, 8), [4]]) == [(15, 5), (15, 15)]
}
