// The map's geometry. A cell is 2 m square, and cells are numbered row by row from the north-west.

pub const max_side = 256
pub type Side = Int where 1 <= it <= max_side

pub data Grid { columns: Side, rows: Side }

// x counts cells east and y counts cells south, from 0. A point may be off the map.
pub data Point { x: Int, y: Int }

pub fn Grid.size(self) -> Size { @columns * @rows }

// Returns none if the point is off the map.
pub fn Grid.cell_at(self, x: Int, y: Int) -> Size? {
  if 0 <= x < @columns and 0 <= y < @rows { y * @columns + x } else { none }
}

pub fn Grid.point_of(self, cell: Size) -> Point { Point { x: cell % @columns, y: cell / @columns } }

pub spec fn Grid.steps_between(self, a: Int, b: Int) -> Int {
  (a % @columns - b % @columns).abs() + (a / @columns - b / @columns).abs()
}

pub spec fn Grid.share_a_side(self, a: Int, b: Int) -> Bool { @steps_between(a, b) == 1 }

spec fn is_between(value: Int, a: Int, b: Int) -> Bool { a <= value <= b or b <= value <= a }

// Whether these are all of the cells between two corners and no others, each once, row by row.
pub spec fn Grid.is_rectangle(self, cells: [Size], a: Point, b: Point) -> Bool {
  (every cell in cells {
    is_between(cell % @columns, a.x, b.x) and is_between(cell / @columns, a.y, b.y)
  })
    and (every y in min(a.y, b.y)..max(a.y, b.y) + 1 {
      every x in min(a.x, b.x)..max(a.x, b.x) + 1 { cells.has(y * @columns + x) }
    })
    and (every at in 1..cells.size { cells[at - 1] < cells[at] })
}

// Returns the cells of the rectangle that has these two at opposite corners.
pub fn Grid.rectangle(self, corner: Size, opposite: Size) -> List<Size> {
  claim @is_rectangle(result, @point_of(corner), @point_of(opposite))

  (a, b) = (@point_of(corner), @point_of(opposite))
  var cells = List<Size>()
  for y in min(a.y, b.y)..=max(a.y, b.y) {
    invariant every cell in cells {
      is_between(cell % @columns, a.x, b.x) and is_between(cell / @columns, a.y, b.y)
    }

    invariant every at in 1..cells.size { cells[at - 1] < cells[at] }
    invariant every row in min(a.y, b.y)..y {
      every x in min(a.x, b.x)..max(a.x, b.x) + 1 { cells.has(row * @columns + x) }
    }

    for x in min(a.x, b.x)..=max(a.x, b.x) { cells.push(y * @columns + x) }
  }

  cells
}

// Returns the cells of a straight line, which are the same whichever end comes first. Each shares a
// side with the next, or a diagonal wind could slip between two cells of a slanting fence.
pub fn Grid.line(self, one_end: Size, other_end: Size) -> List<Size> {
  // It joins its ends with no gap, and takes no more cells than that needs.
  claim result.first() == min(one_end, other_end) and result.last() == max(one_end, other_end)
  claim every at in 1..result.size { @share_a_side(result[at - 1], result[at]) }
  claim result.size == @steps_between(one_end, other_end) + 1

  first = min(one_end, other_end)
  (top, bottom) = (@point_of(first), @point_of(max(one_end, other_end)))
  (width, height) = ((bottom.x - top.x).abs(), bottom.y - top.y)
  var cells: List<Size> = [first], across = 0, down = 0
  while across < width or down < height {
    invariant 0 <= across <= width and 0 <= down <= height and cells.size == across + down + 1
    invariant cells[across + down] / @columns == top.y + down
    invariant cells[across + down] % @columns
      == if bottom.x < top.x { top.x - across } else { top.x + across }
    invariant every at in 1..cells.size { @share_a_side(cells[at - 1], cells[at]) }

    // Take whichever step stays nearer the line.
    if (2 * across + 1) * height < (2 * down + 1) * width { across += 1 } else { down += 1 }
    cells.push(first + down * @columns + across * (bottom.x - top.x).sign())
  }

  cells
}

expect Grid { columns: 4, rows: 3 }.rectangle(9, 6) == [5, 6, 9, 10]
expect Grid { columns: 4, rows: 3 }.line(8, 3) == [3, 2, 6, 5, 9, 8]

test "a line joins its ends with no gap" (grid: Grid, a: Size, b: Size) {
  (from, to) = (a % grid.size(), b % grid.size())
  cells = grid.line(from, to)
  expect cells.has(from) and cells.has(to) and cells == grid.line(to, from)
  for at in 1..cells.size {
    (before, after) = (grid.point_of(cells[at - 1]), grid.point_of(cells[at]))
    expect (after.x - before.x).abs() + (after.y - before.y).abs() == 1
  }
}

test "the straight line between a fence's ends touches each of its cells" (
  grid: Grid,
  a: Size,
  b: Size,
) {
  (from, to) = (grid.point_of(a % grid.size()), grid.point_of(b % grid.size()))
  (east, south) = (to.x - from.x, to.y - from.y)
  for cell in grid.line(a % grid.size(), b % grid.size()) {
    point = grid.point_of(cell)
    offset = east * (point.y - from.y) - south * (point.x - from.x)
    expect 2 * offset.abs() <= east.abs() + south.abs()
  }
}

test "cells and points match" (grid: Grid, number: Size) {
  cell = number % grid.size()
  point = grid.point_of(cell)
  expect grid.cell_at(point.x, point.y) == cell
}

test "a row doesn't wrap into the next" {
  (x, y) = each((-1, 1), (3, 0), (0, -1), (0, 2))
  expect Grid { columns: 3, rows: 2 }.cell_at(x, y) is none
}
