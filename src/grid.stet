// The map's geometry. A cell is 2 m square, and cells are numbered row by row from the north-west.

pub const max_side = 256
pub type Side = Int where 1 <= it <= max_side

pub data Grid { columns: Side, rows: Side }

// x counts cells east and y counts cells south, from 0. A point may be off the map.
pub data Point { x: Int, y: Int }

pub fn Grid.size(self) -> Size { @columns * @rows }

// Returns none if the point is off the map.
pub fn Grid.cell_at(self, x: Int, y: Int) -> Size? {
  if 0 <= x < @columns and 0 <= y < @rows { y * @columns + x } else { none }
}

pub fn Grid.point_of(self, cell: Size) -> Point { Point { x: cell % @columns, y: cell / @columns } }

pub spec fn Grid.share_a_side(self, a: Int, b: Int) -> Bool {
  (a % @columns - b % @columns).abs() + (a / @columns - b / @columns).abs() == 1
}

// Returns the cells of the rectangle that has these two at opposite corners.
pub fn Grid.rectangle(self, corner: Size, opposite: Size) -> List<Size> {
  (a, b) = (@point_of(corner), @point_of(opposite))
  var cells = List<Size>()
  for y in min(a.y, b.y)..=max(a.y, b.y) {
    for x in min(a.x, b.x)..=max(a.x, b.x) { cells.push(y * @columns + x) }
  }

  cells
}

// Returns the cells of a straight line, which are the same whichever end comes first. Each shares a
// side with the next, or a diagonal wind could slip between two cells of a slanting fence.
pub fn Grid.line(self, one_end: Size, other_end: Size) -> List<Size> {
  first = min(one_end, other_end)
  (top, bottom) = (@point_of(first), @point_of(max(one_end, other_end)))
  (width, height) = ((bottom.x - top.x).abs(), bottom.y - top.y)
  var cells: List<Size> = [first], across = 0, down = 0
  while across < width or down < height {
    // Take whichever step stays nearer the line.
    if (2 * across + 1) * height < (2 * down + 1) * width { across += 1 } else { down += 1 }
    cells.push(first + down * @columns + across * (bottom.x - top.x).sign())
  }

  cells
}

expect Grid { columns: 4, rows: 3 }.rectangle(9, 6) == [5, 6, 9, 10]
expect Grid { columns: 4, rows: 3 }.line(8, 3) == [3, 2, 6, 5, 9, 8]

test "a line joins its ends with no gap" (grid: Grid, a: Size, b: Size) {
  (from, to) = (a % grid.size(), b % grid.size())
  cells = grid.line(from, to)
  expect cells.has(from) and cells.has(to) and cells == grid.line(to, from)
  for at in 1..cells.size {
    (before, after) = (grid.point_of(cells[at - 1]), grid.point_of(cells[at]))
    expect (after.x - before.x).abs() + (after.y - before.y).abs() == 1
  }
}

test "cells and points match" (grid: Grid, number: Size) {
  cell = number % grid.size()
  point = grid.point_of(cell)
  expect grid.cell_at(point.x, point.y) == cell
}

test "a row doesn't wrap into the next" {
  (x, y) = each((-1, 1), (3, 0), (0, -1), (0, 2))
  expect Grid { columns: 3, rows: 2 }.cell_at(x, y) is none
}
