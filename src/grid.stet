// The map's geometry. A cell is 2 m square, and cells are numbered row by row from the north-west.

pub const max_side = 256
pub type Side = Int where 1 <= it <= max_side

pub data Grid { columns: Side, rows: Side }

// x counts cells east and y counts cells south, from 0. A point may be off the map.
pub data Point { x: Int, y: Int }

pub fn Grid.size(self) -> Size { @columns * @rows }

// Returns none if the point is off the map.
pub fn Grid.cell_at(self, x: Int, y: Int) -> Size? {
  if 0 <= x < @columns and 0 <= y < @rows { y * @columns + x } else { none }
}

pub fn Grid.point_of(self, cell: Size) -> Point { Point { x: cell % @columns, y: cell / @columns } }

test "cells and points match" (grid: Grid, number: Size) {
  cell = number % grid.size()
  point = grid.point_of(cell)
  expect grid.cell_at(point.x, point.y) == cell
}

test "a row doesn't wrap into the next" {
  (x, y) = each((-1, 1), (3, 0), (0, -1), (0, 2))
  expect Grid { columns: 3, rows: 2 }.cell_at(x, y) is none
}
