// Slumping: sand slides until no slope is steeper than it can rest at.
import ./grid { Grid }
import ./sand { Sand }

const steepest_step = 5  // In slabs from one cell to the next, which is 32 degrees.

// The result depends on the order of the slides, so this keeps the Rust model's order. It sweeps
// the cells by number, and slides at most one slab off each in a sweep.
pub fn settle(edit sand: Sand, grid: Grid) {
  claim sand.first_total == old sand.first_total and sand.heights.size == old sand.heights.size
  claim sand.blown_in == old sand.blown_in and sand.blown_out == old sand.blown_out

  // A slab only slides to a cell that shares a side with its own.
  claim before Sand.carry(_, from, to) {
    from is some(upper) and to is some(lower) and grid.share_a_side(upper, lower)
  }

  var has_moved = true
  while has_moved {
    has_moved = false
    for y in 0..grid.rows {
      for x in 0..grid.columns {
        to = slide_target(sand.heights, grid, x, y) else continue
        sand.carry(y * grid.columns + x, to)
        has_moved = true
      }
    }
  }
}

// Returns the lowest neighbor that's too far below. A tie goes to the first, clockwise from north.
fn slide_target(heights: [Size], grid: Grid, x: Int, y: Int) -> Size? {
  var target: Size? = none, floor = heights[y * grid.columns + x] - steepest_step
  for (east, south) in [(0, -1), (1, 0), (0, 1), (-1, 0)] {
    neighbor = grid.cell_at(x + east, y + south) else continue
    if heights[neighbor] < floor {
      target = neighbor
      floor = heights[neighbor]
    }
  }

  target
}
