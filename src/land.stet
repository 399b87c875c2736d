// What stays the same from season to season. Both models are given the same Land.
import ./grid { Grid }

pub const fence_height = 6  // In slabs, which is 1.5 m.

// Each list has an item for each cell.
pub data Land {
  grid: Grid,
  first_heights: List<Size>,  // The sand as it lay when the fences were built.
  crops: List<Bool>,
  fences: List<Bool>,
}
  where first_heights.size == grid.size()
    and crops.size == grid.size()
    and fences.size == grid.size()

// One unit of brush builds one cell of fence, so fences that cross share it.
pub fn Land.brush(self) -> Size { @fences.count(has_fence => has_fence) }

// Returns the height of the fence's top, if the cell has one that sticks out of this much sand. A
// fence sinks with the sand that slides from under it, and does nothing while it's buried.
pub fn Land.standing_fence(self, cell: Size, height: Size) -> Size? {
  // However the sand has moved, no more than 1.5 m of fence sticks out of it, and a fence is never
  // higher than it was built.
  claim if result is some(top) {
    height < top <= height + 6 and top <= @first_heights[cell] + 6
  }

  // It stands until 1.5 m of sand has gathered, and only gathered sand makes it any shorter.
  claim (result is not none) == (@fences[cell] and height - @first_heights[cell] < 6)
  claim if result is some(top) { top - height >= 6 - max(height - @first_heights[cell], 0) }

  top = min(@first_heights[cell], height) + fence_height
  if @fences[cell] and height < top { top } else { none }
}

test "a fence sinks with its sand, and stands until that's six slabs deeper than at first" {
  land = Land {
    grid: Grid { columns: 2, rows: 1 },
    first_heights: [3, 3],
    crops: [false, false],
    fences: [true, false],
  }

  expect land.standing_fence(0, 0) == 6
  expect land.standing_fence(0, 3) == 9 and land.standing_fence(0, 8) == 9
  expect land.standing_fence(0, 9) is none
  expect land.standing_fence(1, 0) is none
}
