fn settled(columns: grid.Side, heights: [Size]) -> List<Size> {
  var pile = Sand.new(heights)
  settle(edit pile, Grid { columns, rows: heights.size / columns })
  pile.heights
}

// Five slabs can rest beside bare ground, and six can't.
expect settled(2, [5, 0]) == [5, 0]
expect settled(2, [6, 0]) == [5, 1]

// Ties go north before east, and east before west.
expect settled(2, [0, 0, 6, 0]) == [1, 0, 5, 0]
expect settled(3, [0, 12, 0]) == [2, 7, 3]

// Nothing slides off the map.
expect settled(1, [100]) == [100]

test "no slope is left too steep" (start: [u8; 12]) {
  heights = settled(4, start.map(height => Size(height)))
  for cell in 0..12 {
    if cell % 4 < 3 { expect (heights[cell] - heights[cell + 1]).abs() <= 5 }
    if cell < 8 { expect (heights[cell] - heights[cell + 4]).abs() <= 5 }
  }
}
