// The sand on the map, in slabs. A slab is 25 cm thick and covers one cell, so it's a cubic meter.
//
// Other modules can only change it by `carry`, so no rule of the physics can make or lose a slab.

pub type Sand {
  pub readonly heights: List<Size>,
  pub readonly first_total: Int,
  pub readonly blown_in: Size = 0,
  pub readonly blown_out: Size = 0,
}
  // Sand never appears or vanishes, apart from what's counted crossing the edge.
  claim @heights.sum() == @first_total + @blown_in - @blown_out

pub fn Sand.new(heights: [Size]) -> Sand {
  claim result.heights == heights and result.first_total == heights.sum()
  claim result.blown_in == 0 and result.blown_out == 0

  var first_total = 0
  for height in heights { first_total += height }
  Sand { heights: copy heights, first_total }
}

// Moves one slab between cells, where none stands for anywhere off the map.
pub fn Sand.carry(edit self, from: Size?, to: Size?) {
  claim @first_total == old @first_total and @heights.size == (old @heights).size
  claim @blown_in == old @blown_in + if from is none { 1 } else { 0 }
  claim @blown_out == old @blown_out + if to is none { 1 } else { 0 }
  claim every cell, height in old @heights {
    @heights[cell] == height - (if from == cell { 1 } else { 0 }) + (if to == cell { 1 } else { 0 })
  }

  if from is some(cell) { @heights[cell] -= 1 } else { @blown_in += 1 }
  if to is some(cell) { @heights[cell] += 1 } else { @blown_out += 1 }
}

test "slabs that cross the edge are counted" {
  var sand = Sand.new([2, 0])
  sand.carry(0, 1)
  sand.carry(none, 1)
  sand.carry(0, none)
  sand.carry(none, none)
  expect sand == Sand { heights: [0, 2], first_total: 2, blown_in: 2, blown_out: 2 }
}
