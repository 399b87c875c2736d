// Erosion and transport: what one storm does to the sand. Chances are in thousandths.
import ./dice { Dice }
import ./grid { Grid }
import ./land { Land }
import ./sand { Sand }
import ./wind { Compass, Speed, Storm }

const threshold_speed = 5  // In meters a second. No sand moves at this speed or below.

// What a cell is like for the wind. `lift` is its share of the storm's chance to lift a slab, in
// quarters, and `grip` is the chance that a passing slab lands on it.
table Surface | lift: Int | grip: Int {
  sheltered   | 0         | 1000
  fence       | 0         | 800
  crop        | 1         | 500
  sandy       | 4         | 300
  bare        | 0         | 150
  bare_crop   | 0         | 500
}

// Each cell's dice have these branches, in the Rust model's order.
type Draw = lift | flight | arrival | arrival_flight

// Every slab sees the surfaces as they were when the storm began, so the order of the cells doesn't
// matter, and each slab can land as soon as it's lifted.
pub fn blow(edit sand: Sand, land: Land, storm: Storm, dice: Dice) {
  claim sand.first_total == old sand.first_total and sand.heights.size == old sand.heights.size

  // A slab only moves by a flight, which starts one step upwind of the first point that it passes.
  // So one that's counted in came over an edge that faces the wind. One that's counted out flew
  // all the way to an edge, as `landing` claims.
  claim before Sand.carry(_, from, to) {
    last landing(land.grid, _, storm.from, x, y, _) returned to
      and from == land.grid.cell_at(x - storm.from.step_east, y - storm.from.step_south)
      and (from is not none or land.grid.cell_at(x, y) is not none)
      and landing.calls.size == Sand.carry.calls.size + 1
  }

  (grid, wind) = (land.grid, storm.from)
  surfaces = survey(land, sand.heights, wind)
  strength = lift_chance(storm.speed)
  for y in 0..grid.rows {
    invariant landing.calls.size == Sand.carry.calls.size

    for x in 0..grid.columns {
      cell = y * grid.columns + x
      luck = dice.fork(cell)
      if luck.fork(Int(Draw.lift)).chance(strength * surfaces[cell].lift / 4) {
        (next_x, next_y) = (x + wind.step_east, y + wind.step_south)
        sand.carry(cell, landing(grid, surfaces, wind, next_x, next_y, luck.fork(Int(Draw.flight))))
      }

      faces_wind = grid.cell_at(x - wind.step_east, y - wind.step_south) is none
      if faces_wind and luck.fork(Int(Draw.arrival)).chance(strength) {
        sand.carry(none, landing(grid, surfaces, wind, x, y, luck.fork(Int(Draw.arrival_flight))))
      }
    }
  }
}

// The chance that open sand loses a slab. It follows Lettau's cubic law until it's certain.
fn lift_chance(speed: Speed) -> Int { min(speed * speed * max(speed - threshold_speed, 0), 1000) }

// A shadow starts at the top of the sand or of a fence, and drops a slab for each cell downwind.
// The cells are visited from upwind, so that each can take its shadow from the one before it.
fn survey(land: Land, heights: [Size], wind: Compass) -> List<Surface> {
  grid = land.grid
  var surfaces = List.filled(grid.size(), Surface.bare), shadows = List.filled(grid.size(), 0)
  for row in 0..grid.rows {
    y = if wind.step_south < 0 { grid.rows - 1 - row } else { row }
    for column in 0..grid.columns {
      x = if wind.step_east < 0 { grid.columns - 1 - column } else { column }
      cell = y * grid.columns + x
      upwind = grid.cell_at(x - wind.step_east, y - wind.step_south)
      shadow = if upwind is some(before) { shadows[before] - 1 } else { 0 }
      height = heights[cell]
      fence_top = land.standing_fence(cell, height)
      shadows[cell] = max(shadow, fence_top else height)
      surfaces[cell] = surface(shadow > height, fence_top is not none, land.crops[cell], height > 0)
    }
  }

  surfaces
}

table surface(is_in_shadow: Bool, has_fence: Bool, has_crop: Bool, has_sand: Bool) -> Surface {
  true | _    | _    | _     => :sheltered
  _    | true | _    | _     => :fence
  _    | _    | true | true  => :crop
  _    | _    | true | false => :bare_crop
  _    | _    | _    | true  => :sandy
  _    | _    | _    | false => :bare
}

spec fn downwind(grid: Grid, wind: Compass, x: Int, y: Int, hops: Int) -> Int? {
  (east, south) = (x + hops * wind.step_east, y + hops * wind.step_south)
  if 0 <= east < grid.columns and 0 <= south < grid.rows {
    south * grid.columns + east
  } else {
    none
  }
}

spec fn flies_on(surfaces: [Surface], over: Int?, dice: Dice) -> Bool {
  over is some(cell) and surfaces.get(cell) is some(below) and not dice.chance(below.grip)
}

// Follows a slab downwind from the first point that it may land on. None means that it left the
// map.
fn landing(grid: Grid, surfaces: [Surface], wind: Compass, x: Int, y: Int, dice: Dice) -> Size? {
  // It flies over each cell that doesn't catch it, and stops at the first point that does, or
  // that's off the map.
  claim any hops: Size {
    result == downwind(grid, wind, x, y, hops)
      and not flies_on(surfaces, result, dice.fork(hops))
      and every hop in 0..hops {
        flies_on(surfaces, downwind(grid, wind, x, y, hop), dice.fork(hop))
      }
  }

  var hop: Size = 0
  loop {
    invariant every passed in 0..hop {
      flies_on(surfaces, downwind(grid, wind, x, y, passed), dice.fork(passed))
    }

    cell = try grid.cell_at(x + hop * wind.step_east, y + hop * wind.step_south)
    if dice.fork(hop).chance(surfaces[cell].grip) { return cell }
    hop += 1
  }
}
