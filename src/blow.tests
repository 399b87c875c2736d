const gale = Storm { from: :west, speed: 20 }

// Makes one row of land from a picture, with # for a fence and m for millet.
fn strip(picture: Str, heights: [Size]) -> Land {
  Land {
    grid: Grid { columns: picture.size, rows: 1 },
    first_heights: copy heights,
    crops: picture.bytes.map(mark => mark == 'm'),
    fences: picture.bytes.map(mark => mark == '#'),
  }
}

fn after_storm(ground: Land, storm: Storm, seed: u64) -> Sand {
  var pile = Sand.new(ground.first_heights)
  blow(edit pile, ground, storm, Dice.for_storm(seed, 0, 0))
  pile
}

expect [5, 6, 10, 12, 60].map(speed => lift_chance(speed)) == [0, 36, 500, 1000, 1000]

test "a fence shelters the five cells downwind of it, and none upwind" {
  ground = strip(".#......", List.filled(8, Size(0)))
  expect survey(ground, ground.first_heights, :west)
    == [:bare, :fence, :sheltered, :sheltered, :sheltered, :sheltered, :sheltered, :bare]
  expect survey(ground, ground.first_heights, :east)
    == [:sheltered, :fence, :bare, :bare, :bare, :bare, :bare, :bare]
}

test "a fence shelters only five cells once the dune that it was built on has gone" {
  ground = strip("#.......", [30, 0, 0, 0, 0, 0, 0, 0])
  expect survey(ground, List.filled(8, Size(0)), :west)
    == [:fence, :sheltered, :sheltered, :sheltered, :sheltered, :sheltered, :bare, :bare]
}

test "a dune casts a shadow, and a buried fence is just sand" {
  expect survey(strip("#.mm", [0, 0, 0, 0]), [6, 4, 4, 0], :west)
    == [:sandy, :sheltered, :crop, :sheltered]
}

test "a breeze moves nothing" (seed: u64, from: Compass) {
  ground = strip("....", [3, 3, 0, 3])
  expect after_storm(ground, Storm { from, speed: 5 }, seed) == Sand.new(ground.first_heights)
}

test "a gale brings one slab over each edge cell that faces it" (seed: u64) {
  ground = strip("....", [0, 0, 0, 0])
  expect after_storm(ground, gale, seed).blown_in == 1
  expect after_storm(ground, Storm { ..gale, from: :north }, seed).blown_in == 4
}

test "nothing gets past a fence's shelter, or is counted as leaving" (seed: u64) {
  pile = after_storm(strip("..#...", [1, 1, 0, 0, 0, 0]), gale, seed)
  expect pile.heights[4..] == [0, 0] and pile.blown_out == 0
}

test "a slab that's lifted from the last cell leaves the map" (seed: u64) {
  pile = after_storm(strip("#..", [0, 0, 5]), gale, seed)
  expect pile.heights[2] == 4 and pile.blown_out == 1
}

test "fences all around a dune keep it on the map, whichever way the gale blows" (
  seed: u64,
  from: Compass,
) {
  // The dune is in the middle, and the fences are one cell in from the edge.
  map = Grid { columns: 7, rows: 7 }
  rings = List.filled_by(49, cell => max((cell % 7 - 3).abs(), (cell / 7 - 3).abs()))
  ground = Land {
    grid: map,
    first_heights: rings.map(ring => Size(if ring < 2 { 5 } else { 0 })),
    crops: List.filled(49, false),
    fences: rings.map(ring => ring == 2),
  }

  // What leaves is only what blew in and went past the fences, as it would with no dune.
  bare = Land { ..ground, first_heights: List.filled(49, Size(0)) }
  storm = Storm { ..gale, from }
  pile = after_storm(ground, storm, seed)
  expect pile.blown_out == after_storm(bare, storm, seed).blown_out
  expect pile.blown_in == if from.bearing % 90 == 0 { 7 } else { 13 }
}
