// Random choices that are shared with the Rust model, and between plans.
//
// A roll depends only on the seed and the path of numbers that leads to it, such as season, storm
// and cell. So the two models can roll in different orders, and a fence that holds one slab down
// doesn't change any other slab's luck. This has to match legacy/src/dice.rs.
import splitmix

const sand_branch = 2  // The Rust model uses 0 for terrain and 1 for wind.

pub type Dice { state: u64 }

pub fn Dice.for_storm(seed: u64, season: Size, storm: Size) -> Dice {
  Dice { state: seed }.fork(sand_branch).fork(season).fork(storm)
}

pub fn Dice.fork(self, branch: Size) -> Dice {
  Dice { state: splitmix.mix(@state +% (u64(branch) + 1) *% splitmix.increment) }
}

pub fn Dice.chance(self, per_mille: Int) -> Bool { Int(@state % 1000) < per_mille }

// These are SplitMix64's published outputs.
expect Dice { state: 1234567 }.fork(0).state == 6457827717110365317
expect Dice { state: 1234567 }.fork(1).state == 3203168211198807973

test "no chance never comes up, and a full one always does" (dice: Dice) {
  expect not dice.chance(0) and dice.chance(1000)
}
