//! Random choices that have an address instead of an order.
//!
//! A roll depends only on the seed and the path of numbers that leads to it, such as season, storm
//! and cell. So a port of this model can make its rolls in any order and get the same ones.

pub const TERRAIN: u64 = 0;
pub const WIND: u64 = 1;
pub const SAND: u64 = 2;

#[derive(Clone, Copy)]
pub struct Dice(u64);

impl Dice {
    pub fn new(seed: u64) -> Dice {
        Dice(seed)
    }

    /// The dice one step down the path. Their state is output `branch` of SplitMix64.
    pub fn fork(self, branch: u64) -> Dice {
        let step = branch.wrapping_add(1).wrapping_mul(0x9e37_79b9_7f4a_7c15);
        let mut z = self.0.wrapping_add(step);
        z = (z ^ (z >> 30)).wrapping_mul(0xbf58_476d_1ce4_e5b9);
        z = (z ^ (z >> 27)).wrapping_mul(0x94d0_49bb_1331_11eb);
        Dice(z ^ (z >> 31))
    }

    /// A number from 0 up to, but not including, `limit`.
    pub fn below(self, limit: i64) -> i64 {
        (self.0 % limit as u64) as i64
    }

    /// True `per_mille` times in a thousand.
    pub fn chance(self, per_mille: i64) -> bool {
        self.below(1000) < per_mille
    }
}

#[cfg(test)]
mod tests {
    use super::*;

    #[test]
    fn forks_are_the_published_splitmix_outputs() {
        assert_eq!(Dice::new(1234567).fork(0).0, 6457827717110365317);
        assert_eq!(Dice::new(1234567).fork(1).0, 3203168211198807973);
    }
}
