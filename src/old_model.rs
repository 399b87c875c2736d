//! The Rust side of old_model.stet. It only converts types, and the model itself is in legacy/.

mod stet;
use stet::*;

pub fn storms(seed: u64, season: usize) -> Vec<RawStorm> {
    old_dunes::wind::storms(seed, season as u64)
        .into_iter()
        .map(|storm| RawStorm {
            bearing: storm.bearing,
            speed: storm.speed,
        })
        .collect()
}
