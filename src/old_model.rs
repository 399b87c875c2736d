//! The Rust side of old_model.stet. It only converts types, and the model itself is in legacy/.

mod stet;
use stet::*;

pub fn invent_terrain(seed: u64, grid: &Grid) -> Vec<i64> {
    old_dunes::terrain::invent(seed, grid.columns as usize, grid.rows as usize)
}

pub fn storms(seed: u64, season: usize) -> Vec<RawStorm> {
    old_dunes::wind::storms(seed, season as u64)
        .into_iter()
        .map(|storm| RawStorm {
            bearing: storm.bearing,
            speed: storm.speed,
        })
        .collect()
}

pub fn run_season(land: &Land, heights: &[usize], seed: u64, season: usize) -> SeasonEnd {
    let old_land = old_dunes::model::Land {
        columns: land.grid.columns,
        rows: land.grid.rows,
        first_heights: &signed(&land.first_heights),
        crops: &land.crops,
        fences: &land.fences,
    };
    let end = old_land.run_season(&signed(heights), seed, season as u64);
    SeasonEnd {
        heights: end.heights,
        blown_in: end.blown_in,
        blown_out: end.blown_out,
    }
}

fn signed(heights: &[usize]) -> Vec<i64> {
    heights.iter().map(|&height| height as i64).collect()
}
