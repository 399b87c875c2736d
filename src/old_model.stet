// The team's older Rust model, which is in legacy/. old_model.rs answers the port.
//
// What comes back has wide types on purpose. Each caller checks it, so that a bad answer is
// explained to the user and isn't a crash.
import ./grid { Grid }
import ./land { Land }

// The bearing is where the wind comes from, in degrees, and the speed is in meters a second.
pub data RawStorm { bearing: Int, speed: Int }

// The counts are of the slabs that crossed the edge during this season alone.
pub data SeasonEnd { heights: List<Int>, blown_in: Int, blown_out: Int }

pub port OldModel {
  invent_terrain(seed: u64, grid: Grid) readonly -> List<Int>
  storms(seed: u64, season: Size) readonly -> List<RawStorm>
  run_season(land: Land, heights: [Size], seed: u64, season: Size) readonly -> SeasonEnd
}
