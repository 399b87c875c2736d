// Runs the two models side by side on one piece of land. Only `next_season` moves a Trial on, so
// code that holds one knows that the models have agreed after every season so far.
import ./blow
import ./dice { Dice }
import ./grid { Point }
import ./land { Land }
import ./old_model { OldModel, SeasonEnd }
import ./sand { Sand }
import ./slump
import ./wind { Storm }

pub type Trial {
  pub readonly land: Land,
  pub readonly seed: u64,
  pub readonly seasons_run: Size,
  pub readonly sand: Sand,

  // The most sand that each cell has held after any storm. A well that's filled is spoiled, even if
  // the next storm uncovers it.
  pub readonly peaks: List<Size>,

  // The heights at first, and after each season so far.
  pub readonly history: ProofOnly<List<List<Size>>>,
}
  // The sand on the map is what the land began with, plus what blew in, less what blew out.
  claim @sand.heights.sum() == @land.first_heights.sum() + @sand.blown_in - @sand.blown_out
  claim @sand.heights.size == @land.grid.size()
  claim is_at_least(@peaks, @sand.heights)
  claim @history.size == @seasons_run + 1 and @history[@seasons_run] == @sand.heights

spec fn is_at_least(upper: [Size], lower: [Size]) -> Bool {
  upper.size == lower.size and every cell, height in lower { upper[cell] >= height }
}

pub data Crossings { blown_in: Int, blown_out: Int }

pub type Difference =
  | height(at: Point, in_stet: Int, in_rust: Int)
  | cell_count(in_stet: Int, in_rust: Int)
  | crossings(in_stet: Crossings, in_rust: Crossings)

pub data Mismatch { season: Size, difference: Difference }

pub fn Trial.start(land: Land, seed: u64) -> Trial {
  claim result.land == land and result.seed == seed and result.seasons_run == 0
  claim result.sand.heights == land.first_heights and result.peaks == land.first_heights
  claim result.sand.blown_in == 0 and result.sand.blown_out == 0

  Trial {
    land,
    seed,
    seasons_run: 0,
    sand: Sand.new(land.first_heights),
    peaks: land.first_heights,
    history: proof_only([land.first_heights]),
  }
}

// The Rust model keeps nothing between calls. It starts from the heights that both last agreed on.
pub fn Trial.next_season(self) -> Trial {
  claim if succeeds {
    result.land == @land and result.seed == @seed and result.seasons_run == @seasons_run + 1
  }

  claim if succeeds {
    last OldModel.run_season(@land, @sand.heights, @seed, @seasons_run) returned rust
      and rust.heights == result.sand.heights
      and rust.blown_in == result.sand.blown_in - @sand.blown_in
      and rust.blown_out == result.sand.blown_out - @sand.blown_out
  }

  claim if succeeds { is_at_least(result.peaks, @peaks) }
  claim if succeeds { result.history == @history + [result.sand.heights] }

  // The only wind that moves sand is this seed's for this season, once all of it has been checked.
  claim before Trial.after_storms(trial, storms) {
    trial == self and last wind.storms_of(@seed, @seasons_run) returned storms
  }

  claim never uses blow.blow except [run_storm]
  claim never uses run_storm except [Trial.after_storms]

  // The new sand and peaks are the ones that those storms left.
  claim if succeeds {
    last Trial.after_storms returned left and result.sand == left.0 and result.peaks == left.1
  }

  // A mismatch is real, is in this season, and has each model's own numbers.
  claim if fails Mismatch(mismatch) {
    mismatch.season == @seasons_run
      and last Trial.after_storms returned left
      and last OldModel.run_season(@land, @sand.heights, @seed, @seasons_run) returned rust
      and is_first_difference(
        mismatch.difference,
        @land.grid,
        left.0.heights,
        Crossings {
          blown_in: left.0.blown_in - @sand.blown_in,
          blown_out: left.0.blown_out - @sand.blown_out,
        },
        rust,
      )
  }

  // Sand only moves by wind and by slumping, and each of those claims where a slab may go.
  claim never uses Sand.carry except [blow.blow, slump.settle]
  claim never uses Sand.new

  season = @seasons_run
  (sand, peaks) = @after_storms(wind.storms_of(@seed, season))
  rust = OldModel.run_season(@land, @sand.heights, @seed, season)
  crossings = Crossings {
    blown_in: sand.blown_in - @sand.blown_in,
    blown_out: sand.blown_out - @sand.blown_out,
  }

  if compare(@land.grid, sand.heights, crossings, rust) is some(difference) {
    fail Mismatch { season, difference }
  }

  Trial {
    ..copy self,
    seasons_run: season + 1,
    sand,
    peaks,
    history: proof_only(@history + [sand.heights]),
  }
}

// Returns the sand and the peaks after the next season's storms.
fn Trial.after_storms(self, storms: [Storm]) -> (Sand, List<Size>) {
  claim result.0.first_total == @sand.first_total and is_at_least(result.1, result.0.heights)

  // Each storm blows once, in order, with luck that doesn't depend on the plan.
  claim run_storm.calls.size == storms.size
  claim before run_storm(_, land, storm, dice) {
    land == @land
      and storms.get(run_storm.calls.size) == storm
      and dice == Dice.for_storm(@seed, @seasons_run, run_storm.calls.size)
  }

  // No burial is missed, and none is made up.
  claim covers_every_storm(result.1, @peaks)
  claim was_reached(result.1, @peaks)

  var sand = copy @sand, peaks = copy @peaks
  for number, storm in storms {
    // The peaks are exact after every storm, and not just after the last.
    invariant covers_every_storm(peaks, @peaks) and was_reached(peaks, @peaks)

    run_storm(edit sand, @land, storm, Dice.for_storm(@seed, @seasons_run, number))
    peaks = higher_of(peaks, sand.heights)
  }

  (sand, peaks)
}

// No cell was deeper than its peak, either earlier or after one of these storms.
spec fn covers_every_storm(peaks: [Size], earlier: [Size]) -> Bool {
  is_at_least(peaks, earlier)
    and every run_storm(sand) returned _ { is_at_least(peaks, sand.heights) }
}

// Each cell really was as deep as its peak, either earlier or after one of these storms.
spec fn was_reached(peaks: [Size], earlier: [Size]) -> Bool {
  every cell, peak in peaks {
    earlier.get(cell) == peak or any run_storm(sand) returned _ { sand.heights.get(cell) == peak }
  }
}

fn run_storm(edit sand: Sand, land: Land, storm: Storm, dice: Dice) {
  claim blow.blow.calls.size == 1 and blow.blow(_, land, storm, dice) called

  blow.blow(edit sand, land, storm, dice)
  slump.settle(edit sand, land.grid)
}

fn higher_of(peaks: [Size], heights: [Size]) -> List<Size> {
  require peaks.size == heights.size
  claim is_at_least(result, peaks) and is_at_least(result, heights)
  claim every cell, peak in result { peak == peaks[cell] or peak == heights[cell] }

  List.filled_by(peaks.size, cell => max(peaks[cell], heights[cell]))
}

// The place that's reported is the first that differs, reading row by row. The edge comes last.
spec fn is_first_difference(
  difference: Difference,
  map: grid.Grid,
  heights: [Size],
  crossings: Crossings,
  rust: SeasonEnd,
) -> Bool {
  match difference {
    :height(at, in_stet, in_rust) => {
      cell = at.y * map.columns + at.x
      0 <= at.x < map.columns
        and heights.get(cell) == in_stet
        and rust.heights.get(cell) == in_rust
        and in_stet != in_rust
        and heights[..cell] == rust.heights[..cell]
    }
    :cell_count(in_stet, in_rust) =>
      in_stet == heights.size and in_rust == rust.heights.size and in_stet != in_rust
    :crossings(in_stet, in_rust) => heights == rust.heights
      and in_stet == crossings
      and in_rust == Crossings { blown_in: rust.blown_in, blown_out: rust.blown_out }
      and in_stet != in_rust
  }
}

fn compare(map: grid.Grid, heights: [Size], crossings: Crossings, rust: SeasonEnd) -> Difference? {
  claim (result is none)
    == (heights == rust.heights
      and crossings.blown_in == rust.blown_in
      and crossings.blown_out == rust.blown_out)

  claim if result is some(difference) {
    is_first_difference(difference, map, heights, crossings, rust)
  }

  if heights.size != rust.heights.size { return :cell_count(heights.size, rust.heights.size) }

  for cell, height in heights {
    if height != rust.heights[cell] {
      return :height(map.point_of(cell), height, rust.heights[cell])
    }
  }

  rust_crossings = Crossings { blown_in: rust.blown_in, blown_out: rust.blown_out }
  if crossings != rust_crossings { :crossings(crossings, rust_crossings) } else { none }
}
