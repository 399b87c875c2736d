import ./grid { Grid }
import ./old_model { RawStorm }

type SmallSide = Int where 1 <= it <= 12
data Patch { depth: Int where 0 <= it <= 30, has_crop: Bool, has_fence: Bool }

// Repeats the patches until they cover the grid.
fn tiled(columns: SmallSide, rows: SmallSide, patches: [Patch]) -> Land {
  cells = List.filled_by(columns * rows, cell => patches[cell % patches.size])
  Land {
    grid: Grid { columns, rows },
    first_heights: cells.map(patch => Size(patch.depth)),
    crops: cells.map(patch => patch.has_crop),
    fences: cells.map(patch => patch.has_fence),
  }
}

test "the models agree for two years on any land" (
  columns: SmallSide,
  rows: SmallSide,
  first: Patch,
  others: List<Patch>,
  seed: u64,
) {
  var trial = Trial.start(tiled(columns, rows, [first] + others), seed)
  for _ in 0..8 { trial = trial.next_season() }
  expect trial.seasons_run == 8
}

fn small_trial() -> Trial {
  Trial.start(tiled(4, 3, [Patch { depth: 2, has_crop: false, has_fence: false }]), 1)
}

fn true_answer(trial: Trial) -> SeasonEnd {
  OldModel.run_season(trial.land, trial.sand.heights, trial.seed, trial.seasons_run)
}

test "one slab of difference in any cell is a mismatch" {
  trial = small_trial().next_season()
  cell = each(0..12)
  var answer = true_answer(trial)
  height = answer.heights[cell]
  answer.heights[cell] += 1
  OldModel.run_season.answer_next(answer)

  at = Point { x: cell % 4, y: cell / 4 }
  expect trial.next_season() fails Mismatch {
    season: 1,
    difference: :height(at, height, height + 1),
  }
}

test "of two cells that differ, the first is reported" {
  var answer = true_answer(small_trial())
  answer.heights[9] = -1
  answer.heights[6] = -1
  OldModel.run_season.answer_next(answer)
  expect small_trial().next_season() fails Mismatch {
    difference: :height(Point { x: 2, y: 1 }, _, -1),
    ..,
  }
}

test "a map of another size is a mismatch" {
  var answer = true_answer(small_trial())
  answer.heights.push(0)
  OldModel.run_season.answer_next(answer)
  expect small_trial().next_season() fails Mismatch { season: 0, difference: :cell_count(12, 13) }
}

test "another count at the edge is a mismatch, even if the heights agree" {
  var answer = true_answer(small_trial())
  if each(true, false) { answer.blown_in += 1 } else { answer.blown_out += 1 }
  OldModel.run_season.answer_next(answer)
  expect small_trial().next_season() fails Mismatch { difference: :crossings(_, _), .. }
}

test "the new model really uses the wind that it's given" {
  OldModel.storms.answer_next([RawStorm { bearing: 270, speed: 20 }])
  expect small_trial().next_season() fails Mismatch { season: 0, .. }
}

test "a peak is the most that a cell held after any storm, even within a season" {
  trial = small_trial()
  var pile = copy trial.sand, history: List<List<Size>> = [pile.heights]
  for number, storm in wind.storms_of(1, 0) {
    blow.blow(edit pile, trial.land, storm, Dice.for_storm(1, 0, number))
    slump.settle(edit pile, trial.land.grid)
    history.push(pile.heights)
  }

  peaks = trial.next_season().peaks
  for cell, peak in peaks { expect history.map(heights => heights[cell]).max() == peak }
  expect peaks != higher_of(trial.peaks, pile.heights)
}
