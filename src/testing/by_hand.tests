// Answers that tests work out for themselves. Nothing here may call the code that it checks.
import /src/land { Land }
import /src/old_model { OldModel }

// The heights at first and after each season, going by the Rust model alone.
pub fn rust_heights(ground: Land, seed: u64, seasons: Size) -> List<List<Size>> {
  var history: List<List<Size>> = [ground.first_heights]
  for season in 0..seasons {
    end = OldModel.run_season(ground, history[season], seed, season)
    history.push(end.heights.map(slabs => Size(slabs)))
  }

  history
}

// An average with one decimal, and halves away from zero.
pub fn in_tenths(sum: Int, count: Int) -> Text {
  tenths = (20 * sum.abs() + count) / (2 * count)
  "{if sum < 0 and tenths > 0 { "-" } else { "" }}{tenths / 10}.{tenths % 10}"
}
