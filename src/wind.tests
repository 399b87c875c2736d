test "the real tables pass the check" (seed: u64, season: Size) {
  expect storms_of(seed, season).size == [12, 7, 6, 3][season % 4]
}

test "wind at the limits is allowed, and so is a calm season" {
  OldModel.storms.answer_next(List.filled(123, RawStorm { bearing: 315, speed: 60 }))
  expect storms_of(1, 0) == List.filled(123, Storm { from: :north_west, speed: 60 })
  OldModel.storms.answer_next([])
  expect storms_of(1, 0).is_empty()
}

test "an impossible storm is refused" {
  (bearing, speed) = each((360, 9), (-45, 9), (44, 9), (45, -1), (45, 61))
  bad = RawStorm { bearing, speed }
  OldModel.storms.answer_next([RawStorm { bearing: 0, speed: 9 }, bad])
  expect storms_of(1, 5) fails BadWind { seed: 1, season: 5, fault: :impossible_storm(bad) }
}

test "more storms than days are refused" {
  OldModel.storms.answer_next(List.filled(124, RawStorm { bearing: 0, speed: 9 }))
  expect storms_of(1, 0) fails BadWind { seed: 1, season: 0, fault: :too_many_storms(124) }
}

test "sand goes the opposite way to where the wind is from" {
  point = each(Compass.all)
  radians = F64(point.bearing).to_radians()
  expect F64(point.step_east) == -radians.sin().round()
  expect F64(point.step_south) == radians.cos().round()
}

expect season_title(0) == "season 1 (harmattan of year 1)"
expect season_title(6) == "season 7 (rains of year 2)"
