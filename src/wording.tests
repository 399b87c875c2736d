import ./testing/by_hand { in_tenths }

test "an average's halves go away from zero, and it's never -0.0" {
  expect [1, -1, 3, -3, 0, 40].map(sum => average(sum, 4))
    == ["0.3", "-0.3", "0.8", "-0.8", "0.0", "10.0"]
  expect [-4, -5, 115, 995].map(sum => average(sum, 100)) == ["0.0", "-0.1", "1.2", "10.0"]
  for weathers in 2..=100 {
    for sum in -200..=200 { expect average(sum, weathers) == in_tenths(sum, weathers) }
  }
}
