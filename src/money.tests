test "a portion is rounded down, and the largest amount doesn't overflow" {
  expect portion(10, 333_333) == 3
  expect portion(to_grains(max_amount), whole) == to_grains(max_amount)
  expect portion(to_grains(max_amount), 1) == to_grains(10_000_000)
}

test "a split loses nothing to rounding" {
  expect split(100, [333_333, 333_333, 333_334]) == [33, 33, 34]
  expect split(1, [500_000, 500_000, 0]) == [0, 1, 0]
}

test "rounding keeps the total, and leaves whole cents alone" {
  half_cent = grains_per_cent / 2
  expect round_together([half_cent, to_grains(7), half_cent]) == [0, 7, 0.01]
  expect round_together([]) == []
}
