test "ticks fall on round amounts" {
  expect Axis { low: -700, high: 2300 }.ticks(6) == [-500, 0, 500, 1000, 1500, 2000]
  expect Axis { low: 1, high: 3 }.ticks(6) == [1, 2, 3]
}

test "an axis always shows zero, and gives a flat line room" {
  expect around([300, 600], 0) == Axis { low: -100, high: 700 }
  expect around([0], 1000) == Axis { low: -500, high: 500 }
}

test "places and values agree" {
  prices = Axis { low: 70, high: 130 }
  expect (prices.percent(85), prices.value_at(0.25)) == (25.0, 85)
}
