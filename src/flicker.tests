test "a flicker gets the nearest rate that whole frames can make" {
  expect period_of(7.5, 60) == 8
  expect period_of(7, 60) == 9
  expect rate_of(9, 60) == 6.667
  expect period_of(0.001, 10_000) == 10_000_000
}

test "it's the rate that is nearest, and not the period" {
  // This asks for 2.45 frames, but 20 Hz is nearer than 30 Hz.
  expect period_of(24.5, 60) == 3
  expect period_of(25, 60) == 2
}

test "no flicker is faster than half the refresh rate" {
  expect period_of(each(30, 31, 60, 10_000), 60) == 2
}

test "a cycle is on and then off" {
  expect List.filled_by(6, age => is_on(4, age)) == [true, true, false, false, true, true]
  expect List.filled_by(6, age => is_on(5, age)) == [true, true, true, false, false, true]
}
