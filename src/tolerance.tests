test "a duration on the edge of its tolerance is allowed" {
  // Six frames at 60 Hz are 100 ms.
  expect Tolerance.absolute(10).allows_duration(each(90, 110), 6, 60)
  expect not Tolerance.absolute(10).allows_duration(each(89.999, 110.001), 6, 60)
  expect Tolerance.percent(25).allows_duration(80, 6, 60)
  expect not Tolerance.percent(25).allows_duration(79.999, 6, 60)
}

test "a tolerance of nothing asks for the exact duration" {
  expect Tolerance.absolute(0).allows_duration(50, 3, 60)
  expect not Tolerance.absolute(0).allows_duration(16.667, 1, 60)
}

test "the largest numbers don't overflow" {
  expect Tolerance.percent(86_400_000).allows_duration(86_400_000, 864_000_000, each(10, 10_000))
}

test "a flicker rate on the edge of its tolerance is allowed" {
  // Six frames at 60 Hz make 10 Hz.
  expect Tolerance.absolute(0.5).allows_rate(each(9.5, 10.5), 6, 60)
  expect not Tolerance.absolute(0.5).allows_rate(each(9.499, 10.501), 6, 60)
  expect Tolerance.percent(20).allows_rate(12.5, 6, 60)
  expect not Tolerance.percent(20).allows_rate(12.501, 6, 60)
}
