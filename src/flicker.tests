test "a flicker gets the nearest rate that whole frames can make" {
  expect period_of(7.5, 60) == 8
  expect period_of(7, 60) == 9
  expect rate_of(9, 60) == 6.667
  expect period_of(0.001, 10_000) == 10_000_000
}

test "it's the rate that is nearest, and not the period" {
  // This asks for 2.45 frames, but 20 Hz is nearer than 30 Hz.
  expect period_of(24.5, 60) == 3
  expect period_of(25, 60) == 2
}

test "no flicker is faster than half the refresh rate" {
  expect period_of(each(30, 31, 60, 10_000), 60) == 2
}

// Writes a # for each frame that's on, at 60 Hz.
fn strip(rate: Rate, length: frames.Length, size: Frame) -> Text {
  cycles = cycles_of(rate, frames.ticks_in(length, 60), size, 60)
  List.filled_by(size, age => if cycles.is_on(age) { "#" } else { "." }).join("")
}

test "a cycle is on and then off" {
  expect strip(15, 100, 6) == "##..##"
  expect strip(12, 100, 6) == "###..#"
}

test "a cycle that's cut short flashes only if the least part of it was asked for" {
  expect strip(10, 200, 13) == "###...###...."
  expect strip(10, 200.001, 13) == "###...###...#"

  // It stays off even if it would only lose a frame that's off.
  expect strip(10, 200, 17) == "###...###........"
}

test "whole cycles flash, however many were asked for" {
  expect strip(10, 200, 18) == "###...###...###..."
  expect strip(10, 200, 19) == "###...###...###...."
}

test "flashes are counted exactly for a day, at any rates" {
  refresh: Rate = each(0.001, 59.94, 10_000)
  expect flashes_in(frames.ticks_in(86_400_000, refresh), 10_000, refresh) == 864_000_000
  expect flashes_in(frames.ticks_in(86_400_000, refresh), 0.001, refresh) == 87
}
