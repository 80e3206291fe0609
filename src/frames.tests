test "a time goes to the nearest frame, and a tie to the later one" {
  expect frame_at(0) == 0
  expect frame_at(ticks_in(8.333, 60)) == 0
  expect frame_at(ticks_in(8.334, 60)) == 1
  expect frame_at(ticks_in(25, 60)) == 2
  expect frame_at(ticks_in(86_400_000, 10_000)) == 864_000_000
}

test "an hour at 59.94 Hz is 216 frames short of one at 60 Hz" {
  expect frame_at(ticks_in(3_600_000, 59.94)) == 215_784
}

test "frames are reported to the microsecond" {
  expect brief(duration_of(1, 60)) == "16.667"
  expect brief(duration_of(6, 60)) == "100"
  expect brief(duration_of(0, 60)) == "0"
}
