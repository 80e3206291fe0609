import ./samples { schedule_of }

fn spans(steps: Str, refresh: Rate = 60) -> List<(Int, Int)> {
  schedule_of(steps, refresh).runs.map(run => (Int(run.span.first), Int(run.span.end)))
}

fn faults(steps: Str) -> List<Fault> {
  _ = schedule_of(steps) catch NotHonored(refusal) { return refusal.misses.map(miss => miss.fault) }
  []
}

test "events together begin on one frame, even when that is a tie" {
  steps = `duration tolerance 20ms pause 25ms together { show a for 30ms show b for 100ms }`
  expect spans(steps) == [(0, 2), (2, 3), (2, 8)]
}

test "ten thousand repeats end where they should" {
  // Rounding each 110 ms to 7 frames would end at frame 70,000, over a minute late.
  expect spans("repeat 10000 \{ show a for 110ms within 10ms }").last() == (65_993, 66_000)
}

test "each repeat is judged by its own frames" {
  // These get 7, 6, 7, 6 and 7 frames, which are 6.667 ms long and 10 ms short.
  expect faults("repeat 5 \{ show a for 110ms within 7ms }") == [:duration(6), :duration(6)]
}

test "every miss is reported, of pauses too" {
  expect faults("show a for 40ms flicker 25Hz pause 40ms show b for 100ms pause 10ms")
    == [:duration(2), :rate(2), :duration(3), :no_frames]
}

test "no tolerance lets an event vanish, or a flicker stay on" {
  expect faults("show a for 5ms within 1000%") == [:no_frames]
  expect faults("show a for 50ms flicker 10Hz within 1000%") == [:never_off(6)]
  expect faults("show a for 66.667ms flicker 10Hz") == []
}
