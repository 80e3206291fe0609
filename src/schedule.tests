import ./judge { Fault }
import ./samples { schedule_of }

fn spans(steps: Str, refresh: Rate = 60) -> List<(Int, Int)> {
  schedule_of(steps, refresh).runs.map(run => (Int(run.span.first), Int(run.span.end)))
}

fn faults(steps: Str) -> List<Fault> {
  _ = schedule_of(steps) catch NotHonored(refusal) { return refusal.misses.map(miss => miss.fault) }
  []
}

test "events together begin on one frame, even when that is a tie" {
  steps = `duration tolerance 20ms pause 25ms together { show a for 30ms show b for 100ms }`
  expect spans(steps) == [(0, 2), (2, 3), (2, 8)]
}

test "ten thousand repeats end where they should" {
  // Rounding each 110 ms to 7 frames would end at frame 70,000, over a minute late.
  expect spans("repeat 10000 \{ show a for 110ms within 10ms }").last() == (65_993, 66_000)
}

test "each repeat is judged by its own frames" {
  // These get 7, 6, 7, 6 and 7 frames, which are 6.667 ms long and 10 ms short.
  expect faults("repeat 5 \{ show a for 110ms within 7ms }") == [:duration(6), :duration(6)]
}

test "every miss is reported, of pauses too" {
  expect faults("show a for 40ms flicker 25Hz pause 40ms show b for 100ms pause 10ms")
    == [:duration(2), :rate(2), :duration(3), :no_frames]
}

test "no tolerance lets an event vanish, or a flicker stay on" {
  expect faults("show a for 5ms within 1000%") == [:no_frames]
  expect faults("show a for 50ms flicker 10Hz within 1000%") == [:never_off(6)]
  expect faults("show a for 66.667ms flicker 10Hz") == []
}

test "a drift has to be on for two frames, whatever its tolerance" {
  expect faults("show a for 16.667ms within 1000% drift to 1,0") == [:never_moves]
  expect faults("show a for 33.333ms drift to 1,0 flicker 30Hz") == [:never_moves]
  expect faults("show a for 50ms drift to 1,0 flicker 30Hz") == []
  expect faults("show a for 50ms drift to 1,0 flicker 20Hz") == []
  expect faults("show a at 1,0 for 16.667ms drift to 1,0") == []
  expect faults("show a for 5ms drift to 1,0") == [:no_frames]
}

test "a frame and a half is two frames and one by turns" {
  expect spans("repeat 2 \{ show a for 25ms within 10ms }") == [(0, 2), (2, 3)]
}

test "a whole number of frames is exact wherever it begins" (delay: u8) {
  last = spans("pause {100 + Int(delay)}ms within 20ms show a for 50ms within 0ms")[1]
  expect last.1 - last.0 == 3
}

test "steady rounding gives every flash its six frames at 59.94 Hz" {
  trials = "repeat 1000 \{ show a for 100ms pause 500ms }"
  expect schedule_of(trials, 59.94) fails NotHonored { .. }
  steady = spans("rounding steady {trials}", 59.94)
  expect steady.chunks(2).all(trial => trial[0].1 - trial[0].0 == 6)
  expect steady[1998].0 == 35_928  // That's 599.4 s, at 59.94 Hz.
}

test "steady rounding refuses a pause that misses its tolerance" {
  expect faults("rounding steady repeat 2 \{ show a for 25ms within 10ms pause 100ms }") == []
  expect faults("rounding steady repeat 3 \{ show a for 25ms within 10ms pause 100ms }")
    == [:duration(5)]
}

test "steady rounding doesn't let shapes overlap across a gap of under two frames" {
  steps = "rounding steady duration tolerance 20ms pause 125ms "
    + "together \{ show a for 25ms sequence \{ pause 26ms show b for 50ms } }"
  expect spans(steps) == [(0, 8), (8, 10), (8, 10), (10, 13)]
}

test "a pause of under two frames begins a steady trial, and one of two frames doesn't" {
  start = "rounding steady duration tolerance 20ms pause 1010ms"
  expect spans("{start} pause 39.999ms show a for 30ms", 50)[1..] == [(51, 53), (53, 54)]
  expect spans("{start} pause 40ms show a for 30ms", 50)[1..] == [(51, 53), (53, 55)]
}

test "a pause that steady rounding squeezes out is refused" {
  steps = "rounding steady duration tolerance 20ms pause 125ms show a for 25ms "
    + "pause 100ms pause 1ms show b for 50ms"
  expect faults(steps) == [:no_frames]
}

test "a hold is never a miss, even when it gets no frames" {
  expect faults(`hold a { show b for 25ms within 10ms }`) == []
  expect faults(`hold a { show b for 25ms }`) == [:duration(2)]
  expect faults(`hold a { hold b { pause 1ms } }`) == [:no_frames]
  expect faults(
    "rounding steady duration tolerance 20ms pause 125ms show a for 25ms "
      + `pause 100ms hold a { pause 1ms } show b for 50ms`
  ) == [:no_frames]
}

test "steady rounding finds the same trials under a hold" {
  trials = "repeat 1000 \{ show a for 100ms pause 500ms }"
  expect spans("rounding steady hold b \{ {trials} }", 59.94)
    == spans("rounding steady {trials}", 59.94) + [(0, 35_964)]
}

test "a hold or a pause that ends just before a steady trial doesn't pass its first frame" {
  start = "rounding steady duration tolerance 20ms pause 125ms show a for 25ms "
  beside = `together { hold c { pause 100ms } sequence { pause 101ms show b for 50ms } }`
  expect spans(start + beside)[2..] == [(10, 15), (10, 15), (10, 15), (15, 18)]

  // The hold ends where its block does, so it's gone when the next step begins.
  before = `hold c { together { pause 100ms pause 101ms } } show b for 50ms`
  expect spans(start + before)[2..] == [(10, 15), (10, 15), (10, 15), (15, 18)]
}

test "a step in frames gets that many on any screen, wherever it begins" (delay: u16, count: u8) {
  refresh: Rate = each(0.001, 59.94, 60, 75, 144, 10_000)
  frame_count = 1 + count % 80
  start = "pause 1 frame together \{ pause 1 frame pause {1_000_000 + Int(delay)}ms within 100% }"
  last = spans("{start} show a for {frame_count} frames", refresh)[3]
  expect last.1 - last.0 == frame_count
}

test "frames add up exactly" {
  // At 16.667 ms each, they would end two frames late.
  expect spans("repeat 100000 \{ show a for 1 frame }").last() == (99_999, 100_000)

  // Three frames are 50 ms, so the last show ends on a tie.
  expect spans("repeat 3 \{ pause 1 frame } show a for 25ms within 10ms").last() == (3, 5)
}

test "a pause in milliseconds parts steady trials, and a pause in frames doesn't" {
  flash = "show a for 20ms within 20ms"
  expect spans("rounding steady {flash} pause 33.334ms {flash} pause 33.334ms {flash}")
    == [(0, 1), (1, 3), (3, 4), (4, 6), (6, 7)]
  expect spans("rounding steady {flash} pause 2 frames {flash} pause 2 frames {flash}")
    == [(0, 1), (1, 3), (3, 4), (4, 6), (6, 8)]
  expect spans("rounding steady {flash} pause 1 frame {flash} pause 1 frame {flash}")
    == [(0, 1), (1, 2), (2, 3), (3, 4), (4, 6)]
}

test "a pause in frames never takes up the difference between steady trials" {
  start = "rounding steady duration tolerance 1000%"
  expect spans("{start} pause 125ms show a for 25ms pause 3 frames show b for 50ms")
    == [(0, 8), (8, 10), (10, 13), (13, 16)]
  expect spans("{start} pause 122ms show a for 22ms pause 3 frames show b for 50ms")
    == [(0, 7), (7, 8), (8, 11), (11, 14)]
  expect spans("{start} pause 125ms show a for 25ms pause 50ms pause 1 frame show b for 50ms")
    == [(0, 8), (8, 10), (10, 12), (12, 13), (13, 16)]
  expect faults("{start} pause 125ms show a for 1 frame pause 3 frames show b for 50ms") == []
}

test "a drift or a flicker in frames is judged as any other" {
  expect faults("show a for 1 frame drift to 1,0") == [:never_moves]
  expect faults("show a for 2 frames drift to 1,0") == []
  expect faults("show a for 3 frames flicker 10Hz") == [:never_off(6)]
  expect faults("show a for 4 frames flicker 25Hz") == [:rate(2)]
}
