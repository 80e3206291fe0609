import ./pattern { Color, Extent, Hold, Place, Point, Shape }

fn pause(line: Int, length: Length) -> Step {
  place = Place { line, column: 1 }
  :act(Frozen.of(Action { place, kind: :pause(:time(length, :percent(5))) }))
}

fn pause_in_frames(count: Int) -> Step {
  :act(Frozen.of(Action { place: Place { line: 1, column: 1 }, kind: :pause(:frames(count)) }))
}

fn hold(line: Int, body: Step) -> Step {
  color = Color { red: 0, green: 0, blue: 0 }
  shape = Shape { form: :cross, extent: Extent { width: 1, height: 1 }, color }
  fix = Hold { name: "fix", shape, at: Point { x: 0, y: 0 } }
  :act(Frozen.of(Action { place: Place { line, column: 1 }, kind: :hold(fix, body) }))
}

fn ms(time: Time) -> Text { frames.brief(frames.ms_of(time, 60)) }

// Writes each event as line:start.
fn starts(steps: Step) -> Text {
  events_of(steps, 60).map(event => "{event.action.place.line}:{ms(event.start)}").join(" ")
}

test "each step of a sequence begins when the one before ends" {
  expect starts(:sequence([pause(1, 10), pause(2, 0.5), pause(3, 1)])) == "1:0 2:10 3:10.5"
}

test "steps together begin at once, and what follows waits for the longest" {
  group = Step.together([pause(2, 5), :sequence([pause(3, 4), pause(4, 4)]), pause(5, 1)])
  expect starts(:sequence([pause(1, 10), group, pause(6, 1)])) == "1:0 2:10 3:10 4:14 5:10 6:18"
}

test "repeats nest" {
  trial = Step.sequence([:repeat(2, pause(1, 3)), pause(2, 10)])
  expect starts(:repeat(2, trial)) == "1:0 1:3 2:6 1:16 1:19 2:22"
}

test "a test may last 24 hours and no longer" {
  refresh: Rate = each(0.001, 60, 10_000)
  hours = Step.repeat(24, pause(1, 3_600_000))
  expect events_of(hours, refresh).size == 24
  expect events_of(:sequence([hours, pause(2, 0.001)]), refresh) fails TooLong {}
  expect events_of(:repeat(Int.max_value(), pause(1, each(0.001, 1000))), refresh) fails TooLong {}
}

test "a test may have ten million events and no more" {
  half = Step.repeat(5000, :repeat(1000, pause(1, 0.001)))
  most = each(Step.sequence([half, half]), Step.together([half, half]), Step.repeat(2, half))
  expect count_of(most) == 10_000_000
  expect events_of(:together([most, pause(2, 1)]), 60) fails TooManyEvents {}
}

test "each run of a hold is one event, which lasts as long as its block" {
  steps = Step.repeat(2, hold(1, :sequence([pause(2, 3), hold(3, pause(4, 4))])))
  expect starts(steps) == "2:0 4:3 3:3 1:0 2:7 4:10 3:10 1:7"
  expect events_of(steps, 60).map(event => ms(event.end)).join(" ") == "3 7 7 7 10 14 14 14"

  most = Step.repeat(5_000_000, hold(1, pause(2, 0.001)))
  expect count_of(most) == 10_000_000
  expect events_of(hold(3, most), 60) fails TooManyEvents {}
  expect events_of(hold(1, :repeat(25, pause(2, 3_600_000))), 60) fails TooLong {}
}

test "frames count toward the 24 hours, as long as they last on the screen" {
  (refresh, in_a_day): (Rate, Int) =
    each((50, 4_320_000), (59.94, 5_178_816), (10_000, 864_000_000))
  expect events_of(pause_in_frames(in_a_day), refresh).size == 1
  expect events_of(pause_in_frames(each(in_a_day + 1, Int.max_value())), refresh) fails TooLong {}
  expect events_of(
    :sequence([pause_in_frames(in_a_day), pause(2, 0.001)]),
    refresh,
  ) fails TooLong {}
  expect events_of(:repeat(Int.max_value(), pause_in_frames(in_a_day)), refresh) fails TooLong {}
}
