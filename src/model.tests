// Compares the whole command, from a test's text to what it prints, with a slow model that works
// one frame at a time. The model calls nothing of the compiler's. A case's times are in
// microseconds, and its rates in millihertz, so a time multiplied by a rate is in billionths of a
// frame. The model's own times are in those.
import json
import server/scenarios { CommandResult, run_command, write_file }
import ./cases { Act, Asked, Case, Extras, Kind, Look, Node, Slack, short }
import ./export { Document, Figure }
import ./frames { Hz, Ms }
import ./model_text { Totals, counted }
import ./pattern { Form }
import ./timing { Compared, FlickerTiming, Row }

// A hold is listed before its steps, and `inner` counts them.
type Timed {
  act: Act,
  asked: Asked?,  // none for a hold
  start: Int,
  length: Int,
  inner: Int = 0,
  first: Int = 0,
  end: Int = 0,
  period: Int = 0,
  flashes_asked: Int = 0,
}

fn Timed.is_hold(self) -> Bool { @asked is none }

fn Timed.is_show(self) -> Bool { @act.look is not none and not @is_hold() }

// What's on the screen in one frame.
type Seen { is_pause: Bool, figures: List<Figure> }

pub type Outcome =
  | played
  | off_canvas
  | mistimed
  | mistimed_unless_steady
  | too_little_memory
  | too_little_time

const billion = 1_000_000_000

// Returns when the node ends.
fn unroll(node: Node, start: Int, refresh: Int, edit all: List<Timed>) -> Int {
  var end = start
  match node {
    :act(act, asked) => {
      length = match asked {
        :micros(micros, _) => micros * refresh
        :frames(count) => count * billion
      }

      end += length
      all.push(Timed { act, asked, start, length })
    }
    :sequence(parts) => for part in parts { end = unroll(part, end, refresh, edit all) }
    :together(parts) => for part in parts { end = max(end, unroll(part, start, refresh, edit all)) }
    :repeat(count, body) => for _ in 0..count { end = unroll(body, end, refresh, edit all) }
    :hold(act, body) => {
      var inner = List<Timed>()
      end = unroll(body, start, refresh, edit inner)
      all.push(Timed { act, asked: none, start, length: end - start, inner: inner.size })
      all.append(inner)
    }
  }

  end
}

// Whether a box is wholly beyond the left, right, top and bottom edges. It counts in half pixels.
fn edges_passed(look: Look, at: (Int, Int), case: Case) -> List<Bool> {
  (left, top) = (2 * at.0 - look.width, 2 * at.1 - look.height)
  (right, bottom) = (left + 2 * look.width, top + 2 * look.height)
  [right <= -case.width, left >= case.width, bottom <= -case.height, top >= case.height]
}

fn is_off_canvas(act: Act, case: Case) -> Bool {
  look = act.look else return false
  (at_start, at_goal) = (edges_passed(look, act.from, case), edges_passed(look, act.to, case))
  [0, 1, 2, 3].any(edge => at_start[edge] and at_goal[edge])
}

// A trial is made of shows, pauses in frames, and pauses of under two frames. It begins with one
// that comes at least two frames after the end of every earlier one.
fn trial_starts(all: [Timed]) -> List<Int> {
  steps = all.filter(timed => not timed.is_hold())
  parts = steps.filter(
    step => step.is_show() or step.asked is some(:frames(_)) or step.length < 2 * billion
  )
  parts.map(part => part.start).filter(start => {
    parts.all(other => other.start >= start or start - other.start - other.length >= 2 * billion)
  })
}

fn frame_of(time: Int, starts: [Int]) -> Int {
  anchor = starts.filter(start => start <= time).max() else 0
  var frame = nearest(anchor, billion) + nearest(time - anchor, billion)
  for start in starts {
    if time < start { frame = min(frame, nearest(start, billion)) }
  }

  frame
}

fn assign_frames(edit all: List<Timed>, is_steady: Bool, refresh: Int) {
  starts: List<Int> = if is_steady { trial_starts(all) } else { [] }
  for edit timed in all {
    timed.first = frame_of(timed.start, starts)
    timed.end = frame_of(timed.start + timed.length, starts)
    timed.period = best_period(timed.act.rate, refresh)
    timed.flashes_asked = (timed.length * timed.act.rate).ceil_div(billion * refresh)
  }
}

// Whatever the rounding, no start or end goes to a later frame than one that comes after it.
fn expect_order_kept(all: [Timed]) {
  moments =
    all.flat_map(timed => [(timed.start, timed.first), (timed.start + timed.length, timed.end)])
  expect moments.sorted().map(moment => moment.1).is_sorted()
}

// Whatever the rounding, a held shape is up for all the frames of each step in its block.
fn expect_shapes_held(all: [Timed], seen: [Seen], case: Case) {
  for at, hold in all {
    for step in all[at + 1..at + 1 + hold.inner] {
      for frame in step.first..step.end {
        expect hold.figure_in(hold.first, case) is some(figure) and seen[frame].figures.has(figure)
      }
    }
  }
}

// Whatever the rounding, a step in frames gets that many, even in a test that's refused.
fn expect_frames_kept(all: [Timed]) {
  for timed in all {
    if timed.asked is some(:frames(count)) { expect timed.end - timed.first == count }
  }
}

fn nearest(numerator: Int, denominator: Int) -> Int {
  numerator.mul_div(1, denominator, :half_up) else panic("the numbers are small")
}

fn best_period(rate: Int, refresh: Int) -> Int {
  if rate == 0 { return 0 }
  var best = 2
  for period in 3..=refresh / 1000 {
    if (refresh - rate * period).abs() * best < (refresh - rate * best).abs() * period {
      best = period
    }
  }

  best
}

fn Timed.is_off(self, frame: Int) -> Bool {
  if @period == 0 { return false }
  var cycle_start = @first, flashes_had = 0
  while cycle_start + @period <= frame {
    cycle_start += @period
    flashes_had += 1
  }

  is_cut_short = cycle_start + @period > @end
  frame - cycle_start >= @frames_on() or (is_cut_short and flashes_had >= @flashes_asked)
}

// Whether `actual / scale` is too far from what was asked for.
fn is_too_far(actual: Int, scale: Int, asked: Int, slack: Slack) -> Bool {
  error = (actual - asked * scale).abs()
  match slack {
    :amount(amount) => error > amount * scale
    :percent(share) => error * 100_000 > share * asked * scale
  }
}

fn Timed.duration_problem(self, refresh: Int) -> Text? {
  size = @end - @first
  asked = "{short(nearest(@length, refresh))} ms"
  if size <= 0 {
    return "{asked} gets no frames, as a frame lasts {short(nearest(billion, refresh))} ms"
  }

  (is_missed, slack) = match try @asked {
    :micros(micros, own) => (is_too_far(size * billion, refresh, micros, own), own)
    :frames(count) => (size != count, Slack.amount(0))
  }

  if not is_missed { return none }
  "{asked} would last {short(nearest(size * billion, refresh))} ms ({counted(size, "frame")}), "
    + "which isn't within {slack.text("ms")}"
}

fn Timed.flicker_problem(self, refresh: Int) -> Text? {
  if @act.rate == 0 { return none }
  asked = "flicker of {short(@act.rate)} Hz"
  if is_too_far(refresh, @period, @act.rate, @act.rate_slack) {
    return "{asked} would be {short(nearest(refresh, @period))} Hz ({@period} frames a cycle), "
      + "which isn't within {@act.rate_slack.text("Hz")}"
  }

  for frame in @first..@end {
    if @is_off(frame) { return none }
  }

  "it ends before its {asked} turns it off, which takes more than {counted(@frames_on(), "frame")}"
}

fn Timed.frames_on(self) -> Int { @period - @period / 2 }

fn Timed.drift_problem(self) -> Text? {
  var frames_on = 0
  for frame in @first..@end {
    if not @is_off(frame) { frames_on += 1 }
  }

  if @act.from == @act.to or frames_on != 1 { return none }
  "it's on for only one frame, so its drift never moves"
}

fn Timed.problems(self, refresh: Int) -> List<Text> {
  if @is_hold() { return [] }
  problems = [@duration_problem(refresh), @flicker_problem(refresh), @drift_problem()]
  problems.filter_map(problem => problem)
}

// Returns a line for each problem of each step, in the order that the steps are written.
fn expected_misses(all: [Timed], refresh: Int) -> Text {
  var lines = ""
  for act in Set.of(all.map(timed => timed.act)) {
    runs = all.filter(timed => timed.act == act)
    for problem in Set.of(runs.flat_map(run => run.problems(refresh))) {
      starts = runs.filter(run => run.problems(refresh).has(problem)).map(run => run.start).sorted()
      how_often = if starts.size == 1 { "at" } else { "{starts.size} times, first at" }
      lines.add("t.vt:{act.line}:{act.column}: {act.title()}: {problem} ")
      lines.add("({how_often} {short(nearest(starts[0], refresh))} ms)\n")
    }
  }

  lines
}

// Moves each hold to just after its steps.
fn back_to_front(all: [Timed]) -> List<Timed> {
  first = all.first() else return []
  back_to_front(all[1..1 + first.inner]) + [first] + back_to_front(all[1 + first.inner..])
}

fn expected_in(frame: Int, drawn: [Timed], case: Case) -> Seen {
  in_play = drawn.filter(timed => timed.act.look is not none and timed.first <= frame < timed.end)
  lit = in_play.filter(timed => not timed.is_off(frame))
  Seen {
    is_pause: not in_play.any(timed => timed.is_show()),
    figures: lit.filter_map(timed => timed.figure_in(frame, case)),
  }
}

// Returns none if it's off the canvas.
fn Timed.figure_in(self, frame: Int, case: Case) -> Figure? {
  look = @act.look else panic("a pause is never in play")
  (age, size) = (frame - @first, @end - @first)
  x = @act.from.0 + nearest((@act.to.0 - @act.from.0) * age, size)
  y = @act.from.1 + nearest((@act.to.1 - @act.from.1) * age, size)
  if edges_passed(look, (x, y), case).has(true) { return none }
  Figure {
    form: Form.from_name(look.form) else panic("the forms are spelled as in a test"),
    width: look.width,
    height: look.height,
    color: look.color,
    x,
    y,
  }
}

// The frames between two pauses, with the pictures of those too. `loads` is how many pictures the
// pause before it has time for.
type Stretch { first: Int, loads: Int, pictures: Set<List<Figure>> = Set() }

fn stretches_in(frames: [Seen], case: Case) -> List<Stretch> {
  var stretches: List<Stretch> = [Stretch { first: 0, loads: 0 }], paused = 0
  for frame, seen in frames {
    pictures = if seen.figures.is_empty() { Set<List<Figure>>() } else { Set.of([seen.figures]) }
    stretches[stretches.size - 1].pictures.add_all(pictures)
    paused = if seen.is_pause { paused + 1 } else { 0 }
    if seen.is_pause and frames.get(frame + 1) != seen {
      stretches.push(Stretch { first: frame + 1, loads: loads_within(paused, case), pictures })
      paused = 0
    }
  }

  stretches
}

// Whether any plan plays the stretches, if the last pause had time for `extra` more loads. It works
// backward, and keeps every set of pictures that could be left for earlier pauses to load.
fn can_play(stretches: [Stretch], capacity: Int, extra: Int = 0) -> Bool {
  pictures = Set.of(stretches.flat_map(stretch => stretch.pictures.keys())).keys()
  var choices: Set<List<Int>> = Set.of([List<Int>()])
  for at, stretch in reverse stretches {
    ids = stretch.pictures.map(picture => pictures.find(picture) else panic("they're all listed"))
    loaded = choices.map(later => Set.of(later + ids).keys().sorted())
    choices = Set.of(loaded.filter(choice => choice.size <= capacity))
    for _ in 0..min(capacity, stretch.loads + if at == stretches.size - 1 { extra } else { 0 }) {
      choices = Set.of(choices.keys().flat_map(with_one_loaded))
    }
  }

  // Whatever is left is loaded before the test.
  not choices.is_empty()
}

fn with_one_loaded(choice: List<Int>) -> List<List<Int>> {
  if choice.is_empty() { return [choice] }
  choice.map(loaded => choice.filter(other => other != loaded))
}

fn Stretch.message(self, all: [Timed], text: Str) -> Text {
  opener = all.first_where(timed => timed.is_show() and timed.first == @first)
    else all.first_where(timed => timed.is_hold() and timed.first == @first)
    else all.first_where(timed => timed.is_hold() and timed.end == @first)
    else panic("something happens where a stretch begins")
  "t.vt:{opener.act.line}:{opener.act.column}: {text}\n"
}

fn memory_shortage(stretches: [Stretch], all: [Timed], case: Case) -> Text? {
  most = try stretches.map(stretch => stretch.pictures.size).max()
  bytes = most * case.picture_bytes()
  if bytes <= case.memory_bytes { return none }
  largest = try stretches.first_where(stretch => stretch.pictures.size == most)
  largest.message(
    all,
    "too little memory: from here (frame {largest.first}) to the next pause, the test shows "
      + "{counted(most, "picture")} in {bytes.with_commas()} bytes, "
      + "and the screen has {case.memory_bytes.with_commas()}",
  )
}

// Names the first stretch that no plan is ready for, and the fewest pictures that any plan lacks.
fn time_shortage(stretches: [Stretch], all: [Timed], case: Case) -> Text? {
  capacity = case.memory_bytes / case.picture_bytes()
  for at, stretch in stretches {
    var lacking = 0
    while not can_play(stretches[..at + 1], capacity, lacking) { lacking += 1 }
    if lacking == 0 { continue }
    return stretch.message(
      all,
      "too little time to load: the pauses before here (frame {stretch.first}) leave "
        + "{counted(lacking, "picture")} unloaded, so they have to be longer, or the memory larger",
    )
  }

  none
}

fn loads_within(frames: Int, case: Case) -> Int {
  time = case.load_time else return frames
  frames * billion / (time * case.refresh)
}

// Plays the list as a player would, and returns what is in each frame.
fn play(document: Document, case: Case) -> List<Seen> {
  var seen = List<Seen>(), slots = Map<Size?, Size?>()
  var pause_frames = 0, loads = 0, slot_on_screen: Size? = none

  // The slots whose pictures have yet to be shown. A load that's never used only wastes time.
  var unshown = Set<Size?>()
  for step in document.playback {
    if step.verb is :load {
      loads += 1
      slots[step.slot] = step.picture
      expect unshown.add(step.slot) and step.slot != slot_on_screen
      expect step.slot is some(slot) and slot < document.slots
      expect seen.is_empty() or loads <= loads_within(pause_frames, case)
      continue
    }

    expect step.first_frame == seen.size
    count = step.frames else panic("only a load has no frames")
    is_pause = step.verb is :pause
    expect count > 0 and (is_pause or (step.verb is :show) == (step.picture is not none))
    var figures = List<Figure>()
    if step.picture is some(picture) {
      expect slots.get(step.slot) == some(step.picture)
      figures = document.pictures[picture]
      _ = unshown.swap_remove(step.slot)
    }

    expect seen.last() != Seen { is_pause, figures }
    for _ in 0..count { seen.push(Seen { is_pause, figures }) }
    pause_frames = if is_pause { count } else { 0 }
    slot_on_screen = step.slot
    loads = 0
  }

  expect unshown.is_empty()
  expect slots.size == document.slots and slots.size * case.picture_bytes() <= case.memory_bytes
  seen
}

fn Timed.row(self, refresh: Int) -> Row {
  var flicker: FlickerTiming? = none
  if @period > 0 {
    flicker = FlickerTiming {
      rate_hz: Compared<Hz> {
        requested: Hz.units(@act.rate),
        actual: Hz.units(nearest(refresh, @period)),
      },
      frames_on: @frames_on(),
      frames_off: @period - @frames_on(),
    }
  }

  Row {
    line: @act.line,
    shape: @act.look?.name,
    held: if @is_hold() { true } else { none },
    first_frame: @first,
    frames: @end - @first,
    start_ms: compared(@start, @first, refresh),
    duration_ms: compared(@length, @end - @first, refresh),
    flicker,
  }
}

fn compared(time: Int, frame_count: Int, refresh: Int) -> Compared<Ms> {
  Compared<Ms> {
    requested: Ms.units(nearest(time, refresh)),
    actual: Ms.units(nearest(frame_count * billion, refresh)),
  }
}

// Call this inside a scenario.
pub fn compare(kind: Kind, extras: Extras, seed: Int) -> Outcome {
  case = cases.draw(kind, extras, seed)
  refresh = case.refresh
  var all = List<Timed>()
  end = unroll(case.steps, 0, refresh, edit all)
  assign_frames(edit all, case.is_steady, refresh)
  frame_count = all.map(timed => timed.end).max() else 0
  write_file("t.vt", case.source)
  answer = run_command("t.vt {case.options()} --json")
  if all.first_where(timed => is_off_canvas(timed.act, case)) is some(off) {
    verb = if off.is_hold() { "hold" } else { "show" }
    text = "this {verb} is wholly off the canvas, which is {case.width}x{case.height}"
    stderr = "t.vt:{off.act.line}:{off.act.column}: {text}\n"
    expect answer == CommandResult { exit_code: 2, stderr }
    return :off_canvas
  }

  expect_frames_kept(all)
  expect_order_kept(all)
  misses = expected_misses(all, refresh)
  if not misses.is_empty() {
    assign_frames(edit all, is_steady: true, refresh: refresh)
    is_steady_good = expected_misses(all, refresh).is_empty()
    hint = if is_steady_good {
      "t.vt: with \"rounding steady\", no timing would miss\n"
    } else {
      ""
    }

    expect answer == CommandResult { exit_code: 1, stderr: misses + hint }
    return if is_steady_good { :mistimed_unless_steady } else { :mistimed }
  }

  drawn = back_to_front(all)
  expected = List.filled_by(frame_count, frame => expected_in(frame, drawn, case))
  stretches = stretches_in(expected, case)
  if memory_shortage(stretches, all, case) is some(message) {
    expect answer == CommandResult { exit_code: 1, stderr: message }
    return :too_little_memory
  }

  if time_shortage(stretches, all, case) is some(message) {
    expect answer == CommandResult { exit_code: 1, stderr: message }
    return :too_little_time
  }

  expect answer.exit_code == 0 and answer.stderr == ""
  document = json.decode<Document>(answer.stdout)
  expect play(document, case) == expected
  expect_shapes_held(all, expected, case)

  // Many plans would do, so the slots and the playback are judged by playing them.
  distinct = Set.of(expected.map(seen => seen.figures).filter(figures => figures.size > 0))
  expect document == Document {
    refresh_hz: Hz.units(refresh),
    width: case.width,
    height: case.height,
    background: case.background,
    frames: frame_count,
    picture_bytes: case.picture_bytes(),
    slots: document.slots,
    timing: all.sorted_by(timed => timed.start).map(timed => timed.row(refresh)),
    pictures: distinct.keys(),
    playback: document.playback,
  }

  totals = Totals {
    frame: nearest(billion, refresh),
    requested: nearest(end, refresh),
    actual: nearest(frame_count * billion, refresh),
  }

  listed = run_command("t.vt {case.options()}")
  expect listed.exit_code == 0 and listed.stderr == ""
  expect model_text.squeezed(listed.stdout) == model_text.expected_lines(document, case, totals)
  :played
}
