// Compares the whole compiler, from a test's text to its JSON, with a slow model that works one
// frame at a time. The model calls nothing of the compiler's. Its times are whole milliseconds, and
// its rates are whole hertz.
import json
import random { Rng }
import ./compiler
import ./export { Document, Figure, json_of }
import ./frames { Hz }
import ./parser
import ./playlist { Screen }
import ./schedule
import ./timing { Row }

// `width` is 0 for a pause, and `hz` is 0 for a steady shape.
type Act { width: Int, ms: Int, slack_ms: Int, x: Int, to_x: Int, hz: Int, slack_percent: Int }
type Node = act(Act) | sequence(List<Node>) | together(List<Node>) | repeat(Int, Node)
type Timed { act: Act, start_ms: Int, first: Int = 0, end: Int = 0, period: Int = 0 }
pub type Outcome = played | mistimed | not_loadable

const picture_bytes = 400

fn random_node(edit rng: Rng, depth: Int) -> Node {
  match if depth == 0 { 0 } else { rng.below(5) } {
    0 | 1 => :act(random_act(edit rng))
    2 => :sequence(List.filled_by(2 + rng.below(2), _ => random_node(edit rng, depth - 1)))
    3 => :together(List.filled_by(2 + rng.below(2), _ => random_node(edit rng, depth - 1)))
    else => :repeat(1 + rng.below(3), random_node(edit rng, depth - 1))
  }
}

fn random_act(edit rng: Rng) -> Act {
  width = rng.below(4)
  x = rng.below(2)
  Act {
    width,
    ms: 5 + rng.below(200),
    slack_ms: 4 + rng.below(40),
    x,
    to_x: if rng.below(4) == 0 { rng.below(9) - 4 } else { x },
    hz: if width > 0 and rng.below(4) == 0 { 5 + rng.below(35) } else { 0 },
    slack_percent: rng.below(50),
  }
}

fn source_of(node: Node) -> Text {
  match node {
    :act(act) => {
      lasting = "{act.ms}ms within {act.slack_ms}ms"
      if act.width == 0 { return "pause {lasting}" }
      flicker = if act.hz > 0 { "flicker {act.hz}Hz within {act.slack_percent}%" } else { "" }
      "show s{act.width} for {lasting} at {act.x},{-act.x} drift to {act.to_x},{-act.to_x} {flicker}"
    }
    :sequence(parts) => "sequence \{\n{parts.map(source_of).join("\n")}\n}"
    :together(parts) => "together \{\n{parts.map(source_of).join("\n")}\n}"
    :repeat(count, body) => "repeat {count} \{\n{source_of(body)}\n}"
  }
}

// Returns when the node ends.
fn unroll(node: Node, start_ms: Int, edit all: List<Timed>) -> Int {
  var end_ms = start_ms
  match node {
    :act(act) => {
      end_ms += act.ms
      all.push(Timed { act, start_ms })
    }
    :sequence(parts) => for part in parts { end_ms = unroll(part, end_ms, edit all) }
    :together(parts) => for part in parts { end_ms = max(end_ms, unroll(part, start_ms, edit all)) }
    :repeat(count, body) => for _ in 0..count { end_ms = unroll(body, end_ms, edit all) }
  }

  end_ms
}

// A trial begins with a show that comes at least two frames after the end of every earlier one.
fn frame_of(ms: Int, shows: [Timed], refresh: Int) -> Int {
  trials = shows.filter(
    show => show.start_ms <= ms and shows.all(other => {
      other.start_ms >= show.start_ms
        or (show.start_ms - other.start_ms - other.act.ms) * refresh >= 2000
    })
  )
  anchor = trials.map(show => show.start_ms).max() else 0
  nearest(anchor * refresh, 1000) + nearest((ms - anchor) * refresh, 1000)
}

fn assign_frames(edit all: List<Timed>, is_steady: Bool, refresh: Int) {
  shows = all.filter(timed => is_steady and timed.act.width > 0)
  for edit timed in all {
    timed.first = frame_of(timed.start_ms, shows, refresh)
    timed.end = frame_of(timed.start_ms + timed.act.ms, shows, refresh)
    timed.period = best_period(timed.act.hz, refresh)
  }
}

// Whatever the rounding, shapes that were written one after the other are never seen together.
fn expect_order_kept(rows: [Row]) {
  shows = rows.filter(row => row.shape is not none)
  for a in shows {
    for b in shows {
      if a.start_ms.requested + a.duration_ms.requested <= b.start_ms.requested {
        expect a.first_frame + a.frames <= b.first_frame
      }
    }
  }
}

fn nearest(numerator: Int, denominator: Int) -> Int {
  numerator.mul_div(1, denominator, :half_up) else panic("the numbers are small")
}

fn best_period(hz: Int, refresh: Int) -> Int {
  if hz == 0 { return 0 }
  var best = 2
  for period in 3..=refresh {
    if (refresh - hz * period).abs() * best < (refresh - hz * best).abs() * period { best = period }
  }

  best
}

fn Timed.is_off(self, frame: Int) -> Bool {
  @period > 0 and 2 * ((frame - @first) % @period) >= @period
}

fn Timed.miss_count(self, refresh: Int) -> Int {
  size = @end - @first
  is_mistimed = size <= 0 or (size * 1000 - @act.ms * refresh).abs() > @act.slack_ms * refresh
  cycles = @act.hz * @period
  is_misflickered = @act.hz > 0
    and (100 * (refresh - cycles).abs() > @act.slack_percent * cycles
      or not List.filled_by(max(size, 0), age => @is_off(@first + age)).has(true))
  [is_mistimed, is_misflickered].count(is_miss => is_miss)
}

// Returns the figures in a frame, or none in a pause.
fn expected_in(frame: Int, all: [Timed]) -> List<Figure>? {
  in_play = all.filter(timed => timed.act.width > 0 and timed.first <= frame < timed.end)
  if in_play.is_empty() { return none }
  in_play.filter(timed => not timed.is_off(frame)).map(timed => {
    act = timed.act
    x = act.x + nearest((act.to_x - act.x) * (frame - timed.first), timed.end - timed.first)
    Figure { form: :cross, width: act.width, height: 9, color: "#0000ff", x, y: -x }
  })
}

// Plays the list as a player would, and returns what is in each frame.
fn play(document: Document, refresh: Int, memory_bytes: Int, load_ms: Int) -> List<List<Figure>?> {
  var seen = List<List<Figure>?>(), slots = Map<Size?, Size?>()
  var pause_frames = 0, loads = 0
  for step in document.playback {
    if step.verb is :load {
      loads += 1
      slots[step.slot] = step.picture
      expect slots.size * picture_bytes <= memory_bytes
      expect seen.is_empty() or loads * load_ms * refresh <= pause_frames * 1000
      continue
    }

    expect step.first_frame == seen.size
    count = step.frames else panic("only a load has no frames")
    var figures: List<Figure>? = none
    if step.verb is :blank { figures = [] }
    if step.picture is some(picture) {
      expect slots.get(step.slot) == some(step.picture)
      figures = document.pictures[picture]
    }

    for _ in 0..count { seen.push(figures) }
    pause_frames = if step.verb is :pause { count } else { 0 }
    loads = 0
  }

  expect slots.size == document.slots
  seen
}

fn expect_timing(rows: [Row], all: [Timed], refresh: Int) {
  expect rows.size == all.size
  for at, timed in all.sorted_by(each_one => each_one.start_ms) {
    row = rows[at]
    expect row.first_frame == timed.first and row.frames == timed.end - timed.first
    expect row.start_ms.requested.units == timed.start_ms * 1000
    expect row.start_ms.actual.units == nearest(timed.first * 1_000_000, refresh)
    expect row.duration_ms.requested.units == timed.act.ms * 1000
    expect row.duration_ms.actual.units == nearest(row.frames * 1_000_000, refresh)
    expect (row.flicker is none) == (timed.period == 0)
    if row.flicker is some(flicker) {
      expect flicker.rate_hz.requested.units == timed.act.hz * 1000
      expect flicker.rate_hz.actual.units == nearest(refresh * 1000, timed.period)
    }
  }
}

pub fn compare(seed: Int) -> Outcome {
  var rng = random.new(u64(seed)), all = List<Timed>()
  node = Node.sequence(List.filled_by(1 + rng.below(4), _ => random_node(edit rng, 2)))
  refresh = [50, 60, 75, 144][rng.below(4)]
  memory_bytes = rng.below(12 * picture_bytes)
  load_ms = 1 + rng.below(120)
  rounding = ["nearest", "steady"][rng.below(2)]
  _ = unroll(node, 0, edit all)
  assign_frames(edit all, rounding == "steady", refresh)
  frame_count = all.map(timed => timed.end).max() else 0
  miss_count = all.sum(timed => timed.miss_count(refresh))

  shapes = [1, 2, 3].map(width => "shape s{width} cross {width}x9 blue\n").join("")
  screen = Screen { refresh: Hz(refresh), memory_bytes, load_time: frames.Ms(load_ms) }
  compiled = compiler.compile(
    parser.parse("canvas 20x5 rounding {rounding}\n{shapes}{source_of(node)}"),
    screen,
  ) catch failure {
    match failure {
      schedule.NotHonored(refusal) => {
        expect refusal.misses.size == miss_count
        return :mistimed
      }
      compiler.NotLoadable(_) => {
        expect miss_count == 0
        return :not_loadable
      }
      else => panic("the test is well formed and short")
    }
  }

  document = json.decode<Document>(json_of(compiled))
  expected = List.filled_by(frame_count, frame => expected_in(frame, all))
  expect miss_count == 0 and document.frames == frame_count
  expect play(document, refresh, memory_bytes, load_ms) == expected
  expect_timing(document.timing, all, refresh)
  expect_order_kept(document.timing)

  distinct = Set.of(expected.filter_map(figures => figures).filter(figures => figures.size > 0))
  expect document.pictures == distinct.keys()
  :played
}
