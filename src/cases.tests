// Draws a random visual test and a screen for it, both as text and as plain numbers for the model.
// Times are in microseconds, and rates in millihertz.
import random { Rng }

// Both are in thousandths.
pub type Slack = amount(Int) | percent(Int)

// `width` is 0 for a pause, and `rate` is 0 for a steady shape.
pub data Act {
  line: Int,
  column: Int,
  width: Int,
  length: Int,
  slack: Slack,
  x: Int,
  to_x: Int,
  rate: Int,
  rate_slack: Slack,
}

pub type Node = act(Act) | sequence(List<Node>) | together(List<Node>) | repeat(Int, Node)

pub data Case {
  source: Text,
  steps: Node,
  is_steady: Bool,
  refresh: Int,
  memory_bytes: Int,
  load_time: Int?,
}

pub const picture_bytes = 400

// It writes the source as it draws the steps. The slacks are for steps that give none of their own.
type Author { rng: Rng, source: Text = "", slack: Slack, rate_slack: Slack }

pub fn draw(seed: Int) -> Case {
  var author = Author {
    rng: random.new(u64(seed)),
    slack: :percent(5000),
    rate_slack: :percent(5000),
  }

  is_steady = author.one_in(2)
  author.write("canvas 20x5 rounding {if is_steady { "steady" } else { "nearest" }}")
  if not author.one_in(8) {
    author.slack = author.slack_up_to(44)
    author.rate_slack = author.slack_up_to(10)
    author.write("duration tolerance {author.slack.text("ms")}")
    author.write("flicker tolerance {author.rate_slack.text("Hz")}")
  }

  for width in 1..=3 { author.write("shape s{width} cross {width}x9 blue") }
  count = author.rng.between(1, 4)
  steps = Node.sequence(List.filled_by(count, _ => author.step(2)))
  usual = [50_000, 59_940, 60_000, 75_000, 119_880, 144_000][author.rng.below(6)]
  refresh = if author.one_in(4) { author.number(24, 240) } else { usual }
  memory_bytes = author.rng.below(12 * picture_bytes)
  load_time: Int? = if author.one_in(4) { none } else { author.number(1, 120) }
  Case { source: author.source, steps, is_steady, refresh, memory_bytes, load_time }
}

// Writes 7500 as 7.500.
pub fn padded(thousandths: Int) -> Text {
  "{thousandths / 1000}.{(thousandths % 1000).zero_pad(3)}"
}

// Writes 7500 as 7.5.
pub fn short(thousandths: Int) -> Text { padded(thousandths).without_trailing_zeros() }

pub fn Slack.text(self, unit: Str) -> Text {
  match self {
    :amount(amount) => "{short(amount)} {unit}"
    :percent(share) => "{short(share)}%"
  }
}

pub fn Case.options(self) -> Text {
  load_time = if @load_time is some(time) { " --load-time {short(time)}" } else { "" }
  "--refresh {short(@refresh)} --memory {@memory_bytes}{load_time}"
}

pub fn Act.title(self) -> Text {
  if @width == 0 { "pause" } else { "show s{@width}" }
}

// Steps often share a line.
fn Author.write(edit self, text: Str) {
  @source.add(text + if @one_in(3) { "\n" } else { " " })
}

fn Author.one_in(edit self, count: Int) -> Bool { @rng.below(count) == 0 }

// Returns thousandths. They often make a whole number or a half, as only those are likely to tie.
fn Author.number(edit self, low: Int, high: Int) -> Int {
  unit = [1000, 1000, 500, 1][@rng.below(4)]
  @rng.between(low * 1000 / unit, high * 1000 / unit) * unit
}

fn Author.slack_up_to(edit self, most: Int) -> Slack {
  if @one_in(2) { :percent(@number(0, 60)) } else { :amount(@number(0, most)) }
}

fn Author.step(edit self, depth: Int) -> Node {
  match if depth == 0 { 0 } else { @rng.below(5) } {
    0 | 1 => :act(@act())
    2 => :sequence(@block("sequence", @rng.between(2, 3), depth))
    3 => :together(@block("together", @rng.between(2, 3), depth))
    else => {
      count = @rng.between(1, 3)
      :repeat(count, :sequence(@block("repeat {count}", 1, depth)))
    }
  }
}

fn Author.block(edit self, heading: Str, count: Int, depth: Int) -> List<Node> {
  @write("{heading} \{")
  parts = List.filled_by(count, _ => @step(depth - 1))
  @write("}")
  parts
}

fn Author.act(edit self) -> Act {
  line = @source.count("\n") + 1
  column = @source.size - (@source.find_last('\n') else -1)
  width = @rng.below(4)
  length = @number(5, 204)
  @write(if width == 0 { "pause {short(length)}ms" } else { "show s{width} for {short(length)}ms" })
  slack = @own_slack(44, "ms") else @slack
  var act = Act {
    line,
    column,
    width,
    length,
    slack,
    x: 0,
    to_x: 0,
    rate: 0,
    rate_slack: @rate_slack,
  }

  if width == 0 { return act }
  act.x = @rng.below(2)
  act.to_x = if @one_in(4) { @rng.between(-4, 4) } else { act.x }
  @write("at {act.x},{-act.x} drift to {act.to_x},{-act.to_x}")
  if @one_in(4) {
    act.rate = @number(5, 39)
    @write("flicker {short(act.rate)}Hz")
    act.rate_slack = @own_slack(10, "Hz") else @rate_slack
  }

  act
}

fn Author.own_slack(edit self, most: Int, unit: Str) -> Slack? {
  if @one_in(2) { return none }
  slack = @slack_up_to(most)
  @write("within {slack.text(unit)}")
  slack
}
