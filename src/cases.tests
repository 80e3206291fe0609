// Draws a random visual test and a screen for it, both as text and as plain numbers for the model.
// Times are in microseconds, and rates in millihertz.
import random { Rng }

// Both are in thousandths.
pub type Slack = amount(Int) | percent(Int)

pub data Look { name: Text, form: Text, width: Int, height: Int, color: Text }

// The duration that a show or a pause is written with.
pub type Asked = micros(Int, Slack) | frames(Int)

// `look` is none for a pause, and `rate` is 0 unless the shape flickers.
pub data Act {
  line: Int,
  column: Int,
  look: Look?,
  from: (Int, Int) = (0, 0),
  to: (Int, Int) = (0, 0),
  rate: Int = 0,
  rate_slack: Slack,
}

pub type Node =
  | act(Act, Asked)
  | sequence(List<Node>)
  | together(List<Node>)
  | repeat(Int, Node)
  | hold(Act, Node)

pub data Case {
  source: Text,
  width: Int,
  height: Int,
  background: Text,
  steps: Node,
  is_steady: Bool,
  refresh: Int,
  memory_bytes: Int,
  load_time: Int?,
}

// It writes the source as it draws the steps. The slacks are for steps that give none of their own.
type Author {
  kind: Kind,
  extras: Extras,
  rng: Rng,
  source: Text = "",
  line: Int = 1,
  line_start: Size = 0,
  looks: List<Look> = [],
  slack: Slack,
  rate_slack: Slack,
}

// One show in `drift_odds` drifts.
pub table Kind | drift_odds: Int {
  anything     | 4
  // Loose timing, little memory and many pauses, so that it's loading that decides.
  trials       | 16
  // Loose timing and a tiny canvas, with shapes on it, across its edges and beyond them.
  edges        | 2
}

// Whether a case may have holds, and durations in frames.
pub table Extras | has_holds: Bool | has_frames: Bool {
  neither        | false           | false
  holds          | true            | false
  frames         | false           | true
  both           | true            | true
}

pub fn draw(kind: Kind, extras: Extras, seed: Int) -> Case {
  var author = Author {
    kind,
    extras,
    rng: random.new(u64(seed)),
    slack: :percent(5000),
    rate_slack: :percent(5000),
  }

  is_steady = author.one_in(2)
  if is_steady { author.write("rounding steady") }
  if not is_steady and author.one_in(2) { author.write("rounding nearest") }
  widest = if kind is :edges { 16 } else { 2000 }
  (width, height) = (author.rng.between(1, widest), author.rng.between(1, widest))
  author.write("canvas {width}x{height}")
  background: Text = if author.one_in(4) { "#000000" } else { author.color() }
  if background != "#000000" { author.write("background {background}") }
  if not author.one_in(8) {
    author.slack = author.slack_up_to(44)
    author.rate_slack = author.slack_up_to(10)
    author.write("duration tolerance {author.slack.text("ms")}")
    author.write("flicker tolerance {author.rate_slack.text("Hz")}")
  }

  for name in ["a", "b", "c"] { author.add_shape(name) }
  steps = Node.sequence(match kind {
    :anything => List.filled_by(author.rng.between(1, 4), _ => author.step(2))
    :trials => List.filled_by(author.rng.between(3, 8), _ => author.trial())
    :edges => List.filled_by(author.rng.between(1, 3), _ => author.step(1))
  })

  usual = [50_000, 59_940, 60_000, 75_000, 119_880, 144_000][author.rng.below(6)]
  refresh = if author.one_in(4) { author.number(24, 240) } else { usual }
  slots = if kind is :trials { author.rng.between(2, 6) } else { author.rng.below(12) }
  picture_bytes = 4 * width * height
  memory_bytes = slots * picture_bytes + author.rng.below(2) * (picture_bytes - 1)
  load_time: Int? = if author.one_in(4) { none } else { author.number(1, 120) }
  Case {
    source: author.source,
    width,
    height,
    background,
    steps,
    is_steady,
    refresh,
    memory_bytes,
    load_time,
  }
}

// Writes 7500 as 7.500.
pub fn padded(thousandths: Int) -> Text {
  "{thousandths / 1000}.{(thousandths % 1000).zero_pad(3)}"
}

// Writes 7500 as 7.5.
pub fn short(thousandths: Int) -> Text { padded(thousandths).without_trailing_zeros() }

pub fn Slack.text(self, unit: Str) -> Text {
  match self {
    :amount(amount) => "{short(amount)} {unit}"
    :percent(share) => "{short(share)}%"
  }
}

pub fn Case.picture_bytes(self) -> Int { 4 * @width * @height }

pub fn Case.options(self) -> Text {
  load_time = if @load_time is some(time) { " --load-time {short(time)}" } else { "" }
  "--refresh {short(@refresh)} --memory {@memory_bytes}{load_time}"
}

pub fn Act.title(self) -> Text {
  if @look is some(look) { "show {look.name}" } else { "pause" }
}

// Steps often share a line. How the words are laid out never changes what they mean.
fn Author.write(edit self, text: Str) {
  @source.add(text + [" ", " ", "\t", "  "][@rng.below(4)])
  while @one_in(3) { @end_line() }
}

const comments: List<Text> = ["", "", "//", "// pause 1ms } ", "// दृष्टि // show a"]
const line_ends: List<Text> = ["\n", "\r\n", "\r", "\u{2028}", "\u{2029}"]

fn Author.end_line(edit self) {
  // The space keeps one line's CR apart from the next one's LF.
  if @source.ends_with("\r") { @source.add(" ") }
  @source.add(comments[@rng.below(comments.size)] + line_ends[@rng.below(line_ends.size)])
  @line += 1
  @line_start = @source.size
}

fn Author.one_in(edit self, count: Int) -> Bool { @rng.below(count) == 0 }

// Returns thousandths. They often make a whole number or a half, as only those are likely to tie.
fn Author.number(edit self, low: Int, high: Int) -> Int {
  unit = [1000, 1000, 500, 1][@rng.below(4)]
  @rng.between(low * 1000 / unit, high * 1000 / unit) * unit
}

fn Author.slack_up_to(edit self, most: Int) -> Slack {
  if @one_in(2) { :percent(@number(0, 60)) } else { :amount(@number(0, most)) }
}

fn Author.color(edit self) -> Text { "#{@rng.below(1 << 24).hex(6)}" }

// A shape sometimes looks just like the one before, under another name.
fn Author.add_shape(edit self, name: Str) {
  form = ["circle", "cross", "rectangle", "triangle"][@rng.below(4)]
  var look = Look {
    name,
    form,
    width: @rng.between(1, 9),
    height: @rng.between(1, 9),
    color: @color(),
  }

  if @one_in(6) and @looks.last() is some(twin) { look = Look { ..twin, name } }
  @write("shape {name} {look.form} {look.width}x{look.height} {look.color}")
  @looks.push(look)
}

fn Author.step(edit self, depth: Int) -> Node {
  if @extras.has_holds and @one_in(4) {
    hold = @open_hold()
    return @close_hold(hold, List.filled_by(@rng.between(1, 2), _ => @step(max(depth - 1, 0))))
  }

  match if depth == 0 { 0 } else { @rng.below(5) } {
    0 | 1 => @act(is_pause: @one_in(if @extras.has_holds { 2 } else { 4 }))
    2 => :sequence(@block("sequence", @rng.between(2, 3), depth))
    3 => :together(@block("together", @rng.between(2, 3), depth))
    else => {
      count = @rng.between(1, 3)
      :repeat(count, :sequence(@block("repeat {count}", 1, depth)))
    }
  }
}

fn Author.trial(edit self) -> Node {
  if @extras.has_holds and @one_in(3) {
    hold = @open_hold()
    return @close_hold(hold, List.filled_by(@rng.between(1, 2), _ => @trial()))
  }

  shows = if @extras.has_holds { @rng.between(0, 2) } else { @rng.between(1, 3) }
  var parts = List.filled_by(shows, _ => @act(is_pause: false))
  parts.push(@act(is_pause: true))
  :sequence(parts)
}

fn Author.open_hold(edit self) -> Act {
  (line, column) = (@line, @source.size - @line_start + 1)
  look = @looks[@rng.below(@looks.size)]
  @write("hold {look.name}")
  var at = (0, 0)
  if @one_in(3) {
    at = if @kind is :edges { @far_point() } else { (@rng.below(2), -@rng.below(2)) }
    @write("at {at.0},{at.1}")
  }

  @write("\{")
  Act { line, column, look, from: at, to: at, rate_slack: @rate_slack }
}

fn Author.close_hold(edit self, hold: Act, parts: List<Node>) -> Node {
  @write("}")
  :hold(hold, :sequence(parts))
}

fn Author.block(edit self, heading: Str, count: Int, depth: Int) -> List<Node> {
  @write("{heading} \{")
  parts = List.filled_by(count, _ => @step(depth - 1))
  @write("}")
  parts
}

fn Author.act(edit self, is_pause: Bool) -> Node {
  (line, column) = (@line, @source.size - @line_start + 1)
  look = if is_pause { none } else { @rng.choice(@looks) }
  asked = @duration(if look is some(shown) { "show {shown.name} for" } else { "pause" })
  var act = Act { line, column, look, rate_slack: @rate_slack }
  if look is none { return :act(act, asked) }
  if @one_in(2) {
    act.from = if @kind is :edges { @far_point() } else { (@rng.below(2), -@rng.below(2)) }
    @write("at {act.from.0},{act.from.1}")
  }

  act.to = act.from
  if @one_in(@kind.drift_odds) {
    act.to = if @kind is :edges { @far_point() } else { (@rng.between(-4, 4), @rng.between(-2, 2)) }
    @write("drift to {act.to.0},{act.to.1}")
  }

  if @one_in(4) {
    act.rate = @number(5, 39)
    @write("flicker {short(act.rate)}Hz")
    act.rate_slack = @own_slack(10, "Hz") else @rate_slack
  }

  :act(act, asked)
}

const frame_units: List<Text> = ["frame", "frames", " frame", " frames"]

// Draws a duration, and writes it after the words that lead up to it.
fn Author.duration(edit self, lead: Str) -> Asked {
  if @extras.has_frames and @one_in(2) {
    count = @rng.between(1, if @one_in(2) { 3 } else { 12 })
    @write(lead)
    @write("{count}{frame_units[@rng.below(4)]}")
    return :frames(count)
  }

  micros = @number(if @kind is :trials { 40 } else { 5 }, 204)
  @write(lead)
  @write("{short(micros)}ms")
  :micros(micros, @own_slack(44, "ms") else @slack)
}

fn Author.far_point(edit self) -> (Int, Int) { (@rng.between(-10, 10), @rng.between(-10, 10)) }

fn Author.own_slack(edit self, most: Int, unit: Str) -> Slack? {
  if @kind is :anything and @one_in(2) { return none }
  slack: Slack = if @kind is :anything { @slack_up_to(most) } else { :percent(100_000) }
  @write("within {slack.text(unit)}")
  slack
}
