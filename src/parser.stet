// Reads a test's text: first its settings and shapes, and then its steps.
import scan { Scanner }
import ./pattern {
  Action, AskedDuration, Color, Extent, Flicker, Form, Hold, Pattern, Place, Point, Rounding, Shape,
  Show, Step,
}
import ./tolerance { Tolerance }
import ./words

const default_background = Color { red: 0, green: 0, blue: 0 }
const default_tolerance = Tolerance.percent(5)
const center = Point { x: 0, y: 0 }

// What comes before the first step.
type Header {
  canvas: Extent? = none,
  background: Color = default_background,
  rounding: Rounding = :nearest,
  duration_tolerance: Tolerance = default_tolerance,
  flicker_tolerance: Tolerance = default_tolerance,
  shapes: Map<Text, Shape> = Map(),
}

type Parser {
  input: Scanner,
  header: Header,
  canvas: Extent,

  // Where the latest action begins, from which the next one's place is counted.
  last_offset: Size = 0,
  last_place: Place = Place { line: 1, column: 1 },
}

// Fails with a scan.ParseError at the first mistake.
pub fn parse(source: Str) -> Pattern {
  text = plain_text(source)
  var input = scan.new(text, scan.Comments { line: "//" })
  header = read_header(edit input)
  canvas = header.canvas
    else fail input.error("expected `canvas`, such as `canvas 800x600`, before the first step")

  var parser = Parser { input, header, canvas }
  var steps = List<Step>()
  while steps.is_empty() or parser.input.skip_to_token() is not none {
    steps.push(parser.step() catch TooDeep(_) { fail parser.input.error("blocks nest too deeply") })
  }

  Pattern {
    canvas,
    background: header.background,
    rounding: header.rounding,
    steps: :sequence(steps),
  }
}

// Editors differ in how they end a line, and some begin a file with a byte-order mark. A Scanner
// ends a comment, and counts a line, only at LF.
fn plain_text(source: Str) -> Text {
  var text: Text = source.trim_prefix("\u{feff}")
  for line_end in ["\r\n", "\r", "\u{2028}", "\u{2029}"] { text = text.replace(line_end, "\n") }
  text
}

fn read_header(edit input: Scanner) -> Header {
  var header = Header {}, given = Set<Text>()
  loop {
    at = words.next_offset(edit input)
    keyword = words.word_if(edit input, is_setting) else return header
    if keyword != "shape" and not given.add(keyword) {
      fail input.error_at(at, "this is set twice")
    }

    if keyword is "duration" | "flicker" { words.expect_keyword(edit input, "tolerance") }
    match keyword {
      "canvas" => header.canvas = words.extent(edit input)
      "background" => header.background = words.color(edit input)
      "rounding" => header.rounding = read_rounding(edit input)
      "duration" => header.duration_tolerance = words.margin(edit input, "ms")
      "flicker" => header.flicker_tolerance = words.margin(edit input, "Hz")
      else => read_shape(edit input, edit header.shapes)
    }
  }
}

fn is_setting(keyword: Str) -> Bool {
  keyword is "canvas" | "background" | "rounding" | "duration" | "flicker" | "shape"
}

fn read_rounding(edit input: Scanner) -> Rounding {
  at = words.next_offset(edit input)
  Rounding.from_name(words.word(edit input))
    else fail input.error_at(at, "expected nearest or steady")
}

fn read_shape(edit input: Scanner, edit shapes: Map<Text, Shape>) {
  name_at = words.next_offset(edit input)
  name = words.name(edit input)
  if shapes.has(name) {
    fail input.error_at(name_at, "there's already a shape named `{name}`")
  }

  form_at = words.next_offset(edit input)
  form = Form.from_name(words.word(edit input))
    else fail input.error_at(form_at, "expected circle, cross, rectangle or triangle")
  extent = words.extent(edit input)
  shapes[name] = Shape { form, extent, color: words.color(edit input) }
}

fn Parser.step(edit self) -> Step {
  max_depth 1000  // This keeps every walk over the steps within the stack.

  at = words.next_offset(edit @input)
  match words.word(edit @input) {
    "show" => :act(Frozen.of(@show(at)))
    "pause" => {
      duration = @duration()
      :act(Frozen.of(Action { place: @place(at), kind: :pause(duration) }))
    }
    "sequence" => :sequence(@block())
    "together" => :together(@block())
    "repeat" => {
      count = words.count(edit @input)
      :repeat(count, :sequence(@block()))
    }
    "hold" => {
      (hold, place) = (@hold(at), @place(at))
      :act(Frozen.of(Action { place, kind: :hold(hold, :sequence(@block())) }))
    }
    other if is_setting(other) => {
      fail @input.error_at(at, "settings and shapes have to come before the first step")
    }
    else => fail @input.error_at(at, "expected show, pause, sequence, together, repeat or hold")
  }
}

fn Parser.block(edit self) -> List<Step> {
  at = words.next_offset(edit @input)
  @input.expect_token("\{")
  var steps = List<Step>()
  while not @input.eat_token("}") {
    if @input.is_at_end() { fail @input.error_at(at, "this block is never closed") }
    steps.push(@step())
  }

  if steps.is_empty() { fail @input.error_at(at, "this block has no steps") }
  steps
}

// Reads what follows the word `show`, which is at the offset `start`.
fn Parser.show(edit self, start: Size) -> Action {
  (name, shape) = @named_shape()
  var asked: AskedDuration? = none, from = center, to: Point? = none
  var flicker: Flicker? = none, given = Set<Text>()
  loop {
    at = words.next_offset(edit @input)
    keyword =
      words.word_if(edit @input, word => word is "for" | "at" | "drift" | "flicker") else break
    if not given.add(keyword) {
      fail @input.error_at(at, "this show already has `{keyword}`")
    }

    match keyword {
      "for" => asked = @duration()
      "at" => from = words.point(edit @input)
      "drift" => {
        words.expect_keyword(edit @input, "to")
        to = words.point(edit @input)
      }
      else => {
        rate = words.rate(edit @input)
        flicker = Flicker { rate, tolerance: @within("Hz") else @header.flicker_tolerance }
      }
    }
  }

  duration =
    asked else fail @input.error_at(start, "this show needs a duration, such as `for 250ms`")
  show = Show { name, shape, from, to: to else from, flicker }
  if shape.stays_off(show.from, show.to, @canvas) {
    fail @input.error_at(start, "this show is wholly off the canvas, which is {@canvas.text()}")
  }

  Action { place: @place(start), kind: :show(show, duration) }
}

// Reads what's between the word `hold`, which is at the offset `start`, and its block.
fn Parser.hold(edit self, start: Size) -> Hold {
  (name, shape) = @named_shape()
  at = if words.eat(edit @input, "at") { words.point(edit @input) } else { center }
  next_at = words.next_offset(edit @input)
  extra = words.word_if(edit @input, word => word is "for" | "within" | "drift" | "flicker")
  if extra is some(keyword) {
    fail @input.error_at(
      next_at,
      "a hold takes no `{keyword}`, as it keeps a shape still for its whole block",
    )
  }

  if shape.stays_off(at, at, @canvas) {
    fail @input.error_at(start, "this hold is wholly off the canvas, which is {@canvas.text()}")
  }

  Hold { name, shape, at }
}

fn Parser.named_shape(edit self) -> (Text, Shape) {
  at = words.next_offset(edit @input)
  name = words.name(edit @input)
  shape = @header.shapes.get(name) else fail @input.error_at(at, "there's no shape named `{name}`")
  (name, shape)
}

fn Parser.duration(edit self) -> AskedDuration {
  if words.frame_count(edit @input) is some(count) {
    at = words.next_offset(edit @input)
    if words.eat(edit @input, "within") {
      fail @input.error_at(at, "a duration in frames takes no `within`, as it's exact")
    }

    return :frames(count)
  }

  length = words.length(edit @input)
  :time(length, @within("ms") else @header.duration_tolerance)
}

fn Parser.within(edit self, unit: Str) -> Tolerance? {
  if words.eat(edit @input, "within") { words.margin(edit @input, unit) } else { none }
}

// Counts only from the action before, since one line may hold a great many.
fn Parser.place(edit self, at: Size) -> Place {
  between = @input.text[@last_offset..at]
  moved = scan.position(between, between.size)
  column = if moved.line == 1 { @last_place.column + moved.column - 1 } else { moved.column }
  @last_place = Place { line: @last_place.line + moved.line - 1, column }
  @last_offset = at
  @last_place
}
