// The smallest pieces of a test's text: names, numbers with units, sizes, points and colors.
import scan { Scanner }
import ./frames { Length, Rate }
import ./pattern { Color, Coordinate, Count, Extent, Pixels, Point }
import ./tolerance { Amount, Thousandths, Tolerance }

const word_bytes = ascii_set_where(c => c is 'a'..='z' | 'A'..='Z' | '0'..='9' | '_')
const number_bytes = ascii_set("0123456789.-")

table NamedColor | rgb: u32 {
  black          | 0x000000
  gray           | 0x808080
  white          | 0xffffff
  red            | 0xff0000
  green          | 0x00ff00
  blue           | 0x0000ff
  yellow         | 0xffff00
}

// Returns where the next token begins.
pub fn next_offset(edit input: Scanner) -> Size {
  _ = input.skip_to_token()
  input.offset()
}

pub fn eat(edit input: Scanner, keyword: Str) -> Bool { input.eat_keyword(keyword, word_bytes) }

pub fn expect_keyword(edit input: Scanner, keyword: Str) {
  at = next_offset(edit input)
  if not eat(edit input, keyword) { fail input.error_at(at, "expected `{keyword}`") }
}

// Reads a word, or nothing if none comes next.
pub fn word(edit input: Scanner) -> Text { input.eat_word(word_bytes) }

// Reads the next word if it's wanted, and otherwise leaves it to be read.
pub fn word_if(edit input: Scanner, is_wanted: fn(Str) -> Bool) -> Text? {
  var ahead = input
  found = word(edit ahead)
  if not is_wanted(found) { return none }
  input = ahead
  found
}

pub fn name(edit input: Scanner) -> Text {
  found = word(edit input)
  if found.is_empty() {
    fail input.error("expected a name, made of A to Z, digits and _")
  }

  found
}

// A count too large for a Size is read as the largest. That many of any step last over 24 hours.
pub fn count(edit input: Scanner) -> Count {
  at = next_offset(edit input)
  if input.eat_word(number_bytes).parse_size_clamped() is some(n) and Count.of(n) is some(times) {
    return times
  }

  fail input.error_at(at, "expected how many times to repeat, which is at least 1")
}

pub fn length(edit input: Scanner) -> Length {
  at = next_offset(edit input)
  number = measure(edit input, "ms", "a time, such as 250ms or 3 frames")
  Length.of(frames.Ms.units(number.units))
    else fail input.error_at(at, "a time has to be above 0ms, and at most 24 hours")
}

// Reads a count and `frame` or `frames`, or nothing if that isn't the unit that comes next.
pub fn frame_count(edit input: Scanner) -> Count? {
  at = next_offset(edit input)
  var ahead = input
  number = ahead.eat_word(number_bytes)
  if not eat(edit ahead, "frame") and not eat(edit ahead, "frames") { return none }
  input = ahead
  if number.to_int() is some(n) and Count.of(n) is some(whole) { return whole }
  fail input.error_at(at, "expected a whole number of frames, at least 1, and at most 24 hours")
}

pub fn rate(edit input: Scanner) -> Rate {
  at = next_offset(edit input)
  number = measure(edit input, "Hz", "a rate, such as 7.5Hz")
  Rate.of(frames.Hz.units(number.units))
    else fail input.error_at(at, "a rate has to be above 0Hz, and at most 10000Hz")
}

// Reads a percentage, or an amount in the given unit.
pub fn margin(edit input: Scanner, unit: Str) -> Tolerance {
  at = next_offset(edit input)
  expected = "a tolerance, such as 5% or 2{unit}"
  amount = Amount.of(decimal_number(edit input, expected))
    else fail input.error_at(at, "a tolerance has to be from 0 to 86400000")
  if input.eat_token("%") { return :percent(amount) }
  if eat(edit input, unit) { return :absolute(amount) }
  fail input.error_at(at, "expected {expected}")
}

fn measure(edit input: Scanner, unit: Str, expected: Str) -> Thousandths {
  at = next_offset(edit input)
  number = decimal_number(edit input, expected)
  if not eat(edit input, unit) { fail input.error_at(at, "expected {expected}") }
  number
}

fn decimal_number(edit input: Scanner, expected: Str) -> Thousandths {
  at = next_offset(edit input)
  Thousandths.read(input.eat_word(number_bytes))
    else fail input.error_at(at, "expected {expected}, with at most three decimal places")
}

// Reads 800x600, or a single number for both.
pub fn extent(edit input: Scanner) -> Extent {
  width = pixels(edit input)
  Extent { width, height: if input.eat_token("x") { pixels(edit input) } else { width } }
}

fn pixels(edit input: Scanner) -> Pixels {
  at = next_offset(edit input)
  if input.eat_word(number_bytes).to_int() is some(n) and Pixels.of(n) is some(size) { return size }
  fail input.error_at(at, "expected a size in whole pixels, from 1 to 1000000")
}

pub fn point(edit input: Scanner) -> Point {
  x = coordinate(edit input)
  input.expect_token(",")
  Point { x, y: coordinate(edit input) }
}

fn coordinate(edit input: Scanner) -> Coordinate {
  at = next_offset(edit input)
  if input.eat_word(number_bytes).to_int() is some(n) and Coordinate.of(n) is some(x) { return x }
  fail input.error_at(at, "expected a position in whole pixels, from -1000000 to 1000000")
}

pub fn color(edit input: Scanner) -> Color {
  at = next_offset(edit input)
  is_hex = input.eat("#")
  text = input.eat_while(word_bytes)
  if is_hex and text.size == 6 and text.parse_digits(16) is some(rgb) { return color_of(u32(rgb)) }
  if not is_hex and NamedColor.from_name(text) is some(named) { return color_of(named.rgb) }
  names = NamedColor.all.map(named => named.name).join(", ")
  fail input.error_at(at, "expected a color: {names} or one like #a0a0a0")
}

fn color_of(rgb: u32) -> Color {
  [_, red, green, blue] = rgb.be_bytes()
  Color { red, green, blue }
}
