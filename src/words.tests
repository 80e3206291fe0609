// Reads one piece from the text, and checks that nothing is left.
fn whole<T: Owned>(text: Str, piece: fn(edit Scanner) -> T fails scan.ParseError) -> T {
  var input = scan.new(text)
  value = piece(edit input)
  input.expect_end()
  value
}

test "a time is read exactly, and is never rounded" {
  expect whole(each("16.667ms", " 16.667 ms"), length) == 16.667
  expect whole("86400000ms", length) == 86_400_000
  bad = each("16.6667ms", "0ms", "-5ms", "86400000.001ms", "5", "5s", "5Hz", "ms", "1.2.3ms")
  expect whole(bad, length) fails scan.ParseError { column: 1, .. }
}

test "a rate is in hertz" {
  expect whole("7.5Hz", rate) == 7.5
  expect whole(each("0Hz", "10001Hz", "7.5ms"), rate) fails scan.ParseError { .. }
}

test "a tolerance is a percentage or has its own unit" {
  expect whole("2.5%", (edit input) => margin(edit input, "ms")) == :percent(2.5)
  expect whole("0ms", (edit input) => margin(edit input, "ms")) == :absolute(0)
  expect whole(
    each("2Hz", "2", "-1ms"),
    (edit input) => margin(edit input, "ms"),
  ) fails scan.ParseError { .. }
}

test "sizes, points and counts are whole numbers in their ranges" {
  expect whole("800x600", extent) == Extent { width: 800, height: 600 }
  expect whole("40", extent) == Extent { width: 40, height: 40 }
  expect whole(each("0", "4x", "4.5", "1000001x1"), extent) fails scan.ParseError { .. }
  expect whole("-20, 30", point) == Point { x: -20, y: 30 }
  expect whole(each("20", "20,", "0,-1000001"), point) fails scan.ParseError { .. }
  expect whole(each("0", "1.5"), count) fails scan.ParseError { .. }
  expect whole("99999999999999999999", count) == 1 << 56
}

test "a color has a name or six hex digits" {
  expect whole("yellow", color) == Color { red: 255, green: 255, blue: 0 }
  expect whole("#01A2ff", color) == Color { red: 1, green: 0xa2, blue: 255 }
  expect whole(each("#fff", "#red", "ffffff", "#fffffg", ""), color) fails scan.ParseError { .. }
}
