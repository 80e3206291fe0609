import ./frames

const prelude = "canvas 8x6 shape dot circle 2 white\n"

// Returns the first action of a test that has the prelude's canvas and shape.
fn first_action(text: Str) -> Action {
  :sequence([:act(action), ..]) = parse(prelude + text).steps else panic("it begins with an action")
  action
}

fn Action.duration(self) -> AskedDuration? {
  if @kind is :show(_, duration) | :pause(duration) { duration } else { none }
}

fn Action.goal(self) -> Point? {
  if @kind is :show(show, _) { show.to } else { none }
}

fn duration_text(duration: AskedDuration) -> Text {
  match duration {
    :time(length, _) => frames.brief(length)
    :frames(count) => "{count}f"
  }
}

fn outline(step: Step) -> Text {
  match step {
    :act(action) => match action.kind {
      :show(_, duration) | :pause(duration) => "{action.title()} {duration_text(duration)}"
      :hold(hold, block) => "{hold.name}@{hold.at.x},{hold.at.y}{outline(block)}"
    }
    :sequence(parts) => "({parts.map(outline).join(", ")})"
    :together(parts) => "({parts.map(outline).join(" | ")})"
    :repeat(count, body) => "{count}x{outline(body)}"
  }
}

fn mistake(text: Str) -> Text {
  _ = parse(text) catch e { return "{e.line}:{e.column}: {e.message}" }
  "none"
}

test "steps nest, with comments and any line endings" {
  pattern = parse(
    "\u{feff}{prelude}background gray // दृष्टि\r\npause 1ms repeat 3 \{\r\n"
      + "together \{ show dot for 2ms sequence \{ pause 3ms show dot for 4ms } } }"
  )
  expect pattern.canvas == Extent { width: 8, height: 6 }
  expect pattern.background == Color { red: 128, green: 128, blue: 128 }
  expect outline(pattern.steps) == "(pause 1, 3x((show dot 2 | (pause 3, show dot 4))))"
}

test "a comment ends with its line, however that ends" {
  end = each("\n", "\r\n", "\r", "\u{2028}", "\u{2029}")
  steps = "show dot for 1ms // the cue{end}pause 2ms{end}"
  expect outline(parse(prelude + steps).steps) == "(show dot 1, pause 2)"
  expect mistake("{prelude}{steps}  oops").starts_with("4:3: ")
}

test "a show's parts come in any order" {
  action = first_action(
    each(
      "show dot at -1,2 for 30ms within 2ms drift to 3,4 flicker 7.5Hz within 1%",
      "show dot flicker 7.5Hz within 1% drift to 3,4\n for 30ms within 2ms at -1,2",
    )
  )
  white = Color { red: 255, green: 255, blue: 255 }
  show = Show {
    name: "dot",
    shape: Shape { form: :circle, extent: Extent { width: 2, height: 2 }, color: white },
    from: Point { x: -1, y: 2 },
    to: Point { x: 3, y: 4 },
    flicker: Flicker { rate: 7.5, tolerance: :percent(1) },
  }

  expect action
    == Action { place: Place { line: 2, column: 1 }, kind: :show(show, :time(30, :absolute(2))) }
}

test "a shape that doesn't drift stays where it's put" {
  expect first_action("show dot at 4,3 for 1ms").goal() == Point { x: 4, y: 3 }
  expect first_action("show dot for 1ms").goal() == Point { x: 0, y: 0 }
}

// The dot touches the canvas from outside at 5 to either side, and at 4 above or below.
test "a show may not stay beyond one edge" {
  place = each("5,0", "-5,0", "0,4", "0,-4", "4000,0", "5,0 drift to 9,-9", "-9,-4 drift to 9,-4")
  expect mistake(prelude + "pause 1ms show dot at {place} for 1ms oops")
    == "2:11: this show is wholly off the canvas, which is 8x6"
}

test "a show may be partly off the canvas, or drift from beyond one edge to another" {
  place = each("4,3", "-4,-3", "5,0 drift to 4,0", "-5,0 drift to 5,0", "9,0 drift to 0,9")
  expect mistake(prelude + "show dot at {place} for 1ms") == "none"
}

test "half a pixel on the canvas is enough" {
  expect mistake("canvas 9x6 shape a cross 2x3 red show a at 5,4 for 1ms") == "none"
}

test "a tolerance is the step's own, or else the test's, or else 5%" {
  settings = "duration tolerance 3ms flicker tolerance 1Hz "
  flash = "show dot for 1ms flicker 2Hz"
  expect first_action(flash).duration() == :time(1, :percent(5))
  expect first_action(flash).flicker()?.tolerance == :percent(5)
  expect first_action(settings + flash).duration() == :time(1, :absolute(3))
  expect first_action(settings + flash).flicker()?.tolerance == :absolute(1)
  expect first_action(settings + "pause 1ms").duration() == :time(1, :absolute(3))
  expect first_action(settings + "pause 1ms within 9%").duration() == :time(1, :percent(9))
}

test "a mistake is reported where it is" {
  expect mistake("") == "1:1: expected `canvas`, such as `canvas 800x600`, before the first step"
  expect mistake(prelude) == "2:1: expected show, pause, sequence, together, repeat or hold"
  expect mistake(prelude + "canvas 1") == "2:1: this is set twice"
  expect mistake(prelude + "rounding up") == "2:10: expected nearest or steady"
  expect mistake(prelude + "duration 5%") == "2:10: expected `tolerance`"
  expect mistake(prelude + "shape dot cross 1 red") == "2:7: there's already a shape named `dot`"
  expect mistake(prelude + "shape a star") == "2:9: expected circle, cross, rectangle or triangle"
  expect mistake(prelude + "show spot for 1ms") == "2:6: there's no shape named `spot`"
  expect mistake(prelude + "show dot") == "2:1: this show needs a duration, such as `for 250ms`"
  expect mistake(prelude + "show dot for 1ms for 2ms") == "2:18: this show already has `for`"
  expect mistake(prelude + "pause 1ms background red")
    == "2:11: settings and shapes have to come before the first step"
  expect mistake(prelude + "repeat 2 \{ }") == "2:10: this block has no steps"
  expect mistake(prelude + "repeat 2 \{ pause 1ms\n") == "2:10: this block is never closed"
  expect mistake(prelude + "pause 1ms }")
    == "2:11: expected show, pause, sequence, together, repeat or hold"
  expect mistake(prelude + "sequence \{".repeat(2000)).ends_with("blocks nest too deeply")
}

test "a hold goes wherever a step may" {
  steps =
    `repeat 2 { together { hold dot at 1,-2 { hold dot { pause 1ms } pause 2ms } pause 3ms } }`
  expect outline(parse(prelude + steps).steps)
    == "(2x((dot@1,-2(dot@0,0(pause 1), pause 2) | pause 3)))"
}

test "a shape may be named like the words of a hold" {
  source =
    `canvas 9 shape hold cross 1 red shape at cross 1 red hold at at 1,1 { show hold for 1ms }`
  expect outline(parse(source).steps) == "(at@1,1(show hold 1))"
}

test "a hold has no duration, tolerance, drift or flicker" {
  part = each("for 1ms", "within 1ms", "drift to 1,1", "flicker 2Hz")
  (keyword, _) = part.cut(' ')
  text = "a hold takes no `{keyword}`, as it keeps a shape still for its whole block"
  expect mistake(prelude + "hold dot {part} at 1,1 \{ pause 1ms }") == "2:10: {text}"
  expect mistake(prelude + "hold dot at 1,1 {part} \{ pause 1ms }") == "2:17: {text}"
  expect mistake(prelude + "hold dot \{ pause 1ms } {part}").starts_with("2:24: ")
}

test "a hold needs a shape that's on the canvas, and steps" {
  expect mistake(prelude + `hold spot { pause 1ms }`) == "2:6: there's no shape named `spot`"
  expect mistake(prelude + `hold { pause 1ms }`).starts_with("2:6: expected a name")
  expect mistake(prelude + `hold dot { }`) == "2:10: this block has no steps"
  expect mistake(prelude + `hold dot pause 1ms`).starts_with("2:10: ")
  expect mistake(prelude + `hold dot at 4,-3 { pause 1ms }`) == "none"
  expect mistake(prelude + "pause 1ms hold dot at {each("5,0", "-5,0", "0,4", "0,-4")} \{ oops }")
    == "2:11: this hold is wholly off the canvas, which is 8x6"
  expect mistake(prelude + `hold dot {`.repeat(2000)).ends_with("blocks nest too deeply")
}

test "frame or frames goes with any count, with or without a space" {
  (count, unit) = (each(1, 2, 1000), each("frame", "frames", " frame", " frames"))
  steps = "duration tolerance 50% show dot for {count}{unit} at 1,1 pause {count}{unit} pause 2ms"
  expect outline(parse(prelude + steps).steps) == "(show dot {count}f, pause {count}f, pause 2)"
}

test "a count of frames is a whole number, and at least 1" {
  count = each("0", "-1", "1.5", "2.0", "0.0001", "1-", "", "99999999999999999999")
  text = "expected a whole number of frames, at least 1, and at most 24 hours"
  expect mistake(prelude + "pause {count}frames") == "2:7: {text}"
  expect mistake(prelude + "show dot for {count}frame") == "2:14: {text}"
}

test "a duration needs a unit that is known" {
  expect mistake(prelude + "pause {each("3", "3 framed", "3 frames2", "3 Frames")}")
    == "2:7: expected a time, such as 250ms or 3 frames"
}

test "a duration in frames takes no tolerance, though its flicker may" {
  text = "a duration in frames takes no `within`, as it's exact"
  margin = each("5%", "0ms", "1 frame")
  expect mistake(prelude + "pause 3 frames within {margin}") == "2:16: {text}"
  expect mistake(prelude + "show dot for 1 frame within {margin}") == "2:22: {text}"
  flash = first_action("show dot for 4 frames flicker 30Hz within 1%")
  expect flash.duration() == :frames(4) and flash.flicker()?.tolerance == :percent(1)
}

test "a tolerance can't be in frames" {
  text = "expected a tolerance, such as 5% or 2ms"
  expect mistake(prelude + "duration tolerance 1 frame pause 1ms") == "2:20: {text}"
  expect mistake(prelude + "pause 50ms within 2 frames") == "2:19: {text}"
}

test "a shape may be named frame" {
  expect outline(parse("canvas 9 shape frame cross 1 red show frame for 1 frame").steps)
    == "(show frame 1f)"
}
