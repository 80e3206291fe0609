// Mistakes in a test's text, which exit with 2.
import server/scenarios { run_command, write_file }
import ../main { refused, with_machine, with_steps }

test "a test that can't be read exits with 2" with scenarios {
  with_steps("show d for 1ms", () => {
    expect run_command("t.vt --refresh 60 --memory 1MB")
      == refused(2, ["t.vt:2:6: there's no shape named `d`"])
    expect run_command("x --refresh 60 --memory 1MB")
      == refused(2, [`vtframes: "x": no such file or folder`])
    write_file("long.vt", "canvas 1 repeat 86401 \{ pause 1000ms }")
    expect run_command("long.vt --refresh 60 --memory 1MB")
      == refused(2, ["long.vt: it lasts over 24 hours"])
  })
}

test "an unknown step is told what the steps are" with scenarios {
  with_steps(`keep fix { pause 100ms }`, () => {
    expect run_command("t.vt --refresh 60 --memory 1MB")
      == refused(2, ["t.vt:2:1: expected show, pause, sequence, together, repeat or hold"])
  })
}

test "a show that is off the canvas is a mistake in the test" with scenarios {
  with_steps("show dot at 409,0 for 100ms\nshow dot at 410,0 for 100ms", canvas: "800x600", () => {
    expect run_command("t.vt --refresh 60 --memory 24MB")
      == refused(2, ["t.vt:3:1: this show is wholly off the canvas, which is 800x600"])
  })
}

test "a count of repeats that's too large lasts over 24 hours, however many digits it has"
    with scenarios {
  steps = each("pause 1ms", "pause 0.001ms", "show dot for 1 frame")
  with_machine(() => {
    counts = List.filled_by(30, more => "9".repeat(11 + more))
    for count in counts + ["9223372036854775807", "9223372036854775808", "1" + "0".repeat(1000)] {
      write_file("t.vt", "canvas 9 shape dot circle 1 red repeat {count} \{ {steps} }")
      expect run_command("t.vt --refresh 60 --memory 1MB")
        == refused(2, ["t.vt: it lasts over 24 hours"])
    }
  })
}

test "a count of repeats is told to be at least 1 if it's less, or isn't whole" with scenarios {
  count = each("0", "-1", "1.5", "-99999999999999999999", "99999999999999999999.5")
  with_steps("repeat {count} \{ pause 1ms }", () => {
    expect run_command("t.vt --refresh 60 --memory 1MB")
      == refused(2, ["t.vt:2:8: expected how many times to repeat, which is at least 1"])
  })
}

test "one event over ten million is a mistake in the test" with scenarios {
  with_steps(`repeat 10000001 { pause 1ms }`, () => {
    expect run_command("t.vt --refresh 60 --memory 1MB")
      == refused(2, ["t.vt: it has over 10,000,000 events, counting every repeat"])
  })
}
