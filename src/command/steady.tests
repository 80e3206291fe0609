// `rounding steady`: what makes a trial, what happens between trials, and when it's suggested.
import server/scenarios { CommandResult, read_file, run_command, write_file }
import ../main { document_at, played, refused, row_frames, with_machine, with_steps }

test "a steady masking test with a gap in frames compiles, and its long pauses vary"
    with scenarios {
  trial = "pause 1000ms show dot for 50ms pause 2 frames show mask for 500ms"
  with_steps("rounding steady duration tolerance 20ms repeat 5 \{ {trial} }", () => {
    expect row_frames(document_at("144"))
      == [144, 144, 144, 145, 144].map(pause => "{pause} 7 2 72").join(" ")
  })
}

test "pauses in frames may begin a steady trial" with scenarios {
  steps = """
    rounding steady
    pause 100ms
    repeat 5 \{ pause 1004ms hold fix \{ pause 30 frames } pause 1 frame show dot for 1 frame }
    """
  with_steps(steps, () => {
    expect row_frames(document_at("59.94"))
      == "6 " + [60, 60, 61, 60, 60].map(pause => "{pause} 30 30 1 1").join(" ")
  })
}

test "steady tests with pauses in frames compile for the usual screens" with scenarios {
  steps = each(
    "duration tolerance 20ms "
      + `repeat 100 { pause 1000ms show dot for 50ms pause 2 frames show mask for 500ms }`,
    `repeat 20 { pause 1000ms pause 1 frame show dot for 1 frame }`,
    `repeat 20 { pause 1000ms hold fix { pause 30 frames } show dot for 1 frame }`,
    `repeat 20 { together { pause 120 frames sequence { pause 500ms show dot for 1 frame } } `
      + "pause 1000ms }",
  )
  with_steps("rounding steady {steps}", () => {
    for refresh in ["59.94", "60", "75", "144"] { _ = document_at(refresh) }
  })
}

test "a pause in frames keeps its frames after a steady trial that ends late" with scenarios {
  steps = """
    rounding steady duration tolerance 100%
    pause 125ms show dot for 25ms
    pause 2 frames
    show mask for 100ms
    """
  with_steps(steps, () => { expect row_frames(document_at("60")) == "8 2 2 6" })
}

test "shows that only pauses in frames part are one trial, so they may vary" with scenarios {
  steps =
    `rounding steady duration tolerance 10ms repeat 100 { show dot for 110ms pause 30 frames }`
  with_steps(steps, () => {
    expect row_frames(document_at("60")) == "7 30 6 30 7 30 6 30 7 30 ".repeat(20).trim()
  })
}

test "short pauses in a row don't part a steady trial" with scenarios {
  steps = """
    rounding steady duration tolerance 10ms
    repeat 4 \{
      show dot for 50ms pause 20ms hold fix \{ pause 25ms } show mask for 50ms pause 1010ms
    }
    """
  with_steps(steps, () => {
    expect row_frames(document_at("60"))
      == [60, 61, 60, 60].map(pause => "3 1 2 2 3 {pause}").join(" ")
  })
}

test "a short pause that begins a steady trial gets the same frames each time" with scenarios {
  steps = `repeat 4 { hold fix { pause 25ms } show dot for 50ms pause 1005ms }`
  with_steps("rounding steady duration tolerance 25ms {steps}", () => {
    expect row_frames(document_at("60")) == [60, 60, 59, 60].map(pause => "2 2 3 {pause}").join(" ")
  })
}

test "a pause of just under two frames doesn't vary between steady trials" with scenarios {
  steps = `repeat 20 { pause 1000ms hold fix { pause 33.333ms } show dot for 50ms }`
  with_steps("rounding steady {steps}", () => {
    expect row_frames(document_at("59.94")).count(" 2 2 3") == 20
  })
}

test "a pause that parts steady trials is refused if it misses its tolerance" with scenarios {
  steps = `repeat 4 { hold fix { pause 20ms } show dot for 50ms pause 100ms }`
  with_steps("rounding steady duration tolerance 10ms\n{steps}", () => {
    expect run_command("t.vt --refresh 60 --memory 1MB") == refused(1, [
      "t.vt:3:54: pause: 100 ms would last 116.667 ms (7 frames), which isn't within 10 ms (at 410 ms)",
    ])
  })
}

test "steady rounding works under a held cross" with scenarios {
  source = """
    canvas 800x600
    rounding steady
    shape fix cross 24 white
    shape dot circle 40 white
    hold fix \{ repeat 200 \{ pause 500ms show dot at 100,0 for 100ms pause 930ms } }
    """
  with_machine(() => {
    write_file("t.vt", source)
    expect run_command("t.vt --refresh 59.94 --memory 24MB -o list.txt") == CommandResult {}
  })
}

test "a hold that ends just before a steady trial doesn't hide its flash" with scenarios {
  steps = """
    rounding steady
    pause 525ms show fix for 525ms
    together \{ sequence \{ pause 1001ms show dot for 1 frame } hold mask \{ pause 1000ms } }
    """
  with_steps(steps, () => {
    document = document_at("60")
    expect row_frames(document) == "32 32 59 59 59 1"
    expect played(document) == "pause:32 0:32 1:59 2:1"
    expect document.pictures[2].map(figure => figure.form.name) == ["circle"]
  })
}

test "a pause doesn't outlast its hold just before a steady trial" with scenarios {
  steps = """
    rounding steady duration tolerance 30ms
    pause 110ms show dot for 100ms
    hold fix \{ together \{ pause 1010ms pause 1009ms } }
    show dot for 100ms
    """
  with_steps(steps, () => {
    document = document_at("60")
    expect row_frames(document) == "7 6 60 60 60 6"
    expect played(document) == "pause:7 0:6 1:60 0:6"
  })
}

test "a refusal for timing ends by saying if steady rounding would have no miss" with scenarios {
  flashes = "repeat 1000 \{ show dot for 100ms pause 500ms }"
  miss = "show dot: 100 ms would last 83.417 ms (5 frames), which isn't within 5% (8 times, first at 75000 ms)"
  with_steps(flashes, canvas: "800x600", () => {
    hint = `with "rounding steady", no timing would miss`
    expect run_command("t.vt --refresh 59.94 --memory 24MB")
      == refused(1, ["t.vt:2:15: {miss}", "t.vt: {hint}"])

    // It's only about timing, so it's given even where the memory would then be too small.
    header = "canvas 800x600 shape dot circle 20 white rounding nearest"
    write_file("other.vt", "{header}\n{flashes}")
    expect run_command("other.vt --refresh 59.94 --memory 0")
      == refused(1, ["other.vt:2:15: {miss}", "other.vt: {hint}"])

    write_file("other.vt", "{header}\n{flashes}\npause 1ms")
    expect run_command("other.vt --refresh 59.94 --memory 24MB") == refused(1, [
      "other.vt:2:15: {miss}",
      "other.vt:3:1: pause: 1 ms gets no frames, as a frame lasts 16.683 ms (at 600000 ms)",
    ])
  })
}

test "steady rounding is suggested for a test with a pause in frames" with scenarios {
  steps =
    `repeat 20 { pause 1000ms show mask for 100ms within 3% pause 2 frames show dot for 1 frame }`
  with_steps(steps, () => {
    expect run_command("t.vt --refresh 144 --memory 1MB").stderr
      .ends_with("t.vt: with \"rounding steady\", no timing would miss\n")
    write_file("t.vt", "rounding steady " + (read_file("t.vt") else panic("it was just read")))
    expect row_frames(document_at("144")).count(" 14 2 1") == 20
  })
}
