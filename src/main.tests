// These tests run the real main on a simulated machine.
import json
import server/scenarios {
  CommandResult, check_all_or_nothing, read_file, run_command, start_command, write_file,
}
import ./export { Document }

// Runs a scene on a machine that has the command, and no files.
pub fn with_machine(scene: fn()) { scenarios.run(main, autostart: false, scene) }

const shapes = "shape a circle 1 red shape b circle 2 red shape c circle 3 red "
  + "shape dot circle 20 white shape fix cross 10 white shape mask rectangle 40 gray"

// Runs a scene on a machine where t.vt has the canvas and those shapes on line 1, and the steps
// from line 2. On the default canvas, a picture takes 40,000 bytes.
pub fn with_steps(steps: Str, canvas: Str = "100x100", scene: fn()) {
  source = "canvas {canvas} {shapes}\n{steps}"
  scenarios.run(main, autostart: false, files: [("t.vt", source)], scene)
}

pub fn refused(exit_code: u8, lines: [Str]) -> CommandResult {
  CommandResult { exit_code, stderr: lines.join("\n") + "\n" }
}

// Compiles t.vt, which has to succeed, and reads its JSON.
pub fn document_at(refresh: Str) -> Document {
  answer = run_command("t.vt --refresh {refresh} --memory 24MB --json")
  expect answer.stderr == "" and answer.exit_code == 0
  json.decode<Document>(answer.stdout)
}

// Writes how many frames each timing row has.
pub fn row_frames(document: Document) -> Text {
  document.timing.map(row => "{row.frames}").join(" ")
}

// Writes what plays as its picture, or else its verb, and its number of frames.
pub fn played(document: Document) -> Text {
  document.playback
    .filter_map(step => {
      count = try step.frames
      if step.picture is some(id) { "{id}:{count}" } else { "{step.verb.name}:{count}" }
    })
    .join(" ")
}

const sample = """
  show a for 210ms flicker 7Hz
  pause 100ms
  together \{
    show b at -3,0 for 33ms drift to 3,2
    show c for 16.667ms
  }
  """

test "the list has the timing, the pictures and the order of play" with scenarios {
  expected = """
    screen    60 Hz, 16.667 ms a frame
    canvas    10x10 on #000000
    length    21 frames: requested 343.000 ms, actual 350.000 ms
    pictures  3, each taking 400 bytes and 50 ms to load
    memory    800 of 1,024 bytes, in 2 slots

    TIMING (ms)
                  first          requested   actual  requested    actual          requested  actual  frames
    line  event   frame  frames      start    start   duration  duration   error         Hz      Hz  on+off
       2  show a      0      13      0.000    0.000    210.000   216.667  +6.667      7.000   6.667     5+4
       3  pause      13       6    210.000  216.667    100.000   100.000       -
       5  show b     19       2    310.000  316.667     33.000    33.333  +0.333
       6  show c     19       1    310.000  316.667     16.667    16.667       -

    PICTURES (back to front)
    picture  shapes
          0  circle 1x1 #ff0000 at 0,0
          1  circle 2x2 #ff0000 at -3,0; circle 3x3 #ff0000 at 0,0
          2  circle 2x2 #ff0000 at 0,1

    PLAYBACK
    frame  frames  do
                   load picture 0 into slot 0
                   load picture 1 into slot 1
        0       5  show picture 0 from slot 0
        5       4  blank
        9       4  show picture 0 from slot 0
       13       6  pause
                   load picture 2 into slot 0
       19       1  show picture 1 from slot 1
       20       1  show picture 2 from slot 0

    """
  with_steps(sample, canvas: "10x10", () => {
    expect run_command("t.vt --refresh 60 --memory 1KiB --load-time 50")
      == CommandResult { stdout: expected }
  })
}

test "the JSON has the timing, the pictures and the order of play" with scenarios {
  expected = [
    `{"refresh_hz":60.000,"width":20,"height":5,"background":"#0a0b0c","frames":9,`,
    `"picture_bytes":400,"slots":1,"timing":[`,
    `{"line":2,"shape":"b","first_frame":0,"frames":3,`,
    `"start_ms":{"requested":0.000,"actual":0.000},`,
    `"duration_ms":{"requested":51.000,"actual":50.000},`,
    `"flicker":{"rate_hz":{"requested":20.500,"actual":20.000},"frames_on":2,"frames_off":1}},`,
    `{"line":3,"first_frame":3,"frames":6,"start_ms":{"requested":51.000,"actual":50.000},`,
    `"duration_ms":{"requested":100.000,"actual":100.000}}],`,
    `"pictures":[[{"form":"circle","width":2,"height":3,"color":"#ff0000","x":4,"y":-3}]],`,
    `"playback":[{"do":"load","picture":0,"slot":0},`,
    `{"do":"show","first_frame":0,"frames":2,"picture":0,"slot":0},`,
    `{"do":"blank","first_frame":2,"frames":1},{"do":"pause","first_frame":3,"frames":6}]}`,
  ]
  with_machine(() => {
    header = "canvas 20x5 background #0a0b0c shape b circle 2x3 red"
    write_file("t.vt", "{header}\nshow b at 4,-3 for 51ms flicker 20.5Hz\npause 100ms")
    expect run_command("t.vt --refresh 60 --memory 1MB --json")
      == CommandResult { stdout: expected.join("") + "\n" }
  })
}

test "a screen with too little memory or too slow a load is refused" with scenarios {
  with_steps(sample, canvas: "10x10", () => {
    expect run_command("t.vt --refresh 60 --memory 799") == refused(1, [
      "t.vt:5:3: too little memory: from here (frame 19) to the next pause, the test shows 2 pictures in 800 bytes, and the screen has 799",
    ])
    expect run_command("t.vt --refresh 60 --memory 800 --load-time 101") == refused(1, [
      "t.vt:5:3: too little time to load: the pauses before here (frame 19) leave 1 picture unloaded, so they have to be longer, or the memory larger",
    ])
    expect run_command("t.vt --refresh 60 --memory 1200 --load-time 101").exit_code == 0
  })
}

test "one pause may replace well over a hundred pictures" with scenarios {
  steps = """
    show dot at -300,-100 for 1000ms drift to 300,-100
    pause 1000ms
    show dot at -300,100 for 1000ms drift to 300,100
    """
  with_steps(steps, canvas: "800x600", () => {
    expect run_command("t.vt --refresh 144 --memory 280MB -o list.txt") == CommandResult {}
  })
}

test "a probe is loaded before fifty quick flashes, if there's no time between them"
    with scenarios {
  steps = """
    shape cue cross 24 white
    shape probe triangle 40 red
    show cue for 500ms
    pause 1000ms
    repeat 50 \{ show dot for 50ms pause 50ms }
    show probe for 500ms
    """
  with_steps(steps, canvas: "800x600", () => {
    expect run_command("t.vt --refresh 60 --memory 4MB --load-time 100 -o list.txt")
      == CommandResult {}
  })
}

test "a shape takes no memory while it's off the canvas" with scenarios {
  expected = [
    `{"refresh_hz":60.000,"width":100,"height":100,"background":"#000000","frames":6,`,
    `"picture_bytes":40000,"slots":3,"timing":[{"line":3,"shape":"dot","first_frame":0,`,
    `"frames":6,"start_ms":{"requested":0.000,"actual":0.000},`,
    `"duration_ms":{"requested":100.000,"actual":100.000}}],"pictures":[`,
    `[{"form":"circle","width":20,"height":20,"color":"#ffffff","x":-30,"y":0}],`,
    `[{"form":"circle","width":20,"height":20,"color":"#ffffff","x":0,"y":0}],`,
    `[{"form":"circle","width":20,"height":20,"color":"#ffffff","x":30,"y":0}]],`,
    `"playback":[{"do":"load","picture":0,"slot":0},{"do":"load","picture":1,"slot":1},`,
    `{"do":"load","picture":2,"slot":2},{"do":"blank","first_frame":0,"frames":3},`,
    `{"do":"show","first_frame":3,"frames":1,"picture":0,"slot":0},`,
    `{"do":"show","first_frame":4,"frames":1,"picture":1,"slot":1},`,
    `{"do":"show","first_frame":5,"frames":1,"picture":2,"slot":2}]}`,
  ]
  with_steps("show dot at -600,0 for 500ms drift to 600,0", canvas: "800x600", () => {
    expect run_command("t.vt --refresh 60 --memory 48MB -o list.txt") == CommandResult {}
    expect read_file("list.txt") is some(list) and list.contains("pictures  21, ")

    header = "canvas 100x100\nshape dot circle 20 white"
    write_file("t.vt", "{header}\nshow dot at -120,0 for 100ms drift to 60,0")
    expect run_command("t.vt --refresh 60 --memory 120000 --json")
      == CommandResult { stdout: expected.join("") + "\n" }
  })
}

const example: [u8] = embed "../examples/motion.vt"

test "motion.vt compiles for the usual screens, and not at 40 Hz" with scenarios {
  with_machine(() => {
    write_file("motion.vt", example)
    refresh = each("50", "59.94", "60", "75", "120", "144")
    expect run_command("motion.vt --refresh {refresh} --memory 64MB").exit_code == 0
    expect run_command("motion.vt --refresh 40 --memory 64MB").exit_code == 1
  })
}

const fixation_example: [u8] = embed "../examples/fixation.vt"

test "fixation.vt needs 60 MB, and 232 MB with a long show for its hold" with scenarios {
  with_machine(() => {
    write_file("held.vt", fixation_example)
    expect run_command("held.vt --refresh {each("59.94", "60")} --memory 60MB").exit_code == 0
    long_show = "together \{ show fix for 120000ms"
    write_file("shown.vt", fixation_example.replace("hold fix \{", long_show))
    expect run_command("shown.vt --refresh 60 --memory 60MB").stderr.contains("232,320,000 bytes")
  })
}

const masking_example: [u8] = embed "../examples/masking.vt"

test "masking.vt compiles for the usual screens, with either rounding" with scenarios {
  with_machine(() => {
    write_file("masking.vt", concat([each("", "rounding steady "), masking_example]))
    refresh = each("50", "59.94", "60", "75", "120", "144")
    expect run_command("masking.vt --refresh {refresh} --memory 4MB").exit_code == 0
  })
}

test "every miss is told, once for all the repeats that share it" with scenarios {
  steps = """
    repeat 5 \{ show a for 110ms }
    show b for 500ms flicker 25Hz within 0.5Hz
    show c for 50ms flicker 10Hz
    pause 5ms
    """
  with_steps(steps, () => {
    expect run_command("t.vt --refresh 60 --memory 1MB") == refused(1, [
      "t.vt:2:12: show a: 110 ms would last 116.667 ms (7 frames), which isn't within 5% (3 times, first at 0 ms)",
      "t.vt:2:12: show a: 110 ms would last 100 ms (6 frames), which isn't within 5% (2 times, first at 110 ms)",
      "t.vt:3:1: show b: flicker of 25 Hz would be 30 Hz (2 frames a cycle), which isn't within 0.5 Hz (at 550 ms)",
      "t.vt:4:1: show c: it ends before its flicker of 10 Hz turns it off, which takes more than 3 frames (at 1050 ms)",
      "t.vt:5:1: pause: 5 ms gets no frames, as a frame lasts 16.667 ms (at 1100 ms)",
    ])
  })
}

test "steps on one line that miss alike are each told" with scenarios {
  with_steps("pause 40ms pause 10ms pause 40ms", () => {
    expect run_command("t.vt --refresh 60 --memory 1MB") == refused(1, [
      "t.vt:2:1: pause: 40 ms would last 33.333 ms (2 frames), which isn't within 5% (at 0 ms)",
      "t.vt:2:12: pause: 10 ms would last 16.667 ms (1 frame), which isn't within 5% (at 40 ms)",
      "t.vt:2:23: pause: 40 ms would last 33.333 ms (2 frames), which isn't within 5% (at 50 ms)",
    ])
  })
}

test "a drift needs two frames to move" with scenarios {
  two_frames = [
    `{"refresh_hz":60.000,"width":800,"height":600,"background":"#000000","frames":2,`,
    `"picture_bytes":1920000,"slots":2,"timing":[{"line":2,"shape":"dot","first_frame":0,`,
    `"frames":2,"start_ms":{"requested":0.000,"actual":0.000},`,
    `"duration_ms":{"requested":33.333,"actual":33.333}}],"pictures":[`,
    `[{"form":"circle","width":20,"height":20,"color":"#ffffff","x":-100,"y":0}],`,
    `[{"form":"circle","width":20,"height":20,"color":"#ffffff","x":0,"y":0}]],`,
    `"playback":[{"do":"load","picture":0,"slot":0},{"do":"load","picture":1,"slot":1},`,
    `{"do":"show","first_frame":0,"frames":1,"picture":0,"slot":0},`,
    `{"do":"show","first_frame":1,"frames":1,"picture":1,"slot":1}]}`,
  ]
  with_steps("show dot at -100,0 for 33.333ms drift to 100,0", canvas: "800x600", () => {
    expect run_command("t.vt --refresh 30 --memory 24MB") == refused(1, [
      "t.vt:2:1: show dot: it's on for only one frame, so its drift never moves (at 0 ms)",
    ])
    expect run_command("t.vt --refresh 60 --memory 24MB --json")
      == CommandResult { stdout: two_frames.join("") + "\n" }
  })
}

test "a drift that never moves is counted, and told beside its step's other misses" with scenarios {
  steps = """
    repeat 3 \{ show dot for 40ms within 1000% drift to 9,0 flicker 25Hz }
    show dot for 25ms drift to 0,9 flicker 10Hz
    """
  with_steps(steps, canvas: "800x600", () => {
    expect run_command("t.vt --refresh 50 --memory 24MB") == refused(1, [
      "t.vt:2:12: show dot: it's on for only one frame, so its drift never moves (3 times, first at 0 ms)",
      "t.vt:3:1: show dot: 25 ms would last 20 ms (1 frame), which isn't within 5% (at 120 ms)",
      "t.vt:3:1: show dot: it ends before its flicker of 10 Hz turns it off, which takes more than 3 frames (at 120 ms)",
      "t.vt:3:1: show dot: it's on for only one frame, so its drift never moves (at 120 ms)",
    ])
  })
}

test "a test that can't be read exits with 2" with scenarios {
  with_steps("show d for 1ms", () => {
    expect run_command("t.vt --refresh 60 --memory 1MB")
      == refused(2, ["t.vt:2:6: there's no shape named `d`"])
    expect run_command("x --refresh 60 --memory 1MB")
      == refused(2, [`vtframes: "x": no such file or folder`])
    write_file("long.vt", "canvas 1 repeat 86401 \{ pause 1000ms }")
    expect run_command("long.vt --refresh 60 --memory 1MB")
      == refused(2, ["long.vt: it lasts over 24 hours"])
  })
}

test "an unknown step is told what the steps are" with scenarios {
  with_steps(`keep fix { pause 100ms }`, () => {
    expect run_command("t.vt --refresh 60 --memory 1MB")
      == refused(2, ["t.vt:2:1: expected show, pause, sequence, together, repeat or hold"])
  })
}

test "a show that is off the canvas is a mistake in the test" with scenarios {
  with_steps("show dot at 409,0 for 100ms\nshow dot at 410,0 for 100ms", canvas: "800x600", () => {
    expect run_command("t.vt --refresh 60 --memory 24MB")
      == refused(2, ["t.vt:3:1: this show is wholly off the canvas, which is 800x600"])
  })
}

test "a screen that makes no sense exits with 2" with scenarios {
  with_steps("pause 1000ms", () => {
    expect run_command(
      "t.vt --refresh {each("0", "-60", "10001", "59.9401", "x")} --memory 1MB"
    ).exit_code == 2
    expect run_command("t.vt --refresh 60 --memory {each("-1", "lots", "0.5")}").exit_code == 2
    expect run_command("t.vt --refresh 60 --memory 1MB --load-time 0").exit_code == 2
    expect run_command("t.vt --refresh 60 --memory 1MB --load-time 1frame").exit_code == 2
    expect run_command(each("t.vt --refresh 60", "t.vt --memory 1MB")).exit_code == 2
  })
}

test "--out saves the list, and a refusal leaves the file alone" with scenarios {
  with_steps("show a for 50ms", () => {
    printed = run_command("t.vt --refresh 60 --memory 1MB").stdout
    expect run_command("t.vt --refresh 60 --memory 1MB -o list") == CommandResult {}
    expect read_file("list") == printed
    expect run_command("t.vt --refresh 75 --memory 1MB -o list").exit_code == 1
    expect read_file("list") == printed
  })
}

test "--out never overwrites the test, and exits with 3 if it can't be written" with scenarios {
  with_steps("show a for 50ms", () => {
    source = read_file("t.vt") else panic("with_steps wrote it")
    expect run_command("t.vt --refresh 60 --memory 1MB -o ./t.vt")
      == refused(2, ["vtframes: --out would overwrite the test"])
    expect read_file("t.vt") == source
    expect run_command("t.vt --refresh 60 --memory 1MB -o missing/list").exit_code == 3
  })
}

test "whatever fails, a saved list is the old one or the whole new one" with scenarios {
  with_steps("show a for 50ms", () => {
    write_file("list", "the old list")
    check_all_or_nothing("t.vt --refresh 60 --memory 1MB -o list")
  })
}

test "a reader that goes away ends the tool with 141" with scenarios {
  with_steps("pause 1000ms", () => {
    process = start_command("t.vt --refresh 60 --memory 1MB")
    process.close_output()
    expect process.wait_for_exit(1m) == 141
  })
}

test "a count of repeats that's too large lasts over 24 hours, however many digits it has"
    with scenarios {
  steps = each("pause 1ms", "pause 0.001ms", "show dot for 1 frame")
  with_machine(() => {
    counts = List.filled_by(30, more => "9".repeat(11 + more))
    for count in counts + ["9223372036854775807", "9223372036854775808", "1" + "0".repeat(1000)] {
      write_file("t.vt", "canvas 9 shape dot circle 1 red repeat {count} \{ {steps} }")
      expect run_command("t.vt --refresh 60 --memory 1MB")
        == refused(2, ["t.vt: it lasts over 24 hours"])
    }
  })
}

test "a count of repeats is told to be at least 1 if it's less, or isn't whole" with scenarios {
  count = each("0", "-1", "1.5", "-99999999999999999999", "99999999999999999999.5")
  with_steps("repeat {count} \{ pause 1ms }", () => {
    expect run_command("t.vt --refresh 60 --memory 1MB")
      == refused(2, ["t.vt:2:8: expected how many times to repeat, which is at least 1"])
  })
}
