// The whole list, as text and as JSON.
import server/scenarios { CommandResult, run_command, write_file }
import ../main { sample, with_machine, with_steps }

test "the list has the timing, the pictures and the order of play" with scenarios {
  expected = """
    screen    60 Hz, 16.667 ms a frame
    canvas    10x10 on #000000
    length    21 frames: requested 343.000 ms, actual 350.000 ms
    pictures  3, each taking 400 bytes and 50 ms to load
    memory    800 of 1,024 bytes, in 2 slots

    TIMING (ms)
                  first          requested   actual  requested    actual          requested  actual  frames
    line  event   frame  frames      start    start   duration  duration   error         Hz      Hz  on+off
       2  show a      0      13      0.000    0.000    210.000   216.667  +6.667      7.000   6.667     5+4
       3  pause      13       6    210.000  216.667    100.000   100.000       -
       5  show b     19       2    310.000  316.667     33.000    33.333  +0.333
       6  show c     19       1    310.000  316.667     16.667    16.667       -

    PICTURES (back to front)
    picture  shapes
          0  circle 1x1 #ff0000 at 0,0
          1  circle 2x2 #ff0000 at -3,0; circle 3x3 #ff0000 at 0,0
          2  circle 2x2 #ff0000 at 0,1

    PLAYBACK
    frame  frames  do
                   load picture 0 into slot 0
                   load picture 1 into slot 1
        0       5  show picture 0 from slot 0
        5       4  blank
        9       4  show picture 0 from slot 0
       13       6  pause
                   load picture 2 into slot 0
       19       1  show picture 1 from slot 1
       20       1  show picture 2 from slot 0

    """
  with_steps(sample, canvas: "10x10", () => {
    expect run_command("t.vt --refresh 60 --memory 1KiB --load-time 50")
      == CommandResult { stdout: expected }
  })
}

test "the JSON has the timing, the pictures and the order of play" with scenarios {
  expected = [
    `{"refresh_hz":60.000,"width":20,"height":5,"background":"#0a0b0c","frames":9,`,
    `"picture_bytes":400,"slots":1,"timing":[`,
    `{"line":2,"shape":"b","first_frame":0,"frames":3,`,
    `"start_ms":{"requested":0.000,"actual":0.000},`,
    `"duration_ms":{"requested":51.000,"actual":50.000},`,
    `"flicker":{"rate_hz":{"requested":20.500,"actual":20.000},"frames_on":2,"frames_off":1}},`,
    `{"line":3,"first_frame":3,"frames":6,"start_ms":{"requested":51.000,"actual":50.000},`,
    `"duration_ms":{"requested":100.000,"actual":100.000}}],`,
    `"pictures":[[{"form":"circle","width":2,"height":3,"color":"#ff0000","x":4,"y":-3}]],`,
    `"playback":[{"do":"load","picture":0,"slot":0},`,
    `{"do":"show","first_frame":0,"frames":2,"picture":0,"slot":0},`,
    `{"do":"blank","first_frame":2,"frames":1},{"do":"pause","first_frame":3,"frames":6}]}`,
  ]
  with_machine(() => {
    header = "canvas 20x5 background #0a0b0c shape b circle 2x3 red"
    write_file("t.vt", "{header}\nshow b at 4,-3 for 51ms flicker 20.5Hz\npause 100ms")
    expect run_command("t.vt --refresh 60 --memory 1MB --json")
      == CommandResult { stdout: expected.join("") + "\n" }
  })
}

test "shapes that look the same are one picture, and keep their own rows" with scenarios {
  source = [
    "// Twins make one picture.",
    "canvas 10",
    "background #0A0b0c",
    "shape a circle 2 red",
    "shape twin circle 2x2 #ff0000 // the same look",
    "show a for 30ms within 10ms",
    "show twin for 30ms within 10ms",
  ]
    .map(line => "{line}\r\n")
    .join("")
  expected = [
    `{"refresh_hz":50.000,"width":10,"height":10,"background":"#0a0b0c","frames":3,`,
    `"picture_bytes":400,"slots":1,"timing":[{"line":6,"shape":"a","first_frame":0,"frames":2,`,
    `"start_ms":{"requested":0.000,"actual":0.000},"duration_ms":{"requested":30.000,`,
    `"actual":40.000}},{"line":7,"shape":"twin","first_frame":2,"frames":1,`,
    `"start_ms":{"requested":30.000,"actual":40.000},"duration_ms":{"requested":30.000,`,
    `"actual":20.000}}],"pictures":[[{"form":"circle","width":2,"height":2,"color":"#ff0000",`,
    `"x":0,"y":0}]],"playback":[{"do":"load","picture":0,"slot":0},{"do":"show","first_frame":0,`,
    `"frames":3,"picture":0,"slot":0}]}`,
  ]
  with_machine(() => {
    write_file("t.vt", source)
    expect run_command("t.vt --refresh 50 --memory 400 --json")
      == CommandResult { stdout: expected.join("") + "\n" }
  })
}
