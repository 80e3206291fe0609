// Shows and pauses whose durations are in frames.
import server/scenarios { CommandResult, run_command }
import ../main { refused, with_steps }

const masked_flash = """
  hold fix \{
    pause 500ms
    show dot for 1 frame
    pause 2 frames
    show mask for 100ms
  }
  """

test "a step in frames is listed in milliseconds" with scenarios {
  expected = """
    screen    60 Hz, 16.667 ms a frame
    canvas    100x100 on #000000
    length    39 frames: requested 650.000 ms, actual 650.000 ms
    pictures  3, each taking 40,000 bytes and one frame to load
    memory    120,000 of 1,000,000 bytes, in 3 slots

    TIMING (ms)
                     first          requested   actual  requested    actual
    line  event      frame  frames      start    start   duration  duration  error
       2  hold fix       0      39      0.000    0.000    650.000   650.000      -
       3  pause          0      30      0.000    0.000    500.000   500.000      -
       4  show dot      30       1    500.000  500.000     16.667    16.667      -
       5  pause         31       2    516.667  516.667     33.333    33.333      -
       6  show mask     33       6    550.000  550.000    100.000   100.000      -

    PICTURES (back to front)
    picture  shapes
          0  cross 10x10 #ffffff at 0,0
          1  circle 20x20 #ffffff at 0,0; cross 10x10 #ffffff at 0,0
          2  rectangle 40x40 #808080 at 0,0; cross 10x10 #ffffff at 0,0

    PLAYBACK
    frame  frames  do
                   load picture 0 into slot 0
                   load picture 1 into slot 1
                   load picture 2 into slot 2
        0      30  pause on picture 0 from slot 0
       30       1  show picture 1 from slot 1
       31       2  pause on picture 0 from slot 0
       33       6  show picture 2 from slot 2

    """
  with_steps(masked_flash, () => {
    expect run_command("t.vt --refresh 60 --memory 1MB") == CommandResult { stdout: expected }
  })
}

test "a step in frames is shorter on a faster screen" with scenarios {
  expected = [
    `{"refresh_hz":125.000,"width":100,"height":100,"background":"#000000","frames":78,`,
    `"picture_bytes":40000,"slots":3,"timing":[{"line":2,"shape":"fix","held":true,`,
    `"first_frame":0,"frames":78,"start_ms":{"requested":0.000,"actual":0.000},`,
    `"duration_ms":{"requested":624.000,"actual":624.000}},{"line":3,"first_frame":0,"frames":63,`,
    `"start_ms":{"requested":0.000,"actual":0.000},"duration_ms":{"requested":500.000,`,
    `"actual":504.000}},{"line":4,"shape":"dot","first_frame":63,"frames":1,`,
    `"start_ms":{"requested":500.000,"actual":504.000},"duration_ms":{"requested":8.000,`,
    `"actual":8.000}},{"line":5,"first_frame":64,"frames":2,"start_ms":{"requested":508.000,`,
    `"actual":512.000},"duration_ms":{"requested":16.000,"actual":16.000}},{"line":6,`,
    `"shape":"mask","first_frame":66,"frames":12,"start_ms":{"requested":524.000,`,
    `"actual":528.000},"duration_ms":{"requested":100.000,"actual":96.000}}],`,
    `"pictures":[[{"form":"cross","width":10,"height":10,"color":"#ffffff","x":0,"y":0}],`,
    `[{"form":"circle","width":20,"height":20,"color":"#ffffff","x":0,"y":0},{"form":"cross",`,
    `"width":10,"height":10,"color":"#ffffff","x":0,"y":0}],[{"form":"rectangle","width":40,`,
    `"height":40,"color":"#808080","x":0,"y":0},{"form":"cross","width":10,"height":10,`,
    `"color":"#ffffff","x":0,"y":0}]],"playback":[{"do":"load","picture":0,"slot":0},`,
    `{"do":"load","picture":1,"slot":1},{"do":"load","picture":2,"slot":2},{"do":"pause",`,
    `"first_frame":0,"frames":63,"picture":0,"slot":0},{"do":"show","first_frame":63,"frames":1,`,
    `"picture":1,"slot":1},{"do":"pause","first_frame":64,"frames":2,"picture":0,"slot":0},`,
    `{"do":"show","first_frame":66,"frames":12,"picture":2,"slot":2}]}`,
  ]
  with_steps(masked_flash, () => {
    expect run_command("t.vt --refresh 125 --memory 1MB --json")
      == CommandResult { stdout: expected.join("") + "\n" }
  })
}

test "frames mix with milliseconds in any block" with scenarios {
  steps = """
    pause 25ms within 5ms
    repeat 2 \{
      together \{
        show mask for 60ms
        show dot for 4frames drift to 8,0 flicker 25Hz
      }
      pause 1 frames
    }
    """
  expected = """
    screen    50 Hz, 20 ms a frame
    canvas    100x100 on #000000
    length    11 frames: requested 225.000 ms, actual 220.000 ms
    pictures  3, each taking 40,000 bytes and one frame to load
    memory    120,000 of 1,000,000 bytes, in 3 slots

    TIMING (ms)
                     first          requested   actual  requested    actual          requested  actual  frames
    line  event      frame  frames      start    start   duration  duration   error         Hz      Hz  on+off
       2  pause          0       1      0.000    0.000     25.000    20.000  -5.000
       5  show mask      1       3     25.000   20.000     60.000    60.000       -
       6  show dot       1       4     25.000   20.000     80.000    80.000       -     25.000  25.000     1+1
       8  pause          5       1    105.000  100.000     20.000    20.000       -
       5  show mask      6       3    125.000  120.000     60.000    60.000       -
       6  show dot       6       4    125.000  120.000     80.000    80.000       -     25.000  25.000     1+1
       8  pause         10       1    205.000  200.000     20.000    20.000       -

    PICTURES (back to front)
    picture  shapes
          0  rectangle 40x40 #808080 at 0,0; circle 20x20 #ffffff at 0,0
          1  rectangle 40x40 #808080 at 0,0
          2  rectangle 40x40 #808080 at 0,0; circle 20x20 #ffffff at 4,0

    PLAYBACK
    frame  frames  do
                   load picture 0 into slot 0
                   load picture 1 into slot 1
                   load picture 2 into slot 2
        0       1  pause
        1       1  show picture 0 from slot 0
        2       1  show picture 1 from slot 1
        3       1  show picture 2 from slot 2
        4       1  blank
        5       1  pause
        6       1  show picture 0 from slot 0
        7       1  show picture 1 from slot 1
        8       1  show picture 2 from slot 2
        9       1  blank
       10       1  pause

    """
  with_steps(steps, () => {
    expect run_command("t.vt --refresh 50 --memory 1MB") == CommandResult { stdout: expected }
  })
}

test "a step in frames that misses is told in milliseconds" with scenarios {
  with_steps("show dot for 1 frame drift to 30,0", () => {
    expect run_command("t.vt --refresh 60 --memory 1MB") == refused(1, [
      "t.vt:2:1: show dot: it's on for only one frame, so its drift never moves (at 0 ms)",
    ])
  })
}

test "part of a frame, a tolerance on frames and over a day of them are mistakes" with scenarios {
  (steps, message) = each(
    (
      "show dot for 1.5 frames",
      "t.vt:2:14: expected a whole number of frames, at least 1, and at most 24 hours",
    ),
    (
      "show dot for 2 frames\npause 3 frames within 5%",
      "t.vt:3:16: a duration in frames takes no `within`, as it's exact",
    ),
    ("show dot for 20ms\nrepeat 2 \{ pause 2160000 frames }", "t.vt: it lasts over 24 hours"),
  )
  with_steps(steps, () => {
    expect run_command("t.vt --refresh 50 --memory 1MB") == refused(2, [message])
  })
}
