// Shapes that a `hold` keeps up: how they're listed, and what loads under them.
import server/scenarios { CommandResult, run_command, write_file }
import ../main { refused, with_machine, with_steps }
import ../model_text

test "a picture loads while a held cross stays up" with scenarios {
  steps = """
    hold fix \{
      show dot at -30,0 for 50ms
      pause 100ms
      show dot at 30,0 for 50ms
    }
    """
  expected = """
    screen    60 Hz, 16.667 ms a frame
    canvas    100x100 on #000000
    length    12 frames: requested 200.000 ms, actual 200.000 ms
    pictures  3, each taking 40,000 bytes and one frame to load
    memory    80,000 of 80,000 bytes, in 2 slots

    TIMING (ms)
                    first          requested   actual  requested    actual
    line  event     frame  frames      start    start   duration  duration  error
       2  hold fix      0      12      0.000    0.000    200.000   200.000      -
       3  show dot      0       3      0.000    0.000     50.000    50.000      -
       4  pause         3       6     50.000   50.000    100.000   100.000      -
       5  show dot      9       3    150.000  150.000     50.000    50.000      -

    PICTURES (back to front)
    picture  shapes
          0  circle 20x20 #ffffff at -30,0; cross 10x10 #ffffff at 0,0
          1  cross 10x10 #ffffff at 0,0
          2  circle 20x20 #ffffff at 30,0; cross 10x10 #ffffff at 0,0

    PLAYBACK
    frame  frames  do
                   load picture 0 into slot 0
                   load picture 1 into slot 1
        0       3  show picture 0 from slot 0
        3       6  pause on picture 1 from slot 1
                   load picture 2 into slot 0
        9       3  show picture 2 from slot 0

    """
  with_steps(steps, () => {
    expect run_command("t.vt --refresh 60 --memory 80000") == CommandResult { stdout: expected }
  })
}

test "the JSON marks a hold's row, and gives a pause's picture and slot" with scenarios {
  steps = """
    hold fix at 0,20 \{
      show dot for 100ms flicker 10Hz
      pause 100ms
    }
    pause 50ms
    """
  expected = [
    `{"refresh_hz":60.000,"width":100,"height":100,"background":"#000000","frames":15,`,
    `"picture_bytes":40000,"slots":2,"timing":[{"line":2,"shape":"fix","held":true,`,
    `"first_frame":0,"frames":12,"start_ms":{"requested":0.000,"actual":0.000},`,
    `"duration_ms":{"requested":200.000,"actual":200.000}},{"line":3,"shape":"dot",`,
    `"first_frame":0,"frames":6,"start_ms":{"requested":0.000,"actual":0.000},`,
    `"duration_ms":{"requested":100.000,"actual":100.000},`,
    `"flicker":{"rate_hz":{"requested":10.000,"actual":10.000},"frames_on":3,"frames_off":3}},`,
    `{"line":4,"first_frame":6,"frames":6,"start_ms":{"requested":100.000,"actual":100.000},`,
    `"duration_ms":{"requested":100.000,"actual":100.000}},{"line":6,"first_frame":12,`,
    `"frames":3,"start_ms":{"requested":200.000,"actual":200.000},`,
    `"duration_ms":{"requested":50.000,"actual":50.000}}],"pictures":[[{"form":"circle",`,
    `"width":20,"height":20,"color":"#ffffff","x":0,"y":0},{"form":"cross","width":10,`,
    `"height":10,"color":"#ffffff","x":0,"y":20}],[{"form":"cross","width":10,"height":10,`,
    `"color":"#ffffff","x":0,"y":20}]],"playback":[{"do":"load","picture":0,"slot":0},`,
    `{"do":"load","picture":1,"slot":1},{"do":"show","first_frame":0,"frames":3,"picture":0,`,
    `"slot":0},{"do":"show","first_frame":3,"frames":3,"picture":1,"slot":1},{"do":"pause",`,
    `"first_frame":6,"frames":6,"picture":1,"slot":1},{"do":"pause","first_frame":12,`,
    `"frames":3}]}`,
  ]
  with_steps(steps, () => {
    expect run_command("t.vt --refresh 60 --memory 80000 --json")
      == CommandResult { stdout: expected.join("") + "\n" }
  })
}

test "a hold's row comes before its steps' rows, and after those written earlier" with scenarios {
  with_steps(`together { pause 50ms hold a { hold b { show c for 50ms } } }`, () => {
    listed = model_text.squeezed(run_command("t.vt --refresh 60 --memory 1MB").stdout)
    expect listed[9..13] == ["pause", "hold a", "hold b", "show c"].map(
      event => "2 {event} 0 3 0.000 0.000 50.000 50.000 -"
    )
  })
}

test "drifts under a held cross take just one picture more than they do alone" with scenarios {
  steps = """
    shape fix cross 24 white
    hold fix \{
      repeat 20 \{
        pause 1000ms
        show dot at -200,-100 for 500ms drift to 200,-100
        pause 1000ms
        show dot at 200,100 for 500ms drift to -200,100
        pause 1000ms
        show dot at -100,200 for 500ms drift to -100,-200
        pause 1000ms
        show dot at 100,-200 for 500ms drift to 100,200
      }
    }
    """
  with_machine(() => {
    write_file("t.vt", "canvas 800x600\nshape dot circle 40 white\n{steps}")
    expect run_command("t.vt --refresh 60 --memory 59520000 -o list.txt") == CommandResult {}
    expect run_command("t.vt --refresh 60 --memory 59519999").exit_code == 1
  })
}

test "a load can't be split where a held shape appears" with scenarios {
  steps = """
    show dot at -30,0 for 50ms
    pause 50ms
    hold fix \{
      pause 50ms
      show dot for 50ms
    }
    """
  with_steps(steps, () => {
    expect run_command("t.vt --refresh 60 --memory 80000 --load-time 80") == refused(1, [
      "t.vt:6:3: too little time to load: the pauses before here (frame 9) leave 1 picture unloaded, so they have to be longer, or the memory larger",
    ])
  })
}

test "a load may go on from one hold to the next, if the picture stays the same" with scenarios {
  steps = """
    hold fix \{ show dot at -30,0 for 50ms pause 50ms }
    hold fix \{ pause 50ms show dot for 50ms }
    """
  with_steps(steps, () => {
    expect run_command("t.vt --refresh 60 --memory 80000 --load-time 80 -o list.txt")
      == CommandResult {}
  })
}

test "a refusal for memory points to a show that begins, or else a hold that begins or ends"
    with scenarios {
  text = "too little memory: from here (frame 6) to the next pause, the test shows 2 pictures in 80,000 bytes, and the screen has 40,000"
  (steps, place) = each(
    ("hold fix \{ pause 100ms }\nhold dot \{ pause 100ms }", "3:1"),
    ("hold fix \{ pause 100ms }\nhold dot \{ hold fix \{ pause 100ms } }", "3:1"),
    ("hold fix \{ pause 100ms }\nhold dot \{ show dot for 100ms }", "3:12"),
    ("hold fix \{\nhold dot \{ pause 100ms } pause 100ms }", "3:1"),
  )
  with_steps(steps, () => {
    expect run_command("t.vt --refresh 60 --memory 40000") == refused(1, ["t.vt:{place}: {text}"])
  })
}

test "a hold that is off the canvas is a mistake in the test" with scenarios {
  with_steps(`hold fix at 55,0 { pause 100ms }`, () => {
    expect run_command("t.vt --refresh 60 --memory 80000")
      == refused(2, ["t.vt:2:1: this hold is wholly off the canvas, which is 100x100"])
  })
}

test "nested holds stay up while a show flickers off, and end one by one" with scenarios {
  source = """
    canvas 10x10
    shape a circle 2 red
    shape b cross 4 white
    shape c triangle 6 blue
    shape d rectangle 8x2 yellow
    hold a \{
      hold b at 1,-1 \{
        show c for 10 frames flicker 12Hz
        pause 50ms
      }
      pause 50ms
    }
    """
  expected = """
    screen    60 Hz, 16.667 ms a frame
    canvas    10x10 on #000000
    length    16 frames: requested 266.667 ms, actual 266.667 ms
    pictures  3, each taking 400 bytes and one frame to load
    memory    1,200 of 1,000,000 bytes, in 3 slots

    TIMING (ms)
                  first          requested   actual  requested    actual         requested  actual  frames
    line  event   frame  frames      start    start   duration  duration  error         Hz      Hz  on+off
       6  hold a      0      16      0.000    0.000    266.667   266.667      -
       7  hold b      0      13      0.000    0.000    216.667   216.667      -
       8  show c      0      10      0.000    0.000    166.667   166.667      -     12.000  12.000     3+2
       9  pause      10       3    166.667  166.667     50.000    50.000      -
      11  pause      13       3    216.667  216.667     50.000    50.000      -

    PICTURES (back to front)
    picture  shapes
          0  triangle 6x6 #0000ff at 0,0; cross 4x4 #ffffff at 1,-1; circle 2x2 #ff0000 at 0,0
          1  cross 4x4 #ffffff at 1,-1; circle 2x2 #ff0000 at 0,0
          2  circle 2x2 #ff0000 at 0,0

    PLAYBACK
    frame  frames  do
                   load picture 0 into slot 0
                   load picture 1 into slot 1
                   load picture 2 into slot 2
        0       3  show picture 0 from slot 0
        3       2  show picture 1 from slot 1
        5       3  show picture 0 from slot 0
        8       2  show picture 1 from slot 1
       10       3  pause on picture 1 from slot 1
       13       3  pause on picture 2 from slot 2

    """
  with_machine(() => {
    write_file("t.vt", source)
    expect run_command("t.vt --refresh 60 --memory 1MB") == CommandResult { stdout: expected }
  })
}
