// What fits in the memory, and what there's time to load.
import server/scenarios { CommandResult, read_file, run_command, write_file }
import ../main { refused, sample, with_machine, with_steps }

test "a screen with too little memory or too slow a load is refused" with scenarios {
  with_steps(sample, canvas: "10x10", () => {
    expect run_command("t.vt --refresh 60 --memory 799") == refused(1, [
      "t.vt:5:3: too little memory: from here (frame 19) to the next pause, the test shows 2 pictures in 800 bytes, and the screen has 799",
    ])
    expect run_command("t.vt --refresh 60 --memory 800 --load-time 101") == refused(1, [
      "t.vt:5:3: too little time to load: the pauses before here (frame 19) leave 1 picture unloaded, so they have to be longer, or the memory larger",
    ])
    expect run_command("t.vt --refresh 60 --memory 1200 --load-time 101").exit_code == 0
  })
}

test "one pause may replace well over a hundred pictures" with scenarios {
  steps = """
    show dot at -300,-100 for 1000ms drift to 300,-100
    pause 1000ms
    show dot at -300,100 for 1000ms drift to 300,100
    """
  with_steps(steps, canvas: "800x600", () => {
    expect run_command("t.vt --refresh 144 --memory 280MB -o list.txt") == CommandResult {}
  })
}

test "a probe is loaded before fifty quick flashes, if there's no time between them"
    with scenarios {
  steps = """
    shape cue cross 24 white
    shape probe triangle 40 red
    show cue for 500ms
    pause 1000ms
    repeat 50 \{ show dot for 50ms pause 50ms }
    show probe for 500ms
    """
  with_steps(steps, canvas: "800x600", () => {
    expect run_command("t.vt --refresh 60 --memory 4MB --load-time 100 -o list.txt")
      == CommandResult {}
  })
}

test "a shape takes no memory while it's off the canvas" with scenarios {
  expected = [
    `{"refresh_hz":60.000,"width":100,"height":100,"background":"#000000","frames":6,`,
    `"picture_bytes":40000,"slots":3,"timing":[{"line":3,"shape":"dot","first_frame":0,`,
    `"frames":6,"start_ms":{"requested":0.000,"actual":0.000},`,
    `"duration_ms":{"requested":100.000,"actual":100.000}}],"pictures":[`,
    `[{"form":"circle","width":20,"height":20,"color":"#ffffff","x":-30,"y":0}],`,
    `[{"form":"circle","width":20,"height":20,"color":"#ffffff","x":0,"y":0}],`,
    `[{"form":"circle","width":20,"height":20,"color":"#ffffff","x":30,"y":0}]],`,
    `"playback":[{"do":"load","picture":0,"slot":0},{"do":"load","picture":1,"slot":1},`,
    `{"do":"load","picture":2,"slot":2},{"do":"blank","first_frame":0,"frames":3},`,
    `{"do":"show","first_frame":3,"frames":1,"picture":0,"slot":0},`,
    `{"do":"show","first_frame":4,"frames":1,"picture":1,"slot":1},`,
    `{"do":"show","first_frame":5,"frames":1,"picture":2,"slot":2}]}`,
  ]
  with_steps("show dot at -600,0 for 500ms drift to 600,0", canvas: "800x600", () => {
    expect run_command("t.vt --refresh 60 --memory 48MB -o list.txt") == CommandResult {}
    expect read_file("list.txt") is some(list) and list.contains("pictures  21, ")

    header = "canvas 100x100\nshape dot circle 20 white"
    write_file("t.vt", "{header}\nshow dot at -120,0 for 100ms drift to 60,0")
    expect run_command("t.vt --refresh 60 --memory 120000 --json")
      == CommandResult { stdout: expected.join("") + "\n" }
  })
}

test "a long pause loads for a later one that's too short" with scenarios {
  source = """
    canvas 10x10
    shape a circle 2 red
    shape b cross 4 white
    shape c triangle 6 blue
    shape d rectangle 8x2 yellow
    show a for 40ms
    show b for 40ms
    pause 100ms
    show c for 40ms
    pause 40ms
    show d for 40ms
    """
  expected = """
    screen    50 Hz, 20 ms a frame
    canvas    10x10 on #000000
    length    15 frames: requested 300.000 ms, actual 300.000 ms
    pictures  4, each taking 400 bytes and 50 ms to load
    memory    800 of 1,024 bytes, in 2 slots

    TIMING (ms)
                  first          requested   actual  requested    actual
    line  event   frame  frames      start    start   duration  duration  error
       6  show a      0       2      0.000    0.000     40.000    40.000      -
       7  show b      2       2     40.000   40.000     40.000    40.000      -
       8  pause       4       5     80.000   80.000    100.000   100.000      -
       9  show c      9       2    180.000  180.000     40.000    40.000      -
      10  pause      11       2    220.000  220.000     40.000    40.000      -
      11  show d     13       2    260.000  260.000     40.000    40.000      -

    PICTURES (back to front)
    picture  shapes
          0  circle 2x2 #ff0000 at 0,0
          1  cross 4x4 #ffffff at 0,0
          2  triangle 6x6 #0000ff at 0,0
          3  rectangle 8x2 #ffff00 at 0,0

    PLAYBACK
    frame  frames  do
                   load picture 0 into slot 0
                   load picture 1 into slot 1
        0       2  show picture 0 from slot 0
        2       2  show picture 1 from slot 1
        4       5  pause
                   load picture 2 into slot 1
                   load picture 3 into slot 0
        9       2  show picture 2 from slot 1
       11       2  pause
       13       2  show picture 3 from slot 0

    """
  with_machine(() => {
    write_file("t.vt", source)
    expect run_command("t.vt --refresh 50 --memory 1KiB --load-time 50")
      == CommandResult { stdout: expected }
  })
}
