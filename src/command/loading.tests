// What fits in the memory, and what there's time to load.
import server/scenarios { CommandResult, read_file, run_command, write_file }
import ../main { refused, sample, with_steps }

test "a screen with too little memory or too slow a load is refused" with scenarios {
  with_steps(sample, canvas: "10x10", () => {
    expect run_command("t.vt --refresh 60 --memory 799") == refused(1, [
      "t.vt:5:3: too little memory: from here (frame 19) to the next pause, the test shows 2 pictures in 800 bytes, and the screen has 799",
    ])
    expect run_command("t.vt --refresh 60 --memory 800 --load-time 101") == refused(1, [
      "t.vt:5:3: too little time to load: the pauses before here (frame 19) leave 1 picture unloaded, so they have to be longer, or the memory larger",
    ])
    expect run_command("t.vt --refresh 60 --memory 1200 --load-time 101").exit_code == 0
  })
}

test "one pause may replace well over a hundred pictures" with scenarios {
  steps = """
    show dot at -300,-100 for 1000ms drift to 300,-100
    pause 1000ms
    show dot at -300,100 for 1000ms drift to 300,100
    """
  with_steps(steps, canvas: "800x600", () => {
    expect run_command("t.vt --refresh 144 --memory 280MB -o list.txt") == CommandResult {}
  })
}

test "a probe is loaded before fifty quick flashes, if there's no time between them"
    with scenarios {
  steps = """
    shape cue cross 24 white
    shape probe triangle 40 red
    show cue for 500ms
    pause 1000ms
    repeat 50 \{ show dot for 50ms pause 50ms }
    show probe for 500ms
    """
  with_steps(steps, canvas: "800x600", () => {
    expect run_command("t.vt --refresh 60 --memory 4MB --load-time 100 -o list.txt")
      == CommandResult {}
  })
}

test "a shape takes no memory while it's off the canvas" with scenarios {
  expected = [
    `{"refresh_hz":60.000,"width":100,"height":100,"background":"#000000","frames":6,`,
    `"picture_bytes":40000,"slots":3,"timing":[{"line":3,"shape":"dot","first_frame":0,`,
    `"frames":6,"start_ms":{"requested":0.000,"actual":0.000},`,
    `"duration_ms":{"requested":100.000,"actual":100.000}}],"pictures":[`,
    `[{"form":"circle","width":20,"height":20,"color":"#ffffff","x":-30,"y":0}],`,
    `[{"form":"circle","width":20,"height":20,"color":"#ffffff","x":0,"y":0}],`,
    `[{"form":"circle","width":20,"height":20,"color":"#ffffff","x":30,"y":0}]],`,
    `"playback":[{"do":"load","picture":0,"slot":0},{"do":"load","picture":1,"slot":1},`,
    `{"do":"load","picture":2,"slot":2},{"do":"blank","first_frame":0,"frames":3},`,
    `{"do":"show","first_frame":3,"frames":1,"picture":0,"slot":0},`,
    `{"do":"show","first_frame":4,"frames":1,"picture":1,"slot":1},`,
    `{"do":"show","first_frame":5,"frames":1,"picture":2,"slot":2}]}`,
  ]
  with_steps("show dot at -600,0 for 500ms drift to 600,0", canvas: "800x600", () => {
    expect run_command("t.vt --refresh 60 --memory 48MB -o list.txt") == CommandResult {}
    expect read_file("list.txt") is some(list) and list.contains("pictures  21, ")

    header = "canvas 100x100\nshape dot circle 20 white"
    write_file("t.vt", "{header}\nshow dot at -120,0 for 100ms drift to 60,0")
    expect run_command("t.vt --refresh 60 --memory 120000 --json")
      == CommandResult { stdout: expected.join("") + "\n" }
  })
}
