// What's said of timing that the screen can't honor.
import server/scenarios { CommandResult, run_command }
import ../main { refused, with_steps }

test "every miss is told, once for all the repeats that share it" with scenarios {
  steps = """
    repeat 5 \{ show a for 110ms }
    show b for 500ms flicker 25Hz within 0.5Hz
    show c for 50ms flicker 10Hz
    pause 5ms
    """
  with_steps(steps, () => {
    expect run_command("t.vt --refresh 60 --memory 1MB") == refused(1, [
      "t.vt:2:12: show a: 110 ms would last 116.667 ms (7 frames), which isn't within 5% (3 times, first at 0 ms)",
      "t.vt:2:12: show a: 110 ms would last 100 ms (6 frames), which isn't within 5% (2 times, first at 110 ms)",
      "t.vt:3:1: show b: flicker of 25 Hz would be 30 Hz (2 frames a cycle), which isn't within 0.5 Hz (at 550 ms)",
      "t.vt:4:1: show c: it ends before its flicker of 10 Hz turns it off, which takes more than 3 frames (at 1050 ms)",
      "t.vt:5:1: pause: 5 ms gets no frames, as a frame lasts 16.667 ms (at 1100 ms)",
    ])
  })
}

test "steps on one line that miss alike are each told" with scenarios {
  with_steps("pause 40ms pause 10ms pause 40ms", () => {
    expect run_command("t.vt --refresh 60 --memory 1MB") == refused(1, [
      "t.vt:2:1: pause: 40 ms would last 33.333 ms (2 frames), which isn't within 5% (at 0 ms)",
      "t.vt:2:12: pause: 10 ms would last 16.667 ms (1 frame), which isn't within 5% (at 40 ms)",
      "t.vt:2:23: pause: 40 ms would last 33.333 ms (2 frames), which isn't within 5% (at 50 ms)",
    ])
  })
}

test "a drift needs two frames to move" with scenarios {
  two_frames = [
    `{"refresh_hz":60.000,"width":800,"height":600,"background":"#000000","frames":2,`,
    `"picture_bytes":1920000,"slots":2,"timing":[{"line":2,"shape":"dot","first_frame":0,`,
    `"frames":2,"start_ms":{"requested":0.000,"actual":0.000},`,
    `"duration_ms":{"requested":33.333,"actual":33.333}}],"pictures":[`,
    `[{"form":"circle","width":20,"height":20,"color":"#ffffff","x":-100,"y":0}],`,
    `[{"form":"circle","width":20,"height":20,"color":"#ffffff","x":0,"y":0}]],`,
    `"playback":[{"do":"load","picture":0,"slot":0},{"do":"load","picture":1,"slot":1},`,
    `{"do":"show","first_frame":0,"frames":1,"picture":0,"slot":0},`,
    `{"do":"show","first_frame":1,"frames":1,"picture":1,"slot":1}]}`,
  ]
  with_steps("show dot at -100,0 for 33.333ms drift to 100,0", canvas: "800x600", () => {
    expect run_command("t.vt --refresh 30 --memory 24MB") == refused(1, [
      "t.vt:2:1: show dot: it's on for only one frame, so its drift never moves (at 0 ms)",
    ])
    expect run_command("t.vt --refresh 60 --memory 24MB --json")
      == CommandResult { stdout: two_frames.join("") + "\n" }
  })
}

test "a drift that never moves is counted, and told beside its step's other misses" with scenarios {
  steps = """
    repeat 3 \{ show dot for 40ms within 1000% drift to 9,0 flicker 25Hz }
    show dot for 25ms drift to 0,9 flicker 10Hz
    """
  with_steps(steps, canvas: "800x600", () => {
    expect run_command("t.vt --refresh 50 --memory 24MB") == refused(1, [
      "t.vt:2:12: show dot: it's on for only one frame, so its drift never moves (3 times, first at 0 ms)",
      "t.vt:3:1: show dot: 25 ms would last 20 ms (1 frame), which isn't within 5% (at 120 ms)",
      "t.vt:3:1: show dot: it ends before its flicker of 10 Hz turns it off, which takes more than 3 frames (at 120 ms)",
      "t.vt:3:1: show dot: it's on for only one frame, so its drift never moves (at 120 ms)",
    ])
  })
}

test "two flickers that miss in different ways are each told" with scenarios {
  with_steps("show a for 500ms flicker 25Hz within 0.5Hz\nshow b for 50ms flicker 10Hz", () => {
    expect run_command("t.vt --refresh 60 --memory 1MB") == refused(1, [
      "t.vt:2:1: show a: flicker of 25 Hz would be 30 Hz (2 frames a cycle), which isn't within 0.5 Hz (at 0 ms)",
      "t.vt:3:1: show b: it ends before its flicker of 10 Hz turns it off, which takes more than 3 frames (at 500 ms)",
    ])
  })
}
