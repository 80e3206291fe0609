// How many flashes a flicker gets.
import server/scenarios { CommandResult, run_command, write_file }
import ../main { document_at, played, refused, row_frames, with_machine, with_steps }

test "a flicker that has had its flashes stays off in a last cycle that's cut short"
    with scenarios {
  with_steps(`repeat 3 { show dot for 200ms flicker 10Hz pause 1000ms }`, () => {
    document = document_at("144")
    expect row_frames(document) == "29 144 29 144 28 144"
    expect played(document)
      == [8, 8, 7].map(last => "0:7 blank:7 0:7 blank:{last} pause:144").join(" ")
  })
}

test "a flicker's last cycle that's cut short still flashes if that flash was asked for"
    with scenarios {
  steps = """
    show dot for 220ms flicker 10Hz
    pause 500ms
    hold fix \{ show dot for 1000ms at 30,0 flicker 10Hz pause 500ms }
    """
  with_steps(steps, () => {
    document = document_at("144")
    expect row_frames(document) == "32 72 216 144 72"
    expect played(document)
      == "0:7 blank:7 0:7 blank:7 0:4 pause:72 " + "1:7 2:7 ".repeat(9) + "1:7 2:11 2:72"
  })
}

test "a long flicker gains or loses whole cycles" with scenarios {
  (rate, refresh, flashes) = each((10, "144", 102), (7, "60", 67))
  with_steps("show dot for 10000ms flicker {rate}Hz", () => {
    expect document_at(refresh).playback.count(step => step.verb is :show) == flashes
  })
}

test "a drift isn't seen to move in a last cycle that stays off" with scenarios {
  // The show gets three frames, and asks for one flash.
  steps = """
    duration tolerance 20ms pause 20ms
    show dot for 40ms drift to 9,0 flicker 25Hz within 5Hz
    """
  with_steps(steps, () => {
    expect run_command("t.vt --refresh 60 --memory 1MB") == refused(1, [
      "t.vt:3:1: show dot: it's on for only one frame, so its drift never moves (at 20 ms)",
    ])
  })
}

test "a flicker's last cycle that's cut short stays off, even if it loses only an off frame"
    with scenarios {
  source = """
    canvas 10x10
    shape a circle 2 red
    shape b cross 4 white
    shape c triangle 6 blue
    shape d rectangle 8x2 yellow
    show a for 17 frames flicker 17.6Hz within 3Hz
    """
  expected = [
    `{"refresh_hz":60.000,"width":10,"height":10,"background":"#000000","frames":17,`,
    `"picture_bytes":400,"slots":1,"timing":[{"line":6,"shape":"a","first_frame":0,"frames":17,`,
    `"start_ms":{"requested":0.000,"actual":0.000},"duration_ms":{"requested":283.333,`,
    `"actual":283.333},"flicker":{"rate_hz":{"requested":17.600,"actual":20.000},"frames_on":2,`,
    `"frames_off":1}}],"pictures":[[{"form":"circle","width":2,"height":2,"color":"#ff0000",`,
    `"x":0,"y":0}]],"playback":[{"do":"load","picture":0,"slot":0},{"do":"show","first_frame":0,`,
    `"frames":2,"picture":0,"slot":0},{"do":"blank","first_frame":2,"frames":1},{"do":"show",`,
    `"first_frame":3,"frames":2,"picture":0,"slot":0},{"do":"blank","first_frame":5,"frames":1},`,
    `{"do":"show","first_frame":6,"frames":2,"picture":0,"slot":0},{"do":"blank","first_frame":8,`,
    `"frames":1},{"do":"show","first_frame":9,"frames":2,"picture":0,"slot":0},{"do":"blank",`,
    `"first_frame":11,"frames":1},{"do":"show","first_frame":12,"frames":2,"picture":0,"slot":0},`,
    `{"do":"blank","first_frame":14,"frames":3}]}`,
  ]
  with_machine(() => {
    write_file("t.vt", source)
    expect run_command("t.vt --refresh 60 --memory 400 --json")
      == CommandResult { stdout: expected.join("") + "\n" }
  })
}
