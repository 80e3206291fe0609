// These tests run the real main on a simulated machine.
import server/scenarios { CommandResult, run_command, start_command, write_file }
import ./samples

// Runs a scene on a machine where t.vt has these steps, beginning on its line 2.
fn with_steps(steps: Str, scene: fn()) {
  scenarios.run(main, autostart: false, files: [("t.vt", samples.header + steps)], scene)
}

fn refused(exit_code: u8, lines: [Str]) -> CommandResult {
  CommandResult { exit_code, stderr: lines.join("\n") + "\n" }
}

test "requested and actual timing are side by side" with scenarios {
  with_steps("show a for 510ms flicker 7Hz\npause 100ms", () => {
    expect run_command("t.vt --refresh 60").stdout.contains("""
      TIMING (ms)
                    first          requested   actual  requested    actual          requested  actual  frames
      line  event   frame  frames      start    start   duration  duration   error         Hz      Hz  on+off
         2  show a      0      31      0.000    0.000    510.000   516.667  +6.667      7.000   6.667     5+4
         3  pause      31       6    510.000  516.667    100.000   100.000       -
      """)
  })
}

test "every miss is told, once for all the repeats that share it" with scenarios {
  steps = """
    repeat 5 \{ show a for 110ms }
    show b for 500ms flicker 25Hz within 0.5Hz
    show c for 50ms flicker 10Hz
    pause 5ms
    """
  with_steps(steps, () => {
    expect run_command("t.vt --refresh 60") == refused(1, [
      "t.vt:2:12: show a: 110 ms would last 116.667 ms (7 frames), which isn't within 5% (3 times, first at 0 ms)",
      "t.vt:2:12: show a: 110 ms would last 100 ms (6 frames), which isn't within 5% (2 times, first at 110 ms)",
      "t.vt:3:1: show b: flicker of 25 Hz would be 30 Hz (2 frames a cycle), which isn't within 0.5 Hz (at 550 ms)",
      "t.vt:4:1: show c: it ends before its flicker of 10 Hz turns it off, which takes more than 3 frames (at 1050 ms)",
      "t.vt:5:1: pause: 5 ms gets no frames, as a frame lasts 16.667 ms (at 1100 ms)",
    ])
  })
}

test "a test that can't be read exits with 2" with scenarios {
  with_steps("show d for 1ms", () => {
    expect run_command("t.vt --refresh 60") == refused(2, ["t.vt:2:6: there's no shape named `d`"])
    expect run_command("x --refresh 60") == refused(2, [`vtframes: "x": no such file or folder`])
    write_file("long.vt", "canvas 1 repeat 86401 \{ pause 1000ms }")
    expect run_command("long.vt --refresh 60") == refused(2, ["long.vt: it lasts over 24 hours"])
  })
}

test "a screen that makes no sense exits with 2" with scenarios {
  with_steps("pause 1000ms", () => {
    expect run_command("t.vt --refresh {each("0", "-60", "10001", "59.9401", "x")}").exit_code == 2
    expect run_command("t.vt").exit_code == 2
  })
}

test "a reader that goes away ends the tool with 141" with scenarios {
  with_steps("pause 1000ms", () => {
    process = start_command("t.vt --refresh 60")
    process.close_output()
    expect process.wait_for_exit(1m) == 141
  })
}
