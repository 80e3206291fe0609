// Runs the real main on a simulated machine. This file has the helpers for that, and the tests of
// the options and the output. The rest are in command/, with a file for each subject.
import json
import server/scenarios {
  CommandResult, check_all_or_nothing, read_file, run_command, start_command, write_file,
}
import ./export { Document }

// Runs a scene on a machine that has the command, and no files.
pub fn with_machine(scene: fn()) { scenarios.run(main, autostart: false, scene) }

const shapes = "shape a circle 1 red shape b circle 2 red shape c circle 3 red "
  + "shape dot circle 20 white shape fix cross 10 white shape mask rectangle 40 gray"

// Runs a scene on a machine where t.vt has the canvas and those shapes on line 1, and the steps
// from line 2. On the default canvas, a picture takes 40,000 bytes.
pub fn with_steps(steps: Str, canvas: Str = "100x100", scene: fn()) {
  source = "canvas {canvas} {shapes}\n{steps}"
  scenarios.run(main, autostart: false, files: [("t.vt", source)], scene)
}

pub fn refused(exit_code: u8, lines: [Str]) -> CommandResult {
  CommandResult { exit_code, stderr: lines.join("\n") + "\n" }
}

// Compiles t.vt, which has to succeed, and reads its JSON.
pub fn document_at(refresh: Str) -> Document {
  answer = run_command("t.vt --refresh {refresh} --memory 24MB --json")
  expect answer.stderr == "" and answer.exit_code == 0
  json.decode<Document>(answer.stdout)
}

// Writes how many frames each timing row has.
pub fn row_frames(document: Document) -> Text {
  document.timing.map(row => "{row.frames}").join(" ")
}

// Writes what plays as its picture, or else its verb, and its number of frames.
pub fn played(document: Document) -> Text {
  document.playback
    .filter_map(step => {
      count = try step.frames
      if step.picture is some(id) { "{id}:{count}" } else { "{step.verb.name}:{count}" }
    })
    .join(" ")
}

// For a canvas of 10x10. Its three pictures can share two slots, if its pause has time for a load.
pub const sample = """
  show a for 210ms flicker 7Hz
  pause 100ms
  together \{
    show b at -3,0 for 33ms drift to 3,2
    show c for 16.667ms
  }
  """

test "a screen that makes no sense exits with 2" with scenarios {
  with_steps("pause 1000ms", () => {
    expect run_command(
      "t.vt --refresh {each("0", "-60", "10001", "59.9401", "x")} --memory 1MB"
    ).exit_code == 2
    expect run_command("t.vt --refresh 60 --memory {each("-1", "lots", "0.5")}").exit_code == 2
    expect run_command("t.vt --refresh 60 --memory 1MB --load-time 0").exit_code == 2
    expect run_command("t.vt --refresh 60 --memory 1MB --load-time 1frame").exit_code == 2
    expect run_command(each("t.vt --refresh 60", "t.vt --memory 1MB")).exit_code == 2
  })
}

test "--out saves the list, and a refusal leaves the file alone" with scenarios {
  with_steps("show a for 50ms", () => {
    printed = run_command("t.vt --refresh 60 --memory 1MB").stdout
    expect run_command("t.vt --refresh 60 --memory 1MB -o list") == CommandResult {}
    expect read_file("list") == printed
    expect run_command("t.vt --refresh 75 --memory 1MB -o list").exit_code == 1
    expect read_file("list") == printed
  })
}

test "--out never overwrites the test, and exits with 3 if it can't be written" with scenarios {
  with_steps("show a for 50ms", () => {
    source = read_file("t.vt") else panic("with_steps wrote it")
    expect run_command("t.vt --refresh 60 --memory 1MB -o {each("t.vt", "./t.vt")}")
      == refused(2, ["vtframes: --out would overwrite the test"])
    expect read_file("t.vt") == source

    unwritten = run_command("t.vt --refresh 60 --memory 1MB -o missing/list.txt")
    expect unwritten.exit_code == 3 and unwritten.stdout == ""
    expect unwritten.stderr.starts_with("vtframes: the list wasn't written: ")
  })
}

test "whatever fails, a saved list is the old one or the whole new one" with scenarios {
  with_steps("show a for 50ms", () => {
    write_file("list", "the old list")
    check_all_or_nothing("t.vt --refresh 60 --memory 1MB -o list")
  })
}

test "a reader that goes away ends the tool with 141" with scenarios {
  with_steps("pause 1000ms", () => {
    process = start_command("t.vt --refresh 60 --memory 1MB")
    process.close_output()
    expect process.wait_for_exit(1m) == 141
  })
}
