// The text that the model expects, given the JSON that it has already checked. It's compared word
// by word, and the cases that are written out in main.tests check how the columns line up.
import ./cases { Case, padded, short }
import ./export { Document, Figure, Instruction }
import ./timing { Row }

// Leaves one space between the words of each line.
pub fn squeezed(text: Str) -> List<Text> { text.lines().map(line => line.words().list().join(" ")) }

pub fn counted(count: Int, noun: Str) -> Text {
  "{count.with_commas()} {noun}{if count == 1 { "" } else { "s" }}"
}

// The times are in microseconds.
pub data Totals { frame: Int, requested: Int, actual: Int }

pub fn expected_lines(document: Document, case: Case, totals: Totals) -> List<Text> {
  has_flicker = document.timing.any(row => row.flicker is not none)
  var lines = summary_lines(document, case, totals)
  lines.append([
    "",
    "TIMING (ms)",
    "first requested actual requested actual{if has_flicker { " requested actual frames" } else { "" }}",
    "line event frame frames start start duration duration error{if has_flicker { " Hz Hz on+off" } else { "" }}",
  ])
  lines.append(document.timing.map(timing_line))
  lines.append(["", "PICTURES (back to front)", "picture shapes"])
  for id, figures in document.pictures { lines.push("{id} {figures.map(figure_text).join("; ")}") }
  lines.append(["", "PLAYBACK", "frame frames do"])
  lines + document.playback.map(playback_line)
}

fn summary_lines(document: Document, case: Case, totals: Totals) -> List<Text> {
  load_time = if case.load_time is some(time) { "{short(time)} ms" } else { "one frame" }
  used = document.slots * case.picture_bytes()
  [
    "screen {short(case.refresh)} Hz, {short(totals.frame)} ms a frame",
    "canvas {case.width}x{case.height} on {case.background}",
    "length {counted(document.frames, "frame")}: requested {padded(totals.requested)} ms, "
      + "actual {padded(totals.actual)} ms",
    "pictures {document.pictures.size}, each taking {case.picture_bytes().with_commas()} bytes "
      + "and {load_time} to load",
    "memory {used.with_commas()} of {case.memory_bytes.with_commas()} bytes, "
      + "in {counted(document.slots, "slot")}",
  ]
}

fn timing_line(row: Row) -> Text {
  (start, duration) = (row.start_ms, row.duration_ms)
  event = match (row.shape, row.held) {
    (some(name), some(_)) => "hold {name}"
    (some(name), none) => "show {name}"
    (none, _) => "pause"
  }

  times = [start.requested, start.actual, duration.requested, duration.actual]
  var line = "{row.line} {event} {row.first_frame} {row.frames} "
  for time in times { line.add("{padded(time.units)} ") }
  error = duration.actual.units - duration.requested.units
  line.add(if error > 0 { "+" } else { "-" })
  if error != 0 { line.add(padded(error.abs())) }
  if row.flicker is some(flicker) {
    line.add(" {padded(flicker.rate_hz.requested.units)} {padded(flicker.rate_hz.actual.units)}")
    line.add(" {flicker.frames_on}+{flicker.frames_off}")
  }

  line
}

fn figure_text(figure: Figure) -> Text {
  "{figure.form.name} {figure.width}x{figure.height} {figure.color} at {figure.x},{figure.y}"
}

fn playback_line(step: Instruction) -> Text {
  match (step.verb, step.first_frame, step.frames, step.picture, step.slot) {
    (:load, none, none, some(picture), some(slot)) => "load picture {picture} into slot {slot}"
    (:show, some(first), some(count), some(picture), some(slot)) =>
      "{first} {count} show picture {picture} from slot {slot}"
    (:pause, some(first), some(count), some(picture), some(slot)) =>
      "{first} {count} pause on picture {picture} from slot {slot}"
    (:blank | :pause, some(first), some(count), none, none) => "{first} {count} {step.verb.name}"
    else => panic("an instruction has just the fields that its verb uses")
  }
}
