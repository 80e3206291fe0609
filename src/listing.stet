// Writes a compiled test for people to read.
import unicode
import ./frames { Ms, brief }
import ./schedule { Schedule }
import ./timing { FlickerTiming, Row }

pub fn text_of(schedule: Schedule) -> Text {
  "TIMING (ms)\n{timing_table(timing.rows_of(schedule))}"
}

fn timing_table(rows: [Row]) -> Text {
  var cells: List<List<Text>> = [
    ["", "", "first", "", "requested", "actual", "requested", "actual", ""],
    ["line", "event", "frame", "frames", "start", "start", "duration", "duration", "error"],
  ]
  if rows.any(row => row.flicker is not none) {
    cells[0].append(["requested", "actual", "frames"])
    cells[1].append(["Hz", "Hz", "on+off"])
  }

  for row in rows { cells.push(timing_cells(row)) }
  var alignments = List.filled(cells[1].size, unicode.Align.right)
  alignments[1] = :left
  unicode.format_table(cells, alignments)
}

fn timing_cells(row: Row) -> List<Text> {
  var cells: List<Text> = [
    "{row.line}",
    if row.shape is some(name) { "show {name}" } else { "pause" },
    "{row.first_frame}",
    "{row.frames}",
    "{row.start_ms.requested}",
    "{row.start_ms.actual}",
    "{row.duration_ms.requested}",
    "{row.duration_ms.actual}",
    signed(row.duration_ms.actual - row.duration_ms.requested),
  ]
  if row.flicker is some(flicker) {
    cells.push("{flicker.rate_hz.requested}")
    cells.push("{flicker.rate_hz.actual}")
    cells.push("{flicker.frames_on}+{flicker.frames_off}")
  }

  cells
}

fn signed(error: Ms) -> Text {
  if error == 0 { "-" } else if error > 0 { "+{error}" } else { "{error}" }
}
