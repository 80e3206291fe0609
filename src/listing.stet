// Writes a compiled test for people to read.
import unicode
import ./compiler { Compiled }
import ./frames { Ms, Span, brief }
import ./playlist { Entry }
import ./reel { Layer, Picture }
import ./timing { Row }

pub fn text_of(compiled: Compiled) -> Text {
  sections = [
    summary(compiled),
    "TIMING (ms)\n{timing_table(timing.rows_of(compiled.schedule))}",
    "PICTURES (back to front)\n{picture_table(compiled.pictures)}",
    "PLAYBACK\n{playback_table(compiled.list.entries)}",
  ]
  sections.join("\n")
}

fn summary(compiled: Compiled) -> Text {
  list = compiled.list
  refresh = list.screen.refresh
  count = compiled.schedule.frame_count()
  requested = frames.ms_of(compiled.schedule.end(), refresh)
  load_time = if list.screen.load_time is some(time) { "{brief(time)} ms" } else { "one frame" }
  used = list.slots.size * list.picture_bytes
  """
    screen    {brief(refresh)} Hz, {brief(frames.duration_of(1, refresh))} ms a frame
    canvas    {compiled.canvas.text()} on {compiled.background.text()}
    length    {count.with_noun("frame", "frames")}: requested {requested} ms, actual {frames.duration_of(count, refresh)} ms
    pictures  {compiled.pictures.size}, each taking {list.picture_bytes.with_commas()} bytes and {load_time} to load
    memory    {used.with_commas()} of {list.screen.memory_bytes.with_commas()} bytes, in {list.slots.size.with_noun("slot", "slots")}

    """
}

fn timing_table(rows: [Row]) -> Text {
  var cells: List<List<Text>> = [
    ["", "", "first", "", "requested", "actual", "requested", "actual", ""],
    ["line", "event", "frame", "frames", "start", "start", "duration", "duration", "error"],
  ]
  if rows.any(row => row.flicker is not none) {
    cells[0].append(["requested", "actual", "frames"])
    cells[1].append(["Hz", "Hz", "on+off"])
  }

  for row in rows { cells.push(timing_cells(row)) }
  var alignments = List.filled(cells[1].size, unicode.Align.right)
  alignments[1] = :left
  unicode.format_table(cells, alignments)
}

fn timing_cells(row: Row) -> List<Text> {
  verb = if row.held == true { "hold" } else { "show" }
  var cells: List<Text> = [
    "{row.line}",
    if row.shape is some(name) { "{verb} {name}" } else { "pause" },
    "{row.first_frame}",
    "{row.frames}",
    "{row.start_ms.requested}",
    "{row.start_ms.actual}",
    "{row.duration_ms.requested}",
    "{row.duration_ms.actual}",
    signed(row.duration_ms.actual - row.duration_ms.requested),
  ]
  if row.flicker is some(flicker) {
    cells.push("{flicker.rate_hz.requested}")
    cells.push("{flicker.rate_hz.actual}")
    cells.push("{flicker.frames_on}+{flicker.frames_off}")
  }

  cells
}

fn signed(error: Ms) -> Text {
  if error == 0 { "-" } else if error > 0 { "+{error}" } else { "{error}" }
}

fn picture_table(pictures: [Picture]) -> Text {
  var cells: List<List<Text>> = [["picture", "shapes"]]
  for id, picture in pictures {
    cells.push(["{id}", picture.layers.map(layer_text).join("; ")])
  }

  unicode.format_table(cells, [:right])
}

fn layer_text(layer: Layer) -> Text {
  shape = layer.shape
  "{shape.form.name} {shape.extent.text()} {shape.color.text()} at {layer.at.x},{layer.at.y}"
}

fn playback_table(entries: [Entry]) -> Text {
  var cells: List<List<Text>> = [["frame", "frames", "do"]]
  for entry in entries {
    cells.push(match entry {
      :load(picture, slot) => ["", "", "load picture {picture} into slot {slot}"]
      :show(span, picture, slot) => cue_cells(span, "show picture {picture} from slot {slot}")
      :blank(span) => cue_cells(span, "blank")
      :pause(span) => cue_cells(span, "pause")
      :pause_on(span, picture, slot) =>
        cue_cells(span, "pause on picture {picture} from slot {slot}")
    })
  }

  unicode.format_table(cells, [:right, :right])
}

fn cue_cells(span: Span, what: Str) -> List<Text> { ["{span.first}", "{span.size()}", what] }
