// Writes a compiled test as JSON, for the program that plays it.
import json { Json }
import ./compiler { Compiled }
import ./frames { Frame, Hz, Span }
import ./pattern { Form }
import ./playlist { Entry }
import ./reel { Layer }
import ./timing { Row }

pub data Document {
  refresh_hz: Hz,
  width: Int,
  height: Int,
  background: Text,
  frames: Frame,
  picture_bytes: Int,
  slots: Size,
  timing: List<Row>,
  pictures: List<List<Figure>>,
  playback: List<Instruction>,
}

pub data Figure { form: Form, width: Int, height: Int, color: Text, x: Int, y: Int }

pub type Verb = load | show | blank | pause

// A field that its verb has no use for is left out.
pub data Instruction {
  verb: Verb,
  first_frame: Frame? = none,
  frames: Frame? = none,
  picture: Size? = none,
  slot: Size? = none,
}

pub Document is Json
pub Instruction is Json { verb as "do" }

spec fn describes(document: Document, compiled: Compiled) -> Bool {
  document.refresh_hz == compiled.schedule.refresh
    and document.width == compiled.canvas.width
    and document.height == compiled.canvas.height
    and document.frames == compiled.schedule.frame_count()
    and document.picture_bytes == compiled.list.picture_bytes
    and document.slots == compiled.list.slots.size
    and document.pictures.size == compiled.pictures.size
    and (every id, figures in document.pictures { draws(figures, compiled.pictures[id].layers) })
    and document.playback.size == compiled.list.entries.size
    and every at, step in document.playback { means(step, compiled.list.entries[at]) }
}

spec fn draws(figures: [Figure], layers: [Layer]) -> Bool {
  figures.size == layers.size and every at, figure in figures {
    shape = layers[at].shape
    figure.form == shape.form
      and figure.width == shape.extent.width
      and figure.height == shape.extent.height
      and figure.color == shape.color.text()
      and figure.x == layers[at].at.x
      and figure.y == layers[at].at.y
  }
}

// Whether a player that follows the instruction does what the entry says.
spec fn means(step: Instruction, entry: Entry) -> Bool {
  match entry {
    :load(picture, slot) => step.verb is :load and step.picture == picture and step.slot == slot
    :show(span, picture, slot) =>
      step.verb is :show and lasts(step, span) and step.picture == picture and step.slot == slot
    :blank(span) => step.verb is :blank and lasts(step, span)
    :pause(span) => step.verb is :pause and lasts(step, span) and step.picture is none
    :pause_on(span, picture, slot) =>
      step.verb is :pause and lasts(step, span) and step.picture == picture and step.slot == slot
  }
}

spec fn lasts(step: Instruction, span: Span) -> Bool {
  step.first_frame == span.first and step.frames is some(count) and span.first + count == span.end
}

pub fn json_of(compiled: Compiled) -> Text {
  claim json.means(result, document_of(compiled))

  json.encode(document_of(compiled)) + "\n"
}

fn document_of(compiled: Compiled) -> Document {
  claim describes(result, compiled)
  claim every step in result.playback {
    if step.verb is :load { step.slot is some(slot) and slot < result.slots }
  }

  claim result.background == compiled.background.text()
  claim result.timing == timing.rows_of(compiled.schedule)

  Document {
    refresh_hz: compiled.schedule.refresh,
    width: compiled.canvas.width,
    height: compiled.canvas.height,
    background: compiled.background.text(),
    frames: compiled.schedule.frame_count(),
    picture_bytes: compiled.list.picture_bytes,
    slots: compiled.list.slots.size,
    timing: timing.rows_of(compiled.schedule),
    pictures: compiled.pictures.map(picture => picture.layers.map(figure_of)),
    playback: compiled.list.entries.map(instruction_of),
  }
}

fn figure_of(layer: Layer) -> Figure {
  Figure {
    form: layer.shape.form,
    width: layer.shape.extent.width,
    height: layer.shape.extent.height,
    color: layer.shape.color.text(),
    x: layer.at.x,
    y: layer.at.y,
  }
}

fn instruction_of(entry: Entry) -> Instruction {
  match entry {
    :load(picture, slot) => Instruction { verb: :load, picture, slot }
    :show(span, picture, slot) => Instruction { ..lasting(:show, span), picture, slot }
    :blank(span) => lasting(:blank, span)
    :pause(span) => lasting(:pause, span)
    :pause_on(span, picture, slot) => Instruction { ..lasting(:pause, span), picture, slot }
  }
}

fn lasting(verb: Verb, span: Span) -> Instruction {
  Instruction { verb, first_frame: span.first, frames: span.size() }
}
