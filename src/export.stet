// Writes a compiled test as JSON, for the program that plays it.
import json { Json }
import ./compiler { Compiled }
import ./frames { Frame, Hz, Span }
import ./pattern { Form }
import ./playlist { Entry }
import ./reel { Layer }
import ./timing { Row }

pub data Document {
  refresh_hz: Hz,
  width: Int,
  height: Int,
  background: Text,
  frames: Frame,
  picture_bytes: Int,
  slots: Size,
  timing: List<Row>,
  pictures: List<List<Figure>>,
  playback: List<Instruction>,
}

pub data Figure { form: Form, width: Int, height: Int, color: Text, x: Int, y: Int }

pub type Verb = load | show | blank | pause

// A field that its verb has no use for is left out.
pub data Instruction {
  verb: Verb,
  first_frame: Frame? = none,
  frames: Frame? = none,
  picture: Size? = none,
  slot: Size? = none,
}

pub Document is Json
pub Instruction is Json { verb as "do" }

pub fn json_of(compiled: Compiled) -> Text { json.encode(document_of(compiled)) + "\n" }

fn document_of(compiled: Compiled) -> Document {
  Document {
    refresh_hz: compiled.schedule.refresh,
    width: compiled.canvas.width,
    height: compiled.canvas.height,
    background: compiled.background.text(),
    frames: compiled.schedule.frame_count(),
    picture_bytes: compiled.list.picture_bytes,
    slots: compiled.list.slots.size,
    timing: timing.rows_of(compiled.schedule),
    pictures: compiled.pictures.map(picture => picture.layers.map(figure_of)),
    playback: compiled.list.entries.map(instruction_of),
  }
}

fn figure_of(layer: Layer) -> Figure {
  Figure {
    form: layer.shape.form,
    width: layer.shape.extent.width,
    height: layer.shape.extent.height,
    color: layer.shape.color.text(),
    x: layer.at.x,
    y: layer.at.y,
  }
}

fn instruction_of(entry: Entry) -> Instruction {
  match entry {
    :load(picture, slot) => Instruction { verb: :load, picture, slot }
    :show(span, picture, slot) => Instruction { ..lasting(:show, span), picture, slot }
    :blank(span) => lasting(:blank, span)
    :pause(span) => lasting(:pause, span)
  }
}

fn lasting(verb: Verb, span: Span) -> Instruction {
  Instruction { verb, first_frame: span.first, frames: span.size() }
}
