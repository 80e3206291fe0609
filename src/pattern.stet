// A visual test as its author describes it, with no screen in mind.
import ./frames { Length, Rate }
import ./tolerance { Tolerance }

pub type Pixels = Int where 1 <= it <= 1_000_000
pub type Coordinate = Int where -1_000_000 <= it <= 1_000_000
pub type Count = Int where it >= 1

pub data Extent { width: Pixels, height: Pixels }

// Pixels right of and below the center of the canvas.
pub data Point { x: Coordinate, y: Coordinate }

pub data Color { red: u8, green: u8, blue: u8 }

pub type Form = circle | cross | rectangle | triangle

pub data Shape { form: Form, extent: Extent, color: Color }

pub data Flicker { rate: Rate, tolerance: Tolerance }

// A shape that doesn't drift has the same point for `from` and `to`.
pub data Show { name: Text, shape: Shape, from: Point, to: Point, flicker: Flicker? }

// Where something is written in the test's file. Both count from 1.
pub data Place { line: Int, column: Int }

// One `show` or `pause`, as written. No two actions of a test have the same place.
pub data Action {
  place: Place,
  length: Length,
  tolerance: Tolerance,
  show: Show?,  // none for a pause
}

pub type Step =
  | act(Frozen<Action>)
  | sequence(List<Step>)
  | together(List<Step>)
  | repeat(Count, Step)

pub type Rounding =
  | nearest  // Every time goes to its nearest frame.
  | steady   // Equal trials get equal frames, and pauses take up the difference.

pub data Pattern { canvas: Extent, background: Color, rounding: Rounding, steps: Step }

pub fn Action.title(self) -> Text {
  if @show is some(show) { "show {show.name}" } else { "pause" }
}

pub fn Extent.text(self) -> Text { "{@width}x{@height}" }

pub fn Color.text(self) -> Text { "#{@red.hex(2)}{@green.hex(2)}{@blue.hex(2)}" }
