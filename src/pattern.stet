// A visual test as its author describes it, with no screen in mind.
import ./frames { Length, Rate }
import ./tolerance { Tolerance }

pub type Pixels = Int where 1 <= it <= 1_000_000
pub type Coordinate = Int where -1_000_000 <= it <= 1_000_000
pub type Count = Int where it >= 1

pub data Extent { width: Pixels, height: Pixels }

// Pixels right of and below the center of the canvas.
pub data Point { x: Coordinate, y: Coordinate }

pub data Color { red: u8, green: u8, blue: u8 }

pub type Form = circle | cross | rectangle | triangle

pub data Shape { form: Form, extent: Extent, color: Color }

pub data Flicker { rate: Rate, tolerance: Tolerance }

// A shape that doesn't drift has the same point for `from` and `to`.
pub data Show { name: Text, shape: Shape, from: Point, to: Point, flicker: Flicker? }

// Where something is written in the test's file. Both count from 1.
pub data Place { line: Int, column: Int }

pub type AskedDuration =
  | time(Length, Tolerance)
  | frames(Count)  // It gets just that many.

// The shape that a `hold` keeps up.
pub data Hold { name: Text, shape: Shape, at: Point }

pub type ActionKind =
  | show(Show, AskedDuration)
  | pause(AskedDuration)
  | hold(Hold, block: Step)  // It lasts as long as its block.

// One `show`, `pause` or `hold`. No two that are written in a test have the same place.
pub data Action { place: Place, kind: ActionKind }

pub type Step =
  | act(Frozen<Action>)
  | sequence(List<Step>)
  | together(List<Step>)
  | repeat(Count, Step)

pub type Rounding =
  | nearest  // Every time goes to its nearest frame.
  | steady   // Equal trials get equal frames, and pauses take up the difference.

pub data Pattern { canvas: Extent, background: Color, rounding: Rounding, steps: Step }

// Returns none for a pause or a hold.
pub fn Action.flicker(self) -> Flicker? {
  // Other claims call this too, so they wouldn't notice a slip here.
  claim if @kind is :show(show, _) { result == show.flicker } else { result is none }

  :show(show, _) = @kind else return none
  show.flicker
}

pub fn Action.title(self) -> Text {
  match @kind {
    :show(show, _) => "show {show.name}"
    :pause(_) => "pause"
    :hold(hold, _) => "hold {hold.name}"
  }
}

// Whether the shape's box and the canvas share any area. It counts in half pixels.
pub spec fn overlaps(shape: Shape, at: Point, canvas: Extent) -> Bool {
  box = shape.extent
  max(2 * at.x - box.width, -canvas.width) < min(2 * at.x + box.width, canvas.width)
    and max(2 * at.y - box.height, -canvas.height) < min(2 * at.y + box.height, canvas.height)
}

// Whether the shape's box is wholly beyond one edge of the canvas, the same at both points. A box
// that only touches the edge from outside is beyond it.
pub fn Shape.stays_off(self, from: Point, to: Point, canvas: Extent) -> Bool {
  claim if from == to { result == not overlaps(self, from, canvas) }

  // Nothing is called off the canvas if it could be seen on its way.
  claim every at: Point {
    if result and is_between(at.x, from.x, to.x) and is_between(at.y, from.y, to.y) {
      not overlaps(self, at, canvas)
    }
  }

  stays_beyond(from.x, to.x, @extent.width, canvas.width)
    or stays_beyond(from.y, to.y, @extent.height, canvas.height)
}

spec fn is_between(value: Int, a: Int, b: Int) -> Bool { min(a, b) <= value <= max(a, b) }

fn stays_beyond(from: Coordinate, to: Coordinate, box: Pixels, canvas: Pixels) -> Bool {
  2 * min(from, to) >= canvas + box or 2 * max(from, to) <= -(canvas + box)
}

pub fn Extent.text(self) -> Text { "{@width}x{@height}" }

pub fn Color.text(self) -> Text { "#{@red.hex(2)}{@green.hex(2)}{@blue.hex(2)}" }
