// Works out what is on the screen in each frame, and finds the distinct pictures.
import ./flicker { Period }
import ./frames { Frame, Span }
import ./pattern { Coordinate, Point, Shape, Show }
import ./schedule { Schedule }

pub data Layer { shape: Shape, at: Point }

// Its layers go from back to front. Shapes compare by how they look, and not by their names.
pub data Picture { layers: List<Layer> }

// The background alone isn't a picture, since a player only has to clear the screen.
pub type View =
  | pause          // No shape is in play, so there's time to load.
  | blank          // Shapes are in play, but all have flickered off.
  | picture(Size)  // an index in the reel's pictures

pub data Cue { span: Span, view: View }

// The pictures are in the order that they first appear. The cues cover every frame in order, and
// no two in a row have the same view.
pub data Reel { pictures: List<Picture>, cues: List<Cue> }

// One run of a show. Those with a higher `depth` were written later, and are drawn in front.
type Sprite { depth: Size, show: read Show, span: Span, period: Period? }

pub fn reel_of(schedule: Schedule) -> Reel {
  sprites = sprites_of(schedule)
  end = schedule.frame_count()
  var ids = Map<Picture, Size>(), cues = List<Cue>()
  var in_play = List<Sprite>(), entered = 0, frame: Frame = 0
  while frame < end {
    in_play.retain(sprite => sprite.span.end > frame)
    while sprites.get(entered) is some(sprite) and sprite.span.first == frame {
      in_play.insert(in_play.partition_point(other => other.depth < sprite.depth), sprite)
      entered += 1
    }

    var next = sprites.get(entered)?.span.first else end
    for sprite in in_play { next = min(next, sprite.next_change(frame)) }
    view = view_of(in_play, frame, edit ids)
    add_cue(edit cues, Cue { span: Span { first: frame, end: next }, view })
    frame = next
  }

  Reel { pictures: ids.keys(), cues }
}

// Returns the sprites in the order that they appear.
fn sprites_of(schedule: Schedule) -> List<Sprite> {
  var sprites = List<Sprite>()
  for depth, run in schedule.runs {
    if run.event.action.show is some(show) {
      sprites.push(Sprite { depth, show, span: run.span, period: run.period })
    }
  }

  sprites.sort_by_int(sprite => sprite.span.first)
  sprites
}

// Gives a picture the next id if it's new.
fn view_of(in_play: [Sprite], frame: Frame, edit ids: Map<Picture, Size>) -> View {
  if in_play.is_empty() { return :pause }
  layers = in_play.filter_map(sprite => sprite.layer_at(frame))
  if layers.is_empty() { return :blank }
  next_id = ids.size
  :picture(ids.get_or_insert(Picture { layers }, next_id))
}

fn add_cue(edit cues: List<Cue>, cue: Cue) {
  if edit cues.last() is some(last) and last.view == cue.view {
    last.span = Span { first: last.span.first, end: cue.span.end }
  } else {
    cues.push(cue)
  }
}

fn Sprite.layer_at(self, frame: Frame) -> Layer? {
  age = frame - @span.first
  if @period is some(period) and not flicker.is_on(period, age) { return none }
  x = drifted(@show.from.x, @show.to.x, age, @span.size())
  y = drifted(@show.from.y, @show.to.y, age, @span.size())
  Layer { shape: @show.shape, at: Point { x, y } }
}

// A drift would arrive on the frame after its last, so one that begins there carries on smoothly.
fn drifted(from: Coordinate, to: Coordinate, age: Frame, size: Frame) -> Coordinate {
  require age < size
  claim min(from, to) <= result <= max(from, to)

  // It's within half a pixel of a steady drift.
  claim 2 * ((result - from) * size - (to - from) * age).abs() <= size

  distance = (2 * (to - from).abs() * age + size) / (2 * size)
  if to >= from { from + distance } else { from - distance }
}

// Returns the first later frame in which the sprite may look different, or be gone.
fn Sprite.next_change(self, frame: Frame) -> Frame {
  if @show.from != @show.to { return frame + 1 }
  period = @period else return @span.end
  min(frame + flicker.frames_to_switch(period, frame - @span.first), @span.end)
}
