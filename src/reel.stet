// Works out what is on the screen in each frame, and finds the distinct pictures.
part proofs/reel

import ./flicker { Cycles }
import ./frames { Frame, Span }
import ./pattern { Coordinate, Extent, Hold, Point, Shape, Show, overlaps }
import ./rounding { Run }
import ./schedule { Schedule }

pub data Layer { shape: Shape, at: Point }

// Its layers go from back to front. Shapes compare by how they look, and not by their names.
pub data Picture { layers: List<Layer> }

// The background alone isn't a picture, since a player only has to clear the screen.
pub type View =
  | pause(Size?)  // No show is in play, so there's time to load. The picture is of any held shapes.
  | blank  // Shows are in play, but each has flickered off or is off the canvas.
  | picture(Size)  // an index in the reel's pictures

pub fn View.on_screen(self) -> Size? {
  match self {
    :pause(held) => held
    :blank => none
    :picture(id) => id
  }
}

pub data Cue { span: Span, view: View }

// The pictures are in the order that they first appear. The cues cover every frame in order, and
// no two in a row have the same view.
pub data Reel { pictures: List<Picture>, cues: List<Cue> }

// One run of a show or a hold. Those with a higher `depth` come later, and are drawn in front.
type Sprite { depth: Size, subject: Subject, span: Span, cycles: Cycles? }

type Subject = shown(read Show) | held(read Hold)

// Whether the cues play the schedule: they cover its frames, and each frame shows what's due in it.
pub spec fn plays(cues: [Cue], pictures: [Picture], schedule: Schedule, canvas: Extent) -> Bool {
  covers(cues, schedule.frame_count())
    and every cue in cues { is_right(cue, pictures, schedule.runs, canvas) }
}

// Whether the cues take the frames from 0 up to `end` in order, with no gap and no overlap.
pub spec fn covers(cues: [Cue], end: Int) -> Bool {
  end == (cues.last()?.span.end else 0) and every i in 0..cues.size {
    cues[i].span.first == (if i == 0 { 0 } else { cues[i - 1].span.end })
      and cues[i].span.first < cues[i].span.end
  }
}

spec fn is_right(cue: Cue, pictures: [Picture], runs: [Run], canvas: Extent) -> Bool {
  every frame in cue.span.first..cue.span.end {
    is_view_of(
      cue.view,
      pictures,
      has_show_in_play(runs, frame),
      on_canvas(layers_due(runs, frame), canvas),
    )
  }
}

spec fn is_view_of(view: View, pictures: [Picture], is_busy: Bool, layers: [Layer]) -> Bool {
  is_busy == (view is not :pause(_)) and match view {
    :pause(none) | :blank => layers.is_empty()
    :pause(some(id)) | :picture(id) =>
      id < pictures.size and pictures[id].layers == layers and not layers.is_empty()
  }
}

spec fn on_canvas(layers: [Layer], canvas: Extent) -> [Layer] {
  layers.filter(layer => overlaps(layer.shape, layer.at, canvas))
}

pub spec fn are_on_canvas(pictures: [Picture], canvas: Extent) -> Bool {
  every picture in pictures, layer in picture.layers { overlaps(layer.shape, layer.at, canvas) }
}

spec fn shape_of(run: Run) -> Shape? {
  match run.event.action.kind {
    :show(show, _) => show.shape
    :pause(_) => none
    :hold(hold, _) => hold.shape
  }
}

spec fn is_in_play(run: Run, frame: Int) -> Bool {
  shape_of(run) is not none and run.span.first <= frame < run.span.end
}

spec fn has_show_in_play(runs: [Run], frame: Int) -> Bool {
  runs.any(run => is_in_play(run, frame) and run.event.action.kind is :show(_, _))
}

// The runs are in the order that they're written, with a hold just after its steps. So later ones
// are in front.
spec fn layers_due(runs: [Run], frame: Int) -> [Layer] {
  runs.filter_map(run => layer_due(run, frame))
}

spec fn layer_due(run: Run, frame: Int) -> Layer? {
  match run.event.action.kind {
    :show(show, _) => shown_layer(show, run.span, run.cycles, frame)
    :pause(_) => none
    :hold(hold, _) => held_layer(hold, run.span, frame)
  }
}

spec fn shown_layer(show: Show, span: Span, cycles: Cycles?, frame: Int) -> Layer? {
  (age, size) = (frame - span.first, span.end - span.first)
  if age < 0 or age >= size { return none }
  if cycles is some(Cycles { period, most_flashes }) {
    if 2 * (age % period) >= period or age / period >= most_flashes { return none }
  }

  x = drifted(show.from.x, show.to.x, age, size)
  y = drifted(show.from.y, show.to.y, age, size)
  Layer { shape: show.shape, at: Point { x, y } }
}

spec fn held_layer(hold: Hold, span: Span, frame: Int) -> Layer? {
  if span.first <= frame < span.end { Layer { shape: hold.shape, at: hold.at } } else { none }
}

spec fn is_seen(shape: Shape, frame: Int, cues: [Cue], pictures: [Picture]) -> Bool {
  any cue in cues {
    cue.span.first <= frame < cue.span.end
      and cue.view.on_screen() is some(id)
      and id < pictures.size
      and any layer in pictures[id].layers { layer.shape == shape }
  }
}

// While it's on the canvas, a shown or held shape never drops a frame, and one that flickers is at
// least seen when it begins.
pub proof fn no_frame_is_dropped(
  cues: [Cue],
  pictures: [Picture],
  schedule: Schedule,
  canvas: Extent,
  run: Run,
  frame: Int,
) {
  require plays(cues, pictures, schedule, canvas), schedule.runs.has(run)
  require run.span.first <= frame < run.span.end, run.cycles is none or frame == run.span.first
  claim if shape_of(run) is some(shape) {
    layer_due(run, frame) is some(layer)
      and if overlaps(shape, layer.at, canvas) { is_seen(shape, frame, cues, pictures) }
  }

  frame_is_covered(cues, schedule.frame_count(), frame)
  if layer_due(run, frame) is some(layer) {
    due = layers_due(schedule.runs, frame)
    prove due.has(layer)
    prove if overlaps(layer.shape, layer.at, canvas) { on_canvas(due, canvas).has(layer) }
  }
}

// A flicker is on for the first half of each cycle, except that a last cycle that's cut short never
// gives a flash that wasn't asked for.
pub proof fn cut_cycle_adds_no_flash(schedule: Schedule, run: Run, frame: Int) {
  require schedule.runs.has(run), run.span.first <= frame < run.span.end
  claim if run.event.action.kind is :show(show, _) and show.flicker is some(asked) {
    period = flicker.period_of(asked.rate, schedule.refresh)
    age = frame - run.span.first
    earlier = age / period
    is_whole = (earlier + 1) * period <= run.span.size()

    // The earlier cycles are fewer than the requested duration times the requested rate.
    is_asked_for = earlier * 1_000_000_000 * schedule.refresh.units
      < (run.event.end - run.event.start) * asked.rate.units
    (layer_due(run, frame) is not none)
      == (2 * (age % period) < period and (is_whole or is_asked_for))
  }
}

// A held shape is in its place on every frame of its hold, whether or not that's a pause.
pub proof fn held_shape_stays_up(
  cues: [Cue],
  pictures: [Picture],
  schedule: Schedule,
  canvas: Extent,
  hold: Hold,
  run: Run,
  frame: Int,
) {
  require plays(cues, pictures, schedule, canvas), schedule.runs.has(run)
  require run.event.action.kind is :hold(own, _) and own == hold
  require overlaps(hold.shape, hold.at, canvas)
  require run.span.first <= frame < run.span.end

  spec held = Layer { shape: hold.shape, at: hold.at }
  claim any cue in cues {
    cue.span.first <= frame < cue.span.end
      and cue.view.on_screen() is some(id)
      and id < pictures.size
      and pictures[id].layers.has(held)
  }

  frame_is_covered(cues, schedule.frame_count(), frame)
  prove on_canvas(layers_due(schedule.runs, frame), canvas).has(held)
}

// Nothing is seen early or late, or without having been asked for.
pub proof fn nothing_strays(
  cues: [Cue],
  pictures: [Picture],
  schedule: Schedule,
  canvas: Extent,
  shape: Shape,
  frame: Int,
) {
  require plays(cues, pictures, schedule, canvas), is_seen(shape, frame, cues, pictures)
  claim any run in schedule.runs {
    shape_of(run) == shape and run.span.first <= frame < run.span.end
  }

  prove any layer in layers_due(schedule.runs, frame) { layer.shape == shape }
}

pub fn reel_of(schedule: Schedule, canvas: Extent) -> Reel {
  claim plays(result.cues, result.pictures, schedule, canvas)
  claim are_on_canvas(result.pictures, canvas)

  // A pause isn't cut in two, which would lose time for loading.
  claim every i in 1..result.cues.size { result.cues[i - 1].view != result.cues[i].view }

  // No picture is listed twice.
  claim every i in 0..result.pictures.size, j in 0..i { result.pictures[i] != result.pictures[j] }

  spec runs = schedule.runs
  sprites = sprites_of(schedule)
  end = schedule.frame_count()
  var ids = Map<Picture, Size>(), cues = List<Cue>()
  var in_play = List<Sprite>(), entered = 0, frame: Frame = 0
  while frame < end {
    // The cues so far play every frame before this one.
    invariant covers(cues, frame) and every cue in cues { is_right(cue, ids.keys(), runs, canvas) }

    invariant every i in entered..sprites.size { sprites[i].span.first >= frame }
    invariant tracks_entered(in_play, sprites, entered, frame)

    in_play.retain(sprite => sprite.span.end > frame)
    while sprites.get(entered) is some(sprite) and sprite.span.first == frame {
      invariant every i in 0..entered { sprites[i].span.first <= frame }
      invariant tracks_entered(in_play, sprites, entered, frame)
      invariant every other in in_play { other.span.end > frame }

      in_play.insert(in_play.partition_point(other => other.depth < sprite.depth), sprite)
      entered += 1
    }

    var next = sprites.get(entered)?.span.first else end
    for sprite in in_play {
      invariant frame < next <= end

      next = min(next, sprite.next_change(frame))
    }

    spec known = ids.keys()
    view = view_of(in_play, frame, canvas, edit ids)
    cue = Cue { span: Span { first: frame, end: next }, view }
    proof cue_is_right(cue, ids.keys(), in_play, sprites, entered, runs, canvas)
    prove every old_cue in cues { is_right(old_cue, ids.keys(), runs, canvas) } by {
      stays_right(old_cue, known, ids.keys(), runs, canvas)
    }

    add_cue(edit cues, cue)
    frame = next
  }

  Reel { pictures: ids.keys(), cues }
}

// Returns the sprites in the order that they appear.
fn sprites_of(schedule: Schedule) -> List<Sprite> {
  claim are_sprites_of(result, schedule.runs)
  claim every i in 0..result.size, j in 0..i { result[j].span.first <= result[i].span.first }

  var sprites = List<Sprite>()
  for depth, run in schedule.runs {
    invariant every sprite in sprites {
      sprite.depth < depth and is_sprite_of(sprite, schedule.runs)
    }

    subject: Subject = match run.event.action.kind {
      :show(show, _) => :shown(show)
      :pause(_) => continue
      :hold(hold, _) => :held(hold)
    }

    sprites.push(Sprite { depth, subject, span: run.span, cycles: run.cycles })
  }

  sprites.sort_by_int(sprite => sprite.span.first)
  sprites
}

// Gives a picture the next id if it's new.
fn view_of(in_play: [Sprite], frame: Frame, canvas: Extent, edit ids: Map<Picture, Size>) -> View {
  proved require is_numbered(ids)
  proved require every sprite in in_play { sprite.span.first <= frame < sprite.span.end }
  claim is_numbered(ids) and (old ids).keys().is_prefix_of(ids.keys())
  claim if are_on_canvas((old ids).keys(), canvas) { are_on_canvas(ids.keys(), canvas) }
  claim is_view_of(
    result,
    ids.keys(),
    in_play.any(sprite => sprite.subject is :shown(_)),
    on_canvas(layers_of(in_play, frame), canvas),
  )

  is_pause = not in_play.any(sprite => sprite.subject is :shown(_))
  var layers = in_play.filter_map(sprite => sprite.layer_at(frame))
  prove identical(layers, layers_of(in_play, frame)) by { drawn_layers_are_due(in_play, frame) }
  layers.retain(layer => not layer.shape.stays_off(layer.at, layer.at, canvas))
  if layers.is_empty() {
    return if is_pause { :pause(none) } else { :blank }
  }

  next_id = ids.size
  id = ids.get_or_insert(Picture { layers }, next_id)
  if is_pause { :pause(id) } else { :picture(id) }
}

fn add_cue(edit cues: List<Cue>, cue: Cue) {
  claim is_added(old cues, cue, cues)

  if edit cues.last() is some(last) and last.view == cue.view {
    last.span = Span { first: last.span.first, end: cue.span.end }
  } else {
    cues.push(cue)
  }
}

fn Sprite.layer_at(self, frame: Frame) -> Layer? {
  proved require @span.first <= frame < @span.end
  claim result == @due(frame)
  claim never panics

  match @subject {
    :shown(show) => {
      age = frame - @span.first
      if @cycles is some(cycles) and not cycles.is_on(age) { return none }
      x = drifted(show.from.x, show.to.x, age, @span.size())
      y = drifted(show.from.y, show.to.y, age, @span.size())
      Layer { shape: show.shape, at: Point { x, y } }
    }
    :held(hold) => Layer { shape: hold.shape, at: hold.at }
  }
}

// A drift would arrive on the frame after its last, so one that begins there carries on smoothly.
fn drifted(from: Coordinate, to: Coordinate, age: Frame, size: Frame) -> Coordinate {
  require age < size
  claim min(from, to) <= result <= max(from, to)

  // It's within half a pixel of a steady drift.
  claim 2 * ((result - from) * size - (to - from) * age).abs() <= size

  distance = (2 * (to - from).abs() * age + size) / (2 * size)
  if to >= from { from + distance } else { from - distance }
}

// Returns the first later frame in which the sprite may look different, or be gone.
fn Sprite.next_change(self, frame: Frame) -> Frame {
  proved require @span.first <= frame < @span.end
  claim frame < result <= @span.end
  claim every later in frame..result { @due(later) == @due(frame) }

  :shown(show) = @subject else return @span.end
  if show.from != show.to { return frame + 1 }
  cycles = @cycles else return @span.end
  min(frame + cycles.frames_to_switch(frame - @span.first), @span.end)
}
