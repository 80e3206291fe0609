// Takes a test through every stage, from its steps to its playback list.
import ./grid { Grid }
import ./judge { Miss }
import ./pattern { Color, Extent, Pattern, Place, overlaps }
import ./planner { Shortage }
import ./playlist { PictureBytes, Playlist, Screen }
import ./reel { Picture }
import ./rounding { Run, is_on_nearest_frames }
import ./schedule { Schedule }
import ./timeline { TooLong, TooManyEvents }

const bytes_per_pixel = 4

pub data Compiled {
  canvas: Extent,
  background: Color,
  schedule: Schedule,
  pictures: List<Picture>,
  list: Playlist,
}

// The timing misses. `is_fixed_by_steady` says that with `rounding steady` none of it would.
pub data Mistimed { misses: List<Miss>, is_fixed_by_steady: Bool }

// The pictures can't be loaded. `place` is that of the show or hold that begins the stretch at
// fault.
pub data NotLoadable { shortage: Shortage, place: Place, picture_bytes: PictureBytes }

// Fails with timeline.TooLong, timeline.TooManyEvents, Mistimed or NotLoadable.
pub fn compile(pattern: Pattern, screen: Screen) -> Compiled {
  // The rules that a Schedule and a Playlist keep are about this test and this screen.
  claim if succeeds {
    result.schedule.refresh == screen.refresh
      and result.list.screen == screen
      and result.list.picture_bytes == 4 * pattern.canvas.width * pattern.canvas.height
  }

  claim if succeeds {
    every run in result.schedule.runs {
      timeline.is_due(pattern.steps, 0, screen.refresh, run.event)
    }
  }

  claim if succeeds {
    timeline.has_all(result.schedule.runs.map(run => run.event), pattern.steps, 0, screen.refresh)
  }

  claim if succeeds {
    result.schedule.runs.size == timeline.exact_count(pattern.steps)
  }

  claim if succeeds and pattern.rounding is :nearest {
    every run in result.schedule.runs { is_on_nearest_frames(run) }
  }

  // The list has every frame of the schedule once, in order, and each shows what's due in it.
  claim if succeeds {
    reel.plays(
      playlist.cues_of(result.list.entries),
      result.pictures,
      result.schedule,
      pattern.canvas,
    )
  }

  claim if succeeds {
    every i in 0..result.pictures.size, j in 0..i { result.pictures[i] != result.pictures[j] }
  }

  // No memory is spent on a shape that's off the canvas.
  claim if succeeds {
    every picture in result.pictures, layer in picture.layers {
      overlaps(layer.shape, layer.at, pattern.canvas)
    }
  }

  claim if succeeds {
    result.canvas == pattern.canvas and result.background == pattern.background
  }

  spec is_too_long =
    timeline.exact_length(pattern.steps, screen.refresh) > 86_400_000_000 * screen.refresh.units
  claim (fails TooLong(_)) == is_too_long
  claim if not is_too_long {
    (fails TooManyEvents(_)) == (timeline.exact_count(pattern.steps) > 10_000_000)
  }

  // Timing is refused exactly when something misses, and the refusal has all of the misses.
  claim if timeline.events_of(pattern.steps, screen.refresh) returns all
      and Grid.new(all, screen.refresh, pattern.rounding) returns chosen {
    if fails Mistimed(refusal) {
      refusal.misses == schedule.misses_on(chosen, all) and not refusal.misses.is_empty()
    } else {
      schedule.misses_on(chosen, all).is_empty()
    }
  }

  // Steady rounding is offered exactly when the test doesn't have it, and it would have no miss.
  claim if fails Mistimed(refusal)
      and timeline.events_of(pattern.steps, screen.refresh) returns all
      and Grid.new(all, screen.refresh, :steady) returns steady {
    refusal.is_fixed_by_steady
      == (pattern.rounding is :nearest and schedule.misses_on(steady, all).is_empty())
  }

  // A test is never refused over an event that it doesn't have, or one that was badly rounded.
  claim if fails Mistimed(refusal) {
    every miss in refusal.misses {
      timeline.is_due(pattern.steps, 0, screen.refresh, miss.run.event)
        and judge.is_true_miss(miss.run, screen.refresh)
        and if pattern.rounding is :nearest { is_on_nearest_frames(miss.run) }
    }
  }

  // A step in frames is never refused for its duration.
  claim if fails Mistimed(refusal) {
    every miss in refusal.misses { schedule.has_its_frames(miss.run) }
  }

  // Memory is blamed only if no list could play these frames: see playlist.playable_lists_fit.
  claim if fails NotLoadable(refusal) and refusal.shortage is :memory(_, _) {
    any reel.reel_of(_, _) returned film {
      playlist.overflows(film.cues, screen, 4 * pattern.canvas.width * pattern.canvas.height)
    }
  }

  // Nor is loading time: see playlist.playable_lists_keep_up.
  claim if fails NotLoadable(refusal) and refusal.shortage is :time(_, _) {
    any reel.reel_of(_, _) returned film {
      playlist.overruns(film.cues, screen, 4 * pattern.canvas.width * pattern.canvas.height)
    }
  }

  events = timeline.events_of(pattern.steps, screen.refresh)
  timed = Schedule.new(events, Grid.new(events, screen.refresh, pattern.rounding)) catch refusal {
    is_fixed_by_steady = pattern.rounding is :nearest
      and schedule.has_no_misses(events, Grid.new(events, screen.refresh, :steady))
    fail Mistimed { misses: refusal.misses, is_fixed_by_steady }
  }

  film = reel.reel_of(timed, pattern.canvas)
  picture_bytes = bytes_per_pixel * pattern.canvas.width * pattern.canvas.height
  list = planner.plan(film, screen, picture_bytes) catch shortage {
    fail NotLoadable { shortage, place: place_of(shortage, timed), picture_bytes }
  }

  Compiled {
    canvas: pattern.canvas,
    background: pattern.background,
    schedule: timed,
    pictures: film.pictures,
    list,
  }
}

fn place_of(shortage: Shortage, timed: Schedule) -> Place {
  frame = match shortage {
    :memory(first, _) | :time(first, _) => first
  }

  shows = timed.runs.filter(run => run.span.first == frame and run.event.action.kind is :show(_, _))
  holds = timed.runs.filter(run => run.event.action.kind is :hold(_, _))
  first_place(shows)
    else first_place(holds.filter(run => run.span.first == frame))
    else first_place(holds.filter(run => run.span.end == frame))
    else panic("a pause ends only where a show begins, or a hold begins or ends")
}

fn first_place(runs: [Run]) -> Place? {
  runs.map(run => run.event.action.place).min_by(place => (place.line, place.column))
}
