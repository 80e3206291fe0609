// Decides which frame each time of a test goes to.
//
// A time is rounded in two parts: its anchor, and the time since then. With `rounding nearest` the
// only anchor is the start of the test. With `rounding steady` each trial's start is one too, so
// that equal trials get equal frames, and the pauses between them take up the difference.
import ./frames { Frame, Rate, Time, frame_at, ticks_per_frame }
import ./pattern { Rounding }
import ./timeline { Event }

// A trial can end a frame late, and the next begin half a frame early. A gap of this many frames
// keeps them apart, and a shorter one is just part of its trial.
const frames_between_trials = 2

pub type Grid { pub readonly refresh: Rate, pub readonly trial_starts: List<Time> }
  claim @trial_starts.is_sorted()

// Whether no trial begins after the event does, until two frames after its end. A nearer one could
// pull the event's end back to its own first frame.
pub spec fn is_clear_of_next_trial(event: Event, starts: [Time]) -> Bool {
  two_frames = 2 * 1_000_000_000
  every start in starts { start <= event.start or start >= event.end + two_frames }
}

pub fn Grid.new(events: [Event], refresh: Rate, rounding: Rounding) -> Grid {
  claim result.refresh == refresh
  claim if rounding is :nearest { result.trial_starts.is_empty() }
  claim every event in events {
    if is_in_trial(event) { is_clear_of_next_trial(event, result.trial_starts) }
  }

  match rounding {
    :nearest => Grid { refresh, trial_starts: [] }
    :steady => Grid { refresh, trial_starts: trial_starts(events) }
  }
}

// A trial is made of shows, pauses in frames, and pauses that are too short to part two trials. A
// held shape is no part of one.
fn is_in_trial(event: Event) -> Bool {
  match event.action.kind {
    :show(_, _) | :pause(:frames(_)) => true
    :pause(:time(_, _)) => event.length() < frames_between_trials * ticks_per_frame
    :hold(_, _) => false
  }
}

// An event's times alone, which are quicker to copy and sort than the event is.
type Interval { start: Time, end: Time }

// Returns the starts in order.
fn trial_starts(events: [Event]) -> List<Time> {
  claim result.is_sorted()
  claim every event in events {
    if is_in_trial(event) { is_clear_of_next_trial(event, result) }
  }

  var steps = events.filter_map(event => {
    if is_in_trial(event) { Interval { start: event.start, end: event.end } } else { none }
  })

  steps.sort_by_int(step => step.start)
  var starts = List<Time>(), busy_until: Time = 0
  for at, step in steps {
    invariant starts.is_sorted() and starts.is_empty() == (at == 0)
    invariant every start in starts, i in at..steps.size { start <= steps[i].start }
    invariant every done in steps[..at] { done.end <= busy_until }

    gap = step.start - busy_until
    if starts.is_empty() or gap >= frames_between_trials * ticks_per_frame {
      starts.push(step.start)
    }

    busy_until = max(busy_until, step.end)
  }

  starts
}

pub fn Grid.frame_of(self, time: Time) -> Frame {
  claim frames.is_near(result, time)
  claim if @trial_starts.is_empty() { frames.is_nearest(result, time) }

  begun = @trial_starts.partition_point(start => start <= time)
  anchor: Time = if begun == 0 { 0 } else { @trial_starts[begun - 1] }
  frame = frame_at(anchor) + frame_at(time - anchor)

  // A time just before a trial can round past that trial's first frame.
  next_start = @trial_starts.get(begun) else return frame
  min(frame, frame_at(next_start))
}

// Both ends of such an event are rounded from one anchor, so whole frames stay whole.
pub proof fn whole_frames_stay_whole(grid: Grid, event: Event, count: Int) {
  require is_clear_of_next_trial(event, grid.trial_starts),
    event.end == event.start + count * 1_000_000_000
  claim grid.frame_of(event.end) == grid.frame_of(event.start) + count
}

// An earlier time never goes to a later frame than a later time does.
pub proof fn order_is_kept(grid: Grid, earlier: Time, later: Time) {
  require earlier <= later
  claim grid.frame_of(earlier) <= grid.frame_of(later)
}
