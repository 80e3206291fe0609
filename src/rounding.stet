// Gives one event its frames, and its flicker's cycles. Whether they'll do is up to the judge.
part proofs/rounding

import ./flicker { Cycles }
import ./frames { Rate, Span }
import ./grid { Grid, is_clear_of_next_trial, whole_frames_stay_whole }
import ./timeline { Event }

// An event with its frames. `cycles` is none unless it flickers.
pub data Run { event: Event, span: Span, cycles: Cycles? }

// Rounds both ends by themselves, and never the length between them. So the error of one event
// isn't handed on to the next, and events that meet in time meet on a frame.
pub fn run_of(event: Event, grid: Grid) -> Run {
  claim result.event == event
  claim is_well_rounded(result, grid.refresh)
  claim if grid.trial_starts.is_empty() { is_on_nearest_frames(result) }
  claim keeps_whole_frames(result, grid)

  proof whole_frames_are_kept(event, grid)
  span = Span { first: grid.frame_of(event.start), end: grid.frame_of(event.end) }
  cycles = event.action.flicker()
    .map(asked => flicker.cycles_of(asked.rate, event.length(), span.size(), grid.refresh))
  Run { event, span, cycles }
}

pub spec fn is_well_rounded(run: Run, refresh: Rate) -> Bool {
  frames.is_near(run.span.first, run.event.start)
    and frames.is_near(run.span.end, run.event.end)
    and has_its_cycles(run, refresh)
}

pub spec fn is_on_nearest_frames(run: Run) -> Bool {
  frames.is_nearest(run.span.first, run.event.start)
    and frames.is_nearest(run.span.end, run.event.end)
}

pub spec fn has_its_cycles(run: Run, refresh: Rate) -> Bool {
  asked = run.event.action.flicker() else return run.cycles is none
  run.cycles == flicker.cycles_of(asked.rate, run.event.length(), run.span.size(), refresh)
}

// Whether the run hasn't flickered off, this many frames after its first.
pub spec fn is_on(run: Run, age: Int) -> Bool {
  cycles = run.cycles else return true
  2 * (age % cycles.period) < cycles.period and age / cycles.period < cycles.most_flashes
}
