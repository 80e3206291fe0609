// Why a step in frames gets that many: no trial begins during it, or soon after.
part of rounding

// Whether a run that asks for a whole number of frames gets them, if it's clear of the next trial.
pub spec fn keeps_whole_frames(run: Run, grid: Grid) -> Bool {
  length = run.event.end - run.event.start
  if length % 1_000_000_000 != 0 or not is_clear_of_next_trial(run.event, grid.trial_starts) {
    return true
  }

  run.span.end - run.span.first == length / 1_000_000_000
}

proof fn whole_frames_are_kept(event: Event, grid: Grid) {
  spec length = event.end - event.start

  claim if length % 1_000_000_000 == 0 and is_clear_of_next_trial(event, grid.trial_starts) {
    grid.frame_of(event.end) - grid.frame_of(event.start) == length / 1_000_000_000
  } by {
    // Both of its ends are rounded from the same anchor.
    whole_frames_stay_whole(grid, event, length / 1_000_000_000)
  }
}
