// Why runs that have been rounded, and don't miss, meet the claims on a Schedule.
part of schedule

proof fn runs_are_in_order(runs: [Run], grid: Grid) {
  require every run in runs { run == run_of(run.event, grid) }
  claim every a in runs, b in runs { are_in_order(a, b) } by {
    two_are_in_order(a.event, b.event, grid)
  }
}

proof fn two_are_in_order(a: Event, b: Event, grid: Grid) {
  claim are_in_order(run_of(a, grid), run_of(b, grid))

  if a.start <= b.start { order_is_kept(grid, a.start, b.start) }
  if a.start <= b.end { order_is_kept(grid, a.start, b.end) }
  if a.end <= b.start { order_is_kept(grid, a.end, b.start) }
  if a.end <= b.end { order_is_kept(grid, a.end, b.end) }
}

// A drift is on in its first frame, and isn't still, so it's on in a later one too.
proof fn drifts_are_seen_twice(runs: [Run], grid: Grid) {
  require every run in runs {
    run == run_of(run.event, grid) and is_honored(run, grid.refresh) and run.span.size() >= 1
  }

  claim every run in runs {
    if drifts(run) { is_on_twice(run) }
  }

  prove every run in runs { is_on(run, 0) and not is_still_drift(run) }
}
