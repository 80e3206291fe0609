// Gives every event its frames on one screen, or says what that screen can't honor.
part proofs/schedule

import ./flicker
import ./frames { Frame, Rate, Time }
import ./grid { Grid, order_is_kept }
import ./judge { Miss, drifts, is_honored, is_still_drift, is_true_miss, misses_in, misses_of }
import ./rounding { Run, has_its_cycles, is_on, is_on_nearest_frames, keeps_whole_frames, run_of }
import ./timeline { Event }

pub data NotHonored { misses: List<Miss> }

// A test that its screen can honor. The runs are in the order of their events.
pub type Schedule { pub readonly refresh: Rate, pub readonly runs: List<Run> }
  claim every run in @runs { is_honored(run, @refresh) and run.span.size() >= 1 }

  // A step in frames has exactly that many. It's kept so that the rule holds however `is_honored`
  // changes.
  claim every run in @runs { has_its_frames(run) }

  // Rounding never builds up.
  claim every run in @runs {
    frames.is_near(run.span.first, run.event.start) and frames.is_near(run.span.end, run.event.end)
  }

  // What starts at the same time starts on the same frame. The next claim covers this, but it's
  // kept as SPEC.md's own rule.
  claim every a in @runs, b in @runs {
    if a.event.start == b.event.start { a.span.first == b.span.first }
  }

  // An earlier time never goes to a later frame than a later time does. So events that meet in
  // time meet on a frame.
  claim every a in @runs, b in @runs { are_in_order(a, b) }

  // A flicker has the cycle whose rate is nearest. It's kept since the next claim takes whatever
  // `cycles_of` gives.
  claim every run in @runs {
    if run.event.action.flicker() is some(asked) {
      run.cycles?.period == flicker.period_of(asked.rate, @refresh)
    }
  }

  // For what this means on the screen, see reel.cut_cycle_adds_no_flash.
  claim every run in @runs { has_its_cycles(run, @refresh) }

  // It takes two frames to see something move. It's kept as a check on what `is_honored` calls a
  // still drift.
  claim every run in @runs {
    if drifts(run) { is_on_twice(run) }
  }

// Fails with every miss, and not just the first.
pub fn Schedule.new(events: [Event], grid: Grid) -> Schedule {
  claim fails == not misses_on(grid, events).is_empty()
  claim if fails NotHonored(refusal) { refusal.misses == misses_on(grid, events) }
  claim if succeeds {
    result.refresh == grid.refresh and result.runs == events.map(event => run_of(event, grid))
  }

  // The claims above go by `run_of` and `misses_in`. These two are kept to say what that comes to,
  // in the terms that `compile` promises.
  claim if fails NotHonored(refusal) {
    every miss in refusal.misses {
      events.has(miss.run.event)
        and is_true_miss(miss.run, grid.refresh)
        and keeps_whole_frames(miss.run, grid)
        and if grid.trial_starts.is_empty() { is_on_nearest_frames(miss.run) }
    }
  }

  claim if succeeds and grid.trial_starts.is_empty() {
    every run in result.runs { is_on_nearest_frames(run) }
  }

  runs = events.map(event => run_of(event, grid))
  misses = misses_of(runs, grid.refresh)
  if not misses.is_empty() { fail NotHonored { misses } }
  if runs.any(run => run.span.size() == 0) { panic("a hold has frames if all of its steps do") }

  proof runs_are_in_order(runs, grid)
  proof drifts_are_seen_twice(runs, grid)
  Schedule { refresh: grid.refresh, runs }
}

// Whether a schedule could be made. It keeps no runs, and stops at the first miss.
pub fn has_no_misses(events: [Event], grid: Grid) -> Bool {
  claim result == misses_on(grid, events).is_empty()

  events.all(event => misses_of([run_of(event, grid)], grid.refresh).is_empty())
}

// When the test was asked to end.
pub fn Schedule.end(self) -> Time { @runs.map(run => run.event.end).max() else 0 }

pub fn Schedule.frame_count(self) -> Frame {
  claim every run in @runs { run.span.end <= result }
  claim result == 0 or any run in @runs { run.span.end == result }

  @runs.map(run => run.span.end).max() else 0
}

// Every miss of every event, once each.
pub spec fn misses_on(grid: Grid, events: [Event]) -> [Miss] {
  events.map(event => run_of(event, grid)).flat_map(run => misses_in(run, grid.refresh))
}

pub spec fn has_its_frames(run: Run) -> Bool {
  if run.event.action.kind is :show(_, :frames(count)) | :pause(:frames(count)) {
    run.span.end - run.span.first == count
  } else {
    true
  }
}

spec fn is_on_twice(run: Run) -> Bool {
  any later in 0..run.span.size(), age in 0..later { is_on(run, age) and is_on(run, later) }
}

spec fn are_in_order(a: Run, b: Run) -> Bool {
  (if a.event.start <= b.event.start { a.span.first <= b.span.first })
    and (if a.event.start <= b.event.end { a.span.first <= b.span.end })
    and (if a.event.end <= b.event.start { a.span.end <= b.span.first })
    and (if a.event.end <= b.event.end { a.span.end <= b.span.end })
}
