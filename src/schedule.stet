// Gives each event its frames on one screen, or says what that screen can't honor.
import ./flicker { Cycles, Period }
import ./frames { Frame, Rate, Span, Time }
import ./grid { Grid, is_unbroken, order_is_kept, whole_frames_stay_whole }
import ./timeline { Event }
import ./tolerance

// An event with its frames. `cycles` is none unless it flickers.
pub data Run { event: Event, span: Span, cycles: Cycles? }

pub type Fault =
  | no_frames          // It's too short to be seen at all, which no tolerance excuses.
  | duration(Frame)    // It gets this many frames.
  | rate(Period)       // Its flicker gets this cycle.
  | never_off(Period)  // It ends before its flicker first turns it off.
  | never_moves        // It drifts, but is on for only one frame.

pub data Miss { run: Run, fault: Fault }

pub data NotHonored { misses: List<Miss> }

// A test that its screen can honor. The runs are in the order of their events.
pub type Schedule { pub readonly refresh: Rate, pub readonly runs: List<Run> }
  claim every run in @runs { is_honored(run, @refresh) and run.span.size() >= 1 }

  // A step in frames has exactly that many.
  claim every run in @runs { has_its_frames(run) }

  // Rounding never builds up.
  claim every run in @runs {
    frames.is_near(run.span.first, run.event.start) and frames.is_near(run.span.end, run.event.end)
  }

  // What starts at the same time starts on the same frame, and what follows leaves no gap.
  claim every a in @runs, b in @runs {
    (if a.event.start == b.event.start { a.span.first == b.span.first })
      and (if a.event.end == b.event.start { a.span.end == b.span.first })
  }

  // An earlier time never goes to a later frame than a later time does.
  claim every a in @runs, b in @runs { are_in_order(a, b) }

  // A flicker has the cycle whose rate is nearest.
  claim every run in @runs {
    if run.event.action.flicker() is some(asked) {
      run.cycles?.period == flicker.period_of(asked.rate, @refresh)
    }
  }

  // For what this means on the screen, see reel.cut_cycle_adds_no_flash.
  claim every run in @runs { has_its_cycles(run, @refresh) }

  // It takes two frames to see something move.
  claim every run in @runs {
    if drifts(run) {
      any later in 0..run.span.size(), age in 0..later { is_on(run, age) and is_on(run, later) }
    }
  }

pub spec fn has_its_frames(run: Run) -> Bool {
  if run.event.action.kind is :show(_, :frames(count)) | :pause(:frames(count)) {
    run.span.end - run.span.first == count
  } else {
    true
  }
}

spec fn are_in_order(a: Run, b: Run) -> Bool {
  (if a.event.start <= b.event.start { a.span.first <= b.span.first })
    and (if a.event.start <= b.event.end { a.span.first <= b.span.end })
    and (if a.event.end <= b.event.start { a.span.end <= b.span.first })
    and (if a.event.end <= b.event.end { a.span.end <= b.span.end })
}

spec fn keeps_whole_frames(run: Run, grid: Grid) -> Bool {
  length = run.event.end - run.event.start
  if length % 1_000_000_000 != 0 or not is_unbroken(run.event, grid.trial_starts) { return true }
  run.span.end - run.span.first == length / 1_000_000_000
}

spec fn drifts(run: Run) -> Bool {
  run.event.action.kind is :show(show, _) and show.from != show.to
}

// Whether the run hasn't flickered off, this many frames after its first.
spec fn is_on(run: Run, age: Int) -> Bool {
  cycles = run.cycles else return true
  2 * (age % cycles.period) < cycles.period and age / cycles.period < cycles.most_flashes
}

pub spec fn is_on_nearest_frames(run: Run) -> Bool {
  frames.is_nearest(run.span.first, run.event.start)
    and frames.is_nearest(run.span.end, run.event.end)
}

// Whether the run has the frames and the cycle that it should, and misses even so.
pub spec fn is_true_miss(run: Run, refresh: Rate) -> Bool {
  is_well_rounded(run, refresh) and not is_honored(run, refresh)
}

spec fn is_well_rounded(run: Run, refresh: Rate) -> Bool {
  frames.is_near(run.span.first, run.event.start)
    and frames.is_near(run.span.end, run.event.end)
    and has_its_cycles(run, refresh)
}

spec fn has_its_cycles(run: Run, refresh: Rate) -> Bool {
  asked = run.event.action.flicker() else return run.cycles is none
  run.cycles == flicker.cycles_of(asked.rate, run.event.length(), run.span.size(), refresh)
}

spec fn is_honored(run: Run, refresh: Rate) -> Bool {
  has_good_duration(run, refresh) and has_good_rate(run, refresh) and not is_still_drift(run)
}

spec fn has_good_duration(run: Run, refresh: Rate) -> Bool {
  // A hold is never a miss.
  :show(_, duration) | :pause(duration) = run.event.action.kind else return true
  size = run.span.end - run.span.first
  match duration {
    :time(length, allowed) =>
      size >= 1 and tolerance.is_within(allowed, length.units, size * 1_000_000_000, refresh.units)
    :frames(count) => size == count
  }
}

spec fn has_good_rate(run: Run, refresh: Rate) -> Bool {
  asked = run.event.action.flicker() else return run.cycles is none
  period = run.cycles?.period else return false
  tolerance.is_within(asked.tolerance, asked.rate.units, refresh.units, period)
    and run.span.end - run.span.first > (period + 1) / 2
}

// Whether the run drifts, and is on in its first frame and in no other.
spec fn is_still_drift(run: Run) -> Bool {
  drifts(run) and run.span.size() >= 1 and every age in 1..run.span.size() { not is_on(run, age) }
}

// What a run's author has to be told: about its duration, its flicker and its drift, in that order.
spec fn misses_in(run: Run, refresh: Rate) -> [Miss] {
  duration_misses(run, refresh) + flicker_misses(run, refresh) + drift_misses(run)
}

spec fn duration_misses(run: Run, refresh: Rate) -> [Miss] {
  if has_good_duration(run, refresh) { return [] }
  size = run.span.end - run.span.first
  [Miss { run, fault: if size == 0 { :no_frames } else { :duration(size) } }]
}

spec fn flicker_misses(run: Run, refresh: Rate) -> [Miss] {
  if has_good_rate(run, refresh) { return [] }
  asked = run.event.action.flicker() else return []
  period = run.cycles?.period else return []
  is_rate_good = tolerance.is_within(asked.tolerance, asked.rate.units, refresh.units, period)
  [Miss { run, fault: if is_rate_good { :never_off(period) } else { :rate(period) } }]
}

spec fn drift_misses(run: Run) -> [Miss] {
  if is_still_drift(run) { [Miss { run, fault: :never_moves }] } else { [] }
}

// Every miss of every event, once each.
pub spec fn misses_on(grid: Grid, events: [Event]) -> [Miss] {
  events.map(event => run_of(event, grid)).flat_map(run => misses_in(run, grid.refresh))
}

// Fails with every miss, and not just the first.
pub fn Schedule.new(events: [Event], grid: Grid) -> Schedule {
  claim fails == events.any(event => not is_honored(run_of(event, grid), grid.refresh))
  claim if fails NotHonored(refusal) {
    every event in events {
      is_honored(run_of(event, grid), grid.refresh)
        or any miss in refusal.misses { miss.run.event == event }
    }
  }

  claim fails == not misses_on(grid, events).is_empty()
  claim if fails NotHonored(refusal) { refusal.misses == misses_on(grid, events) }
  claim if fails NotHonored(refusal) {
    every miss in refusal.misses {
      events.has(miss.run.event)
        and is_true_miss(miss.run, grid.refresh)
        and keeps_whole_frames(miss.run, grid)
        and if grid.trial_starts.is_empty() { is_on_nearest_frames(miss.run) }
    }
  }

  claim if succeeds {
    result.refresh == grid.refresh and result.runs == events.map(event => run_of(event, grid))
  }

  claim if succeeds and grid.trial_starts.is_empty() {
    every run in result.runs { is_on_nearest_frames(run) }
  }

  runs = events.map(event => run_of(event, grid))
  misses = misses_of(runs, grid.refresh)
  if not misses.is_empty() { fail NotHonored { misses } }
  if runs.any(run => run.span.size() == 0) { panic("a hold has frames if all of its steps do") }

  // A drift is on in its first frame, and isn't still, so it's on in a later one too.
  prove every run in runs { is_on(run, 0) and not is_still_drift(run) }
  prove every a in runs, b in runs { are_in_order(a, b) } by {
    runs_are_in_order(a.event, b.event, grid)
  }

  Schedule { refresh: grid.refresh, runs }
}

// Whether a schedule could be made. It keeps no runs, and stops at the first miss.
pub fn has_no_misses(events: [Event], grid: Grid) -> Bool {
  claim result == misses_on(grid, events).is_empty()

  events.all(event => misses_of([run_of(event, grid)], grid.refresh).is_empty())
}

// When the test was asked to end.
pub fn Schedule.end(self) -> Time { @runs.map(run => run.event.end).max() else 0 }

pub fn Schedule.frame_count(self) -> Frame {
  claim every run in @runs { run.span.end <= result }
  claim result == 0 or any run in @runs { run.span.end == result }

  @runs.map(run => run.span.end).max() else 0
}

// Rounds both ends by themselves, and never the length between them. So the error of one event
// isn't handed on to the next, and events that meet in time meet on a frame.
fn run_of(event: Event, grid: Grid) -> Run {
  claim result.event == event
  claim is_well_rounded(result, grid.refresh)
  claim if grid.trial_starts.is_empty() { is_on_nearest_frames(result) }
  claim keeps_whole_frames(result, grid)

  (first, end) = (grid.frame_of(event.start), grid.frame_of(event.end))

  // This is why a step in frames gets that many: no trial begins during it, or soon after.
  prove if (event.end - event.start) % 1_000_000_000 == 0
      and is_unbroken(event, grid.trial_starts) {
    end - first == (event.end - event.start) / 1_000_000_000
  } by {
    whole_frames_stay_whole(grid, event, (event.end - event.start) / 1_000_000_000)
  }

  span = Span { first, end }
  cycles = event.action.flicker()
    .map(asked => flicker.cycles_of(asked.rate, event.length(), span.size(), grid.refresh))
  Run { event, span, cycles }
}

proof fn runs_are_in_order(a: Event, b: Event, grid: Grid) {
  claim are_in_order(run_of(a, grid), run_of(b, grid))

  if a.start <= b.start { order_is_kept(grid, a.start, b.start) }
  if a.start <= b.end { order_is_kept(grid, a.start, b.end) }
  if a.end <= b.start { order_is_kept(grid, a.end, b.start) }
  if a.end <= b.end { order_is_kept(grid, a.end, b.end) }
}

fn misses_of(runs: [Run], refresh: Rate) -> List<Miss> {
  claim every run in runs {
    is_honored(run, refresh) or any miss in result { miss.run == run }
  }

  claim every miss in result { runs.has(miss.run) and not is_honored(miss.run, refresh) }
  claim result == runs.flat_map(run => misses_in(run, refresh))

  var misses = List<Miss>()
  for run in runs {
    if duration_fault(run, refresh) is some(fault) { misses.push(Miss { run, fault }) }
    if flicker_fault(run, refresh) is some(fault) { misses.push(Miss { run, fault }) }
    if drift_fault(run) is some(fault) { misses.push(Miss { run, fault }) }
  }

  misses
}

fn duration_fault(run: Run, refresh: Rate) -> Fault? {
  claim (result is none) == has_good_duration(run, refresh)
  claim if result is some(fault) { duration_misses(run, refresh) == [Miss { run, fault }] }

  :show(_, duration) | :pause(duration) = run.event.action.kind else return none
  size = run.span.size()
  is_allowed = match duration {
    :time(length, allowed) => allowed.allows_duration(length, size, refresh)
    :frames(count) => size == count
  }

  if size == 0 { return :no_frames }
  if not is_allowed { return :duration(size) }
  none
}

fn flicker_fault(run: Run, refresh: Rate) -> Fault? {
  require (run.cycles is none) == (run.event.action.flicker() is none)
  claim (result is none) == has_good_rate(run, refresh)
  claim if result is some(fault) { flicker_misses(run, refresh) == [Miss { run, fault }] }

  asked = try run.event.action.flicker()
  period = try run.cycles?.period
  if not asked.tolerance.allows_rate(asked.rate, period, refresh) { return :rate(period) }
  if run.span.size() <= flicker.frames_on(period) { return :never_off(period) }
  none
}

fn drift_fault(run: Run) -> Fault? {
  claim (result is none) == not is_still_drift(run)
  claim if result is some(fault) { drift_misses(run) == [Miss { run, fault }] }

  :show(show, _) = run.event.action.kind else return none
  if show.from == show.to or run.span.size() == 0 { return none }

  // Only the fastest flicker is off in its second frame. It's on again in its third, or never.
  next_on = if run.cycles?.period == 2 { 2 } else { 1 }
  is_on_again = next_on < run.span.size() and (run.cycles?.is_on(next_on) else true)
  prove if is_on_again { is_on(run, next_on) }
  if is_on_again { none } else { :never_moves }
}
