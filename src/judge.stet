// Finds the ways in which a run misses what was asked of it. The spec functions at the end say what
// a miss is, apart from the code that finds one.
import ./flicker { Period }
import ./frames { Frame, Rate }
import ./rounding { Run, has_its_cycles, is_on, is_well_rounded }
import ./tolerance

pub type Fault =
  | no_frames          // It's too short to be seen at all, which no tolerance excuses.
  | duration(Frame)    // It gets this many frames.
  | rate(Period)       // Its flicker gets this cycle.
  | never_off(Period)  // It ends before its flicker first turns it off.
  | never_moves        // It drifts, but is on for only one frame.

pub data Miss { run: Run, fault: Fault }

pub fn misses_of(runs: [Run], refresh: Rate) -> List<Miss> {
  claim result == runs.flat_map(run => misses_in(run, refresh))

  var misses = List<Miss>()
  for run in runs {
    if duration_fault(run, refresh) is some(fault) { misses.push(Miss { run, fault }) }
    if flicker_fault(run, refresh) is some(fault) { misses.push(Miss { run, fault }) }
    if drift_fault(run) is some(fault) { misses.push(Miss { run, fault }) }
  }

  misses
}

fn duration_fault(run: Run, refresh: Rate) -> Fault? {
  claim (result is none) == has_good_duration(run, refresh)
  claim if result is some(fault) { duration_misses(run, refresh) == [Miss { run, fault }] }

  :show(_, duration) | :pause(duration) = run.event.action.kind else return none
  size = run.span.size()
  is_allowed = match duration {
    :time(length, allowed) => allowed.allows_duration(length, size, refresh)
    :frames(count) => size == count
  }

  if size == 0 { return :no_frames }
  if not is_allowed { return :duration(size) }
  none
}

fn flicker_fault(run: Run, refresh: Rate) -> Fault? {
  require (run.cycles is none) == (run.event.action.flicker() is none)
  claim (result is none) == has_good_rate(run, refresh)
  claim if result is some(fault) { flicker_misses(run, refresh) == [Miss { run, fault }] }

  asked = try run.event.action.flicker()
  period = try run.cycles?.period
  if not asked.tolerance.allows_rate(asked.rate, period, refresh) { return :rate(period) }
  if run.span.size() <= flicker.frames_on(period) { return :never_off(period) }
  none
}

fn drift_fault(run: Run) -> Fault? {
  claim (result is none) == not is_still_drift(run)
  claim if result is some(fault) { drift_misses(run) == [Miss { run, fault }] }

  :show(show, _) = run.event.action.kind else return none
  if show.from == show.to or run.span.size() == 0 { return none }

  // Only the fastest flicker is off in its second frame. It's on again in its third, or never.
  next_on = if run.cycles?.period == 2 { 2 } else { 1 }
  is_on_again = next_on < run.span.size() and (run.cycles?.is_on(next_on) else true)
  prove if is_on_again { is_on(run, next_on) }
  if is_on_again { none } else { :never_moves }
}

pub spec fn is_honored(run: Run, refresh: Rate) -> Bool {
  has_good_duration(run, refresh) and has_good_rate(run, refresh) and not is_still_drift(run)
}

spec fn has_good_duration(run: Run, refresh: Rate) -> Bool {
  // A hold is never a miss.
  :show(_, duration) | :pause(duration) = run.event.action.kind else return true
  size = run.span.end - run.span.first
  match duration {
    :time(length, allowed) =>
      size >= 1 and tolerance.is_within(allowed, length.units, size * 1_000_000_000, refresh.units)
    :frames(count) => size == count
  }
}

spec fn has_good_rate(run: Run, refresh: Rate) -> Bool {
  asked = run.event.action.flicker() else return run.cycles is none
  period = run.cycles?.period else return false
  tolerance.is_within(asked.tolerance, asked.rate.units, refresh.units, period)
    and run.span.end - run.span.first > (period + 1) / 2
}

// Whether the run drifts, and is on in its first frame and in no other.
pub spec fn is_still_drift(run: Run) -> Bool {
  drifts(run) and run.span.size() >= 1 and every age in 1..run.span.size() { not is_on(run, age) }
}

pub spec fn drifts(run: Run) -> Bool {
  run.event.action.kind is :show(show, _) and show.from != show.to
}

// Whether the run has the frames and the cycle that it should, and misses even so.
pub spec fn is_true_miss(run: Run, refresh: Rate) -> Bool {
  is_well_rounded(run, refresh) and not is_honored(run, refresh)
}

// What a run's author has to be told: about its duration, its flicker and its drift, in that order.
pub spec fn misses_in(run: Run, refresh: Rate) -> [Miss] {
  // A run has a miss exactly when it isn't honored, so the two accounts can't differ.
  claim if has_its_cycles(run, refresh) { result.is_empty() == is_honored(run, refresh) }
  claim every miss in result { miss.run == run and not is_honored(run, refresh) }

  duration_misses(run, refresh) + flicker_misses(run, refresh) + drift_misses(run)
}

spec fn duration_misses(run: Run, refresh: Rate) -> [Miss] {
  if has_good_duration(run, refresh) { return [] }
  size = run.span.end - run.span.first
  [Miss { run, fault: if size == 0 { :no_frames } else { :duration(size) } }]
}

spec fn flicker_misses(run: Run, refresh: Rate) -> [Miss] {
  if has_good_rate(run, refresh) { return [] }
  asked = run.event.action.flicker() else return []
  period = run.cycles?.period else return []
  is_rate_good = tolerance.is_within(asked.tolerance, asked.rate.units, refresh.units, period)
  [Miss { run, fault: if is_rate_good { :never_off(period) } else { :rate(period) } }]
}

spec fn drift_misses(run: Run) -> [Miss] {
  if is_still_drift(run) { [Miss { run, fault: :never_moves }] } else { [] }
}
