// What was asked for beside what will play, for each event.
import ./flicker
import ./frames { Frame, Hz, Ms, Rate }
import ./pattern { ActionKind }
import ./rounding { Run }
import ./schedule { Schedule }

pub data Row {
  line: Int,
  shape: Text?,        // none for a pause
  held: Bool? = none,  // true for a hold, and otherwise left out
  first_frame: Frame,
  frames: Frame,
  start_ms: Compared<Ms>,
  duration_ms: Compared<Ms>,
  flicker: FlickerTiming?,
}

pub data Compared<T> { requested: T, actual: T }

pub data FlickerTiming { rate_hz: Compared<Hz>, frames_on: Int, frames_off: Int }

// Whether the row has what was asked of the run, and the frames that it gets.
spec fn reports(row: Row, run: Run, refresh: Rate) -> Bool {
  row.line == run.event.action.place.line
    and reports_kind(row, run.event.action.kind)
    and row.first_frame == run.span.first
    and row.first_frame + row.frames == run.span.end
    and frames.is_ms_of(row.start_ms.requested, run.event.start, refresh)
    and frames.is_duration_of(row.start_ms.actual, row.first_frame, refresh)
    and frames.is_ms_of(row.duration_ms.requested, run.event.end - run.event.start, refresh)
    and frames.is_duration_of(row.duration_ms.actual, row.frames, refresh)
    and reports_flicker(row.flicker, run, refresh)
}

spec fn reports_kind(row: Row, kind: ActionKind) -> Bool {
  match kind {
    :show(show, _) => row.shape == show.name and row.held is none
    :pause(_) => row.shape is none and row.held is none
    :hold(hold, _) => row.shape == hold.name and row.held == true
  }
}

spec fn reports_flicker(told: FlickerTiming?, run: Run, refresh: Rate) -> Bool {
  asked = run.event.action.flicker() else return told is none
  period = run.cycles?.period else return false
  told is some(cycle)
    and cycle.rate_hz.requested == asked.rate
    and 2 * (cycle.rate_hz.actual.units * period - refresh.units).abs() <= period
    and cycle.frames_on + cycle.frames_off == period
    and cycle.frames_on - cycle.frames_off == period % 2
}

// Returns the rows in the order that their events start, and then in the order that they're
// written. So a hold's comes before those of its steps.
pub fn rows_of(schedule: Schedule) -> List<Row> {
  // Each run has one row, which is true of it.
  claim is_permutation(result, schedule.runs.map(run => row_of(run, schedule.refresh)))
  claim every run in schedule.runs {
    any row in result { reports(row, run, schedule.refresh) }
  }

  claim every row in result {
    any run in schedule.runs { reports(row, run, schedule.refresh) }
  }

  claim every i in 1..result.size {
    result[i - 1].start_ms.requested <= result[i].start_ms.requested
  }

  runs = schedule.runs.sorted_by(run => row_order(run))
  prove every i in 1..runs.size { runs[i - 1].event.start <= runs[i].event.start }
  runs.map(run => row_of(run, schedule.refresh))
}

fn row_order(run: Run) -> (Int, Int, Int) {
  place = run.event.action.place
  (run.event.start, place.line, place.column)
}

fn row_of(run: Run, refresh: Rate) -> Row {
  action = run.event.action
  Row {
    line: action.place.line,
    shape: match action.kind {
      :show(show, _) => show.name
      :pause(_) => none
      :hold(hold, _) => hold.name
    },
    held: if action.kind is :hold(_, _) { true } else { none },
    first_frame: run.span.first,
    frames: run.span.size(),
    start_ms: Compared<Ms> {
      requested: frames.ms_of(run.event.start, refresh),
      actual: frames.duration_of(run.span.first, refresh),
    },
    duration_ms: Compared<Ms> {
      requested: frames.ms_of(run.event.length(), refresh),
      actual: frames.duration_of(run.span.size(), refresh),
    },
    flicker: flicker_of(run, refresh),
  }
}

fn flicker_of(run: Run, refresh: Rate) -> FlickerTiming? {
  asked = try run.event.action.flicker()
  period = try run.cycles?.period
  frames_on = flicker.frames_on(period)
  rate_hz = Compared<Hz> { requested: asked.rate, actual: flicker.rate_of(period, refresh) }
  FlickerTiming { rate_hz, frames_on, frames_off: period - frames_on }
}
