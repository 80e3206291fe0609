// What was asked for beside what will play, for each event.
import ./flicker
import ./frames { Frame, Hz, Ms, Rate }
import ./schedule { Run, Schedule }

pub data Row {
  line: Int,
  shape: Text?,  // none for a pause
  first_frame: Frame,
  frames: Frame,
  start_ms: Compared<Ms>,
  duration_ms: Compared<Ms>,
  flicker: FlickerTiming?,
}

pub data Compared<T> { requested: T, actual: T }

pub data FlickerTiming { rate_hz: Compared<Hz>, frames_on: Int, frames_off: Int }

// Returns the rows in the order that their events start.
pub fn rows_of(schedule: Schedule) -> List<Row> {
  var rows = schedule.runs.map(run => row_of(run, schedule.refresh))
  rows.sort_by_int(row => row.start_ms.requested.units)
  rows
}

fn row_of(run: Run, refresh: Rate) -> Row {
  action = run.event.action
  Row {
    line: action.place.line,
    shape: action.show?.name,
    first_frame: run.span.first,
    frames: run.span.size(),
    start_ms: Compared<Ms> {
      requested: run.event.start,
      actual: frames.duration_of(run.span.first, refresh),
    },
    duration_ms: Compared<Ms> {
      requested: action.length,
      actual: frames.duration_of(run.span.size(), refresh),
    },
    flicker: flicker_of(run, refresh),
  }
}

fn flicker_of(run: Run, refresh: Rate) -> FlickerTiming? {
  asked = try run.event.action.show?.flicker
  period = try run.period
  frames_on = flicker.frames_on(period)
  rate_hz = Compared<Hz> { requested: asked.rate, actual: flicker.rate_of(period, refresh) }
  FlickerTiming { rate_hz, frames_on, frames_off: period - frames_on }
}
