// Times, rates and whole frames. All of the arithmetic is exact, and only `frame_at` rounds a time
// that anything else is worked out from.

pub type Ms = Decimal(3)
pub type Hz = Decimal(3)

// The bounds on lengths and rates keep their product in an Int.
pub type Length = Ms where 0 < it <= 86_400_000
pub type Rate = Hz where 0 < it <= 10_000

// A frame's number, from 0, or a count of frames. The bound is 24 hours at the highest rate, and
// one more for rounding.
pub type Frame = Int where 0 <= it <= 864_000_001

// The frames from `first` up to `end`, which isn't one of them.
pub data Span { first: Frame, end: Frame } where first <= end

// A length's units are microseconds, and a rate's are millihertz, so their product counts
// billionths of a frame. We call those ticks.
//
// Claims and spec functions write this number out, as they do the two frames between trials and the
// limits on a test. That's on purpose: if they used the code's constants, a slip in one would
// change the code and its check alike.
pub const ticks_per_frame = 1_000_000_000

// A time since the test began, in ticks, which are exact for both milliseconds and frames. The
// bound is 24 hours at the highest rate.
pub type Time = Int where 0 <= it <= 864_000_000_000_000_000

pub fn ticks_in(length: Length, refresh: Rate) -> Time { length.units * refresh.units }

pub fn Span.size(self) -> Frame { @end - @first }

// Whether the frame begins within half a frame of the time.
pub spec fn is_nearest(frame: Int, time: Time) -> Bool {
  2 * (frame * 1_000_000_000 - time).abs() <= 1_000_000_000
}

// Whether the frame begins within one frame of the time.
pub spec fn is_near(frame: Int, time: Time) -> Bool {
  (frame * 1_000_000_000 - time).abs() <= 1_000_000_000
}

// Returns the frame that begins nearest to the time, or the later one in a tie.
pub fn frame_at(time: Time) -> Frame {
  claim is_nearest(result, time)

  (time + ticks_per_frame / 2) / ticks_per_frame
}

// Whether that many ticks last this long, to within half a microsecond.
pub spec fn is_ms_of(time: Ms, ticks: Int, refresh: Rate) -> Bool {
  2 * (time.units * refresh.units - ticks).abs() <= refresh.units
}

pub spec fn is_duration_of(time: Ms, frames: Int, refresh: Rate) -> Bool {
  is_ms_of(time, frames * 1_000_000_000, refresh)
}

// Returns how long the ticks last, to the nearest microsecond. This is only for reports.
pub fn ms_of(ticks: Int, refresh: Rate) -> Ms {
  require 0 <= ticks <= 864_000_001 * ticks_per_frame
  claim is_ms_of(result, ticks, refresh)

  Ms.units((2 * ticks + refresh.units) / (2 * refresh.units))
}

pub fn duration_of(frames: Frame, refresh: Rate) -> Ms {
  claim is_duration_of(result, frames, refresh)

  ms_of(frames * ticks_per_frame, refresh)
}

// Writes a number without the zeros that end its fraction, as in 7.5.
pub fn brief<D: Decimal>(number: D) -> Text { number.text().without_trailing_zeros() }
