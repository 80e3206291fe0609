// Times, rates and whole frames. All of the arithmetic is exact, and only `frame_at` rounds a time
// that anything else is worked out from.

pub type Ms = Decimal(3)
pub type Hz = Decimal(3)

// A time since the test began. The bounds on times and rates keep their product in an Int.
pub type Time = Ms where 0 <= it <= 86_400_000
pub type Length = Ms where 0 < it <= 86_400_000
pub type Rate = Hz where 0 < it <= 10_000

// A frame's number, from 0, or a count of frames. The bound is 24 hours at the highest rate, and
// one more for rounding.
pub type Frame = Int where 0 <= it <= 864_000_001

// The frames from `first` up to `end`, which isn't one of them.
pub data Span { first: Frame, end: Frame } where first <= end

// A time's units are microseconds, and a rate's are millihertz, so their product counts billionths
// of a frame. We call those ticks.
pub const ticks_per_frame = 1_000_000_000

pub fn Span.size(self) -> Frame { @end - @first }

// Whether the frame begins within half a frame of the time.
pub spec fn is_nearest(frame: Int, time: Time, refresh: Rate) -> Bool {
  2 * (frame * 1_000_000_000 - time.units * refresh.units).abs() <= 1_000_000_000
}

// Whether the frame begins within one frame of the time.
pub spec fn is_near(frame: Int, time: Time, refresh: Rate) -> Bool {
  (frame * 1_000_000_000 - time.units * refresh.units).abs() <= 1_000_000_000
}

// Returns the frame that begins nearest to the time, or the later one in a tie.
pub fn frame_at(time: Time, refresh: Rate) -> Frame {
  claim is_nearest(result, time, refresh)

  (time.units * refresh.units + ticks_per_frame / 2) / ticks_per_frame
}

// Whether that many frames last this long, to within half a microsecond.
pub spec fn is_duration_of(time: Ms, frames: Int, refresh: Rate) -> Bool {
  2 * (time.units * refresh.units - frames * 1_000_000_000).abs() <= refresh.units
}

// Returns how long the frames last, to the nearest microsecond. This is only for reports.
pub fn duration_of(frames: Frame, refresh: Rate) -> Ms {
  claim is_duration_of(result, frames, refresh)

  Ms.units((2 * frames * ticks_per_frame + refresh.units) / (2 * refresh.units))
}

// Writes a number without the zeros that end its fraction, as in 7.5.
pub fn brief<D: Decimal>(number: D) -> Text { number.text().without_trailing_zeros() }
