// Flicker in whole frames. Every cycle has the same number of frames, so the shape flickers
// steadily at a rate that the screen can make, and not unevenly around the one that was asked for.
import ./frames { Frame, Hz, Rate, Time, ticks_per_frame }

// The frames in one cycle. It takes two to be on and then off.
pub type Period = Int where 2 <= it <= 10_000_001

// How one run of a show flickers. Any cycle after the first `most_flashes` stays off.
pub data Cycles { period: Period, most_flashes: Size }

// Whether a cycle of `a` frames comes at least as near to the rate as one of `b` frames does.
pub spec fn is_as_near(a: Int, b: Int, rate: Rate, refresh: Rate) -> Bool {
  (refresh.units - rate.units * a).abs() * b <= (refresh.units - rate.units * b).abs() * a
}

// Returns the period whose rate is nearest to the given one, or the shorter period in a tie.
pub fn period_of(rate: Rate, refresh: Rate) -> Period {
  claim every other: Int {
    if other >= 2 { is_as_near(result, other, rate, refresh) }
  }

  short = refresh.units / rate.units
  if short < 2 { return 2 }
  long = short + 1
  too_fast_by = (refresh.units - rate.units * short) * long
  too_slow_by = (rate.units * long - refresh.units) * short
  if too_fast_by <= too_slow_by { short } else { long }
}

// Returns the cycles of a show that asks for `length`, and gets `size` frames. Each whole cycle
// flashes, and a last one that's cut short does only if the show asks for that many flashes.
pub fn cycles_of(rate: Rate, length: Time, size: Frame, refresh: Rate) -> Cycles {
  period = period_of(rate, refresh)
  Cycles { period, most_flashes: max(size / period, flashes_in(length, rate, refresh)) }
}

// The length times the rate, rounded up.
fn flashes_in(length: Time, rate: Rate, refresh: Rate) -> Size {
  one_flash = ticks_per_frame * refresh.units
  Size((i128(length) * rate.units + one_flash - 1) / one_flash)
}

// A cycle begins with its frames on, which get the extra one of an odd period.
pub fn frames_on(period: Period) -> Int { (period + 1) / 2 }

// Whether the shape is on, this many frames after it first appeared.
pub fn Cycles.is_on(self, age: Frame) -> Bool {
  age % @period < frames_on(@period) and age / @period < @most_flashes
}

// Returns how many frames it is from `age` until the shape goes off, or else its cycle ends.
pub fn Cycles.frames_to_switch(self, age: Frame) -> Int {
  (if @is_on(age) { frames_on(@period) } else { @period }) - age % @period
}

// Returns the rate of a cycle, to the nearest millihertz. This is only for reports.
pub fn rate_of(period: Period, refresh: Rate) -> Hz {
  Hz.units((2 * refresh.units + period) / (2 * period))
}
