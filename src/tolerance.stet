// How far a duration or a flicker rate may be from what was asked for.
import ./flicker { Period }
import ./frames { Frame, Length, Rate, ticks_per_frame }

pub type Thousandths = Decimal(3)
pub type Amount = Thousandths where 0 <= it <= 86_400_000

pub type Tolerance =
  | absolute(Amount)  // in milliseconds for a duration, and in hertz for a rate
  | percent(Amount)   // of what was asked for

// Whether the fraction `numerator / denominator` is within the tolerance of `asked`. The fraction
// and `asked` are both in thousandths.
pub spec fn is_within(tolerance: Tolerance, asked: Int, numerator: Int, denominator: Int) -> Bool {
  match tolerance {
    :absolute(margin) =>
      (asked - margin.units) * denominator <= numerator <= (asked + margin.units) * denominator
    :percent(share) => asked * (100_000 - share.units) * denominator
      <= 100_000 * numerator
      <= asked * (100_000 + share.units) * denominator
  }
}

// Whether that many frames last near enough to the length. It compares exact values, and not the
// rounded ones that are reported.
pub fn Tolerance.allows_duration(self, asked: Length, frames: Frame, refresh: Rate) -> Bool {
  claim result == is_within(self, asked.units, frames * 1_000_000_000, refresh.units)

  @allows(asked.units, frames * ticks_per_frame, refresh.units)
}

// Whether a cycle of that many frames comes near enough to the rate.
pub fn Tolerance.allows_rate(self, asked: Rate, period: Period, refresh: Rate) -> Bool {
  claim result == is_within(self, asked.units, refresh.units, period)

  @allows(asked.units, refresh.units, period)
}

type Asked = Int where 0 <= it <= 86_400_000_000
type Denominator = Int where 1 <= it <= 10_000_001

fn Tolerance.allows(self, asked: Asked, numerator: Int, denominator: Denominator) -> Bool {
  claim result == is_within(self, asked, numerator, denominator)

  target = i128(asked) * denominator
  error = max(target - numerator, numerator - target)
  match self {
    :absolute(margin) => error <= i128(margin.units) * denominator
    :percent(share) => error * 100_000 <= target * share.units
  }
}
