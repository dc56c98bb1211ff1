// Amounts of render time. They're kept in whole milliseconds, so that sums are exact.
import json { Json }

pub type Ms = Int where it >= 0

pub type Hours = Decimal(2)
pub type Seconds = Decimal(3)

// Hours as a lead gives them.
pub type Allowance = Hours where 0 <= it <= 100_000_000

// One frame's time, which is at most 30 days.
pub type FrameSeconds = Seconds where 0.001 <= it <= 2_592_000

const ms_per_hundredth_of_hour = 36_000

pub fn ms_of_hours(hours: Allowance) -> Ms {
  claim 100 * result == hours.units * 3_600_000

  hours.units * ms_per_hundredth_of_hour
}

// An amount in a reply. `seconds` is exact. `hours` is rounded up, so that a lead who grants the
// hours that a job is said to need has granted enough.
pub data Amount is Json { hours: Hours, seconds: Seconds }

pub fn Amount.new(ms: Ms) -> Amount {
  claim result.seconds.units == ms
  claim (result.hours.units - 1) * 3_600_000 < 100 * ms <= result.hours.units * 3_600_000

  Amount { hours: Hours.units(ms.ceil_div(ms_per_hundredth_of_hour)), seconds: Seconds.units(ms) }
}

expect ms_of_hours(1.5) == 5_400_000
expect json.encode(Amount(5_400_000)) == `{"hours":1.50,"seconds":5400.000}`
expect json.encode(Amount(1)) == `{"hours":0.01,"seconds":0.001}`
