// What the clock says about a sender that has a period. Every span of time here is in microseconds.
import ./schema { Sender }

type Period = Int where 1000 <= it <= 60_000_000
type Tolerance = Int where 0 <= it <= 60_000_000

pub data Pace { period: Period, tolerance: Tolerance }

// Each holds how far the frame was from when it was due.
pub type TimingFault = early(Int) | late(Int)

const default_tolerance_percent = 10
const longest_countable_gap = 24h.micros()

// Returns none for a sender with no period.
pub fn pace_of(sender: Sender) -> Pace? {
  claim (result is none) == (sender.period_ms is none)
  claim if result is some(pace) and sender.period_ms is some(period_ms) {
    pace.period == period_ms * 1000
      and pace.tolerance * 100 == pace.period * (sender.tolerance_percent else 10)
  }

  period_ms = try sender.period_ms
  percent = sender.tolerance_percent else default_tolerance_percent
  Pace { period: period_ms * 1000, tolerance: period_ms * 10 * percent }
}

// How many steps the clock says that a frame at this distance is on, if it can say.
pub fn Pace.steps_in(self, distance: Int) -> Int? {
  claim result == @whole_periods(distance)

  if distance > longest_countable_gap or 2 * distance < @period { return none }
  (2 * distance + @period) / (2 * @period)
}

// The distance in periods, rounded to the nearest with halves up, from one period up to a day.
pub spec fn Pace.whole_periods(self, distance: Int) -> Int? {
  claim if result is some(n) {
    n >= 1 and -@period <= 2 * (distance - n * @period) < @period
  }

  n = distance.floor_div(@period) + Int(2 * distance.floor_mod(@period) >= @period)
  if n >= 1 and distance <= 86_400_000_000 { n } else { none }
}

// Judges a frame that's due this many periods after the one before it.
pub fn Pace.fault_in(self, distance: Int, periods: Int) -> TimingFault? {
  miss = distance - periods * @period
  if miss > @tolerance { :late(miss) } else if miss < -@tolerance { :early(-miss) } else { none }
}
