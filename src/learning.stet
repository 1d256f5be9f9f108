// Learns how fast the well recovers, from the two instruments that a real controller has: a level
// gauge and a meter on the pump.
//
// Whatever the level gained, plus whatever was pumped out, must have seeped in. Inflow is in
// proportion to drawdown, so the ratio of their sums gives the rate. The gauge's rounding errors
// cancel from one minute to the next, so no minute may be skipped, however little the level moves.
import bytes { Bytes }
import ./calendar { hour }
import ./waterworks { Milliliters, Recovery, liter, max_recovery, rest_level, stop_level }

const full_drawdown = rest_level - stop_level

// The first estimate takes the equivalent of half an hour at full drawdown. At twelve hours' worth
// the sums are halved, so that the estimate follows a well that changes.
const enough_evidence = 30 * full_drawdown
const max_evidence = 12 * hour * full_drawdown

// Both are sums over the minutes that were observed, in milliliters.
pub type Learner { inflow: Int = 0, drawdown: Int = 0 }

pub Learner is Bytes

pub fn Learner.new() -> Learner { Learner {} }

// The gauge reads to the nearest millimeter, which is a liter.
fn gauge(level: Int) -> Int { (level + liter / 2) / liter * liter }

// Takes the levels at the start and the end of a minute, and what was pumped during it.
pub fn Learner.observe(edit self, before: Int, after: Int, pumped: Int) {
  @inflow += gauge(after) - gauge(before) + pumped
  @drawdown += rest_level - gauge(before)
  if @drawdown >= max_evidence {
    @inflow /= 2
    @drawdown /= 2
  }
}

// Levels that round to the same millimeter teach the same, so nothing finer than the gauge is used.
pub fn learns_only_from_the_gauge(
  learner: Learner,
  before: Milliliters,
  after: Milliliters,
  pumped: Milliliters,
) -> Bool {
  claim result

  var exact = copy learner, rounded = copy learner
  exact.observe(before, after, pumped)
  rounded.observe((before + 500) / 1000 * 1000, (after + 500) / 1000 * 1000, pumped)
  exact == rounded
}

// Returns none until the well has been drawn down for long enough to tell.
pub fn Learner.recovery(self) -> Recovery? {
  if @drawdown < enough_evidence { return none }
  rate = @inflow.mul_div(hour * full_drawdown, @drawdown * liter, :half_even)
    else panic("the rate is far smaller than the inflow")

  // The gauge's error can put a measurement just outside what a well can do.
  rate.clamp(0, max_recovery)
}
