// How much water a newcomer is offered, which WATER and ASK report.
import ./calendar { Minute }
import ./forecast { Forecast, Outlook, always, may_assume }
import ./herds { Liters, household_margin }
import ./station { Station, household_draw }
import ./waterworks { liter, reserve, tank_capacity, trough_capacity }

// Returns the liters that a newcomer could drink at that time without waiting for the pump.
//
// Water that a herd hasn't ordered stays in the tank until then. If the herd were taken to drink it
// sooner, the offer would count on the pump refilling a tank that may really be full.
pub fn spare_liters_at(station: Station, arrival: Minute) -> Int {
  claim before Station.step(then, sky, recovery) {
    may_assume(station, Outlook { sky: :overcast, until: 0 }, then.now, sky, recovery)
  }

  // The offer is what's spare on arrival, if no herd orders any more before then.
  claim last spare_liters returned offer and offer == result
  claim before spare_liters(then) {
    then.now == max(station.now, arrival) and then.line.continues(station.line)
  }

  // **However late they order,** the offer fits beside the reserve and what the herds may yet
  // order.
  claim if result > 0 {
    result * liter + reserve + station.line.total_unordered() <= tank_capacity + trough_capacity
  }

  var ahead = Forecast(station, always(:overcast))
  ahead.run_until(arrival)
  spare_liters(ahead.station)
}

// Returns the first minute from `arrival` to `end` for which `spare_liters_at` offers that need.
pub fn first_with_enough(station: Station, need: Liters, arrival: Minute, end: Minute) -> Minute? {
  claim before Station.step(then, sky, recovery) {
    may_assume(station, Outlook { sky: :overcast, until: 0 }, then.now, sky, recovery)
  }

  claim if result is some(at) {
    arrival <= at <= end and last spare_liters returned offer and offer >= need
  }

  var ahead = Forecast(station, always(:overcast))
  for at in arrival..=end {
    ahead.run_until(at)
    if spare_liters(ahead.station) >= need { return at }
  }

  none
}

fn spare_liters(station: Station) -> Int {
  // **Nobody else's water.** What's offered leaves the reserve, and enough for every herd in line.
  claim if result > 0 {
    station.works.tank + station.works.trough - result * liter
      >= reserve + station.line.herds.sum(herd => herd.need - herd.drunk)
  }

  // **Nothing that's held.** It leaves what the bookings hold from a newcomer, even if their holds
  // have yet to begin, and though the household draws meanwhile.
  claim every at: Minute {
    if result > 0 {
      station.works.tank + station.works.trough - household_draw - result * liter
        >= reserve + station.line.held_ahead_of(station.line.herds.size, at)
    }
  }

  // A booking that doesn't hold yet counts too, since its hold may begin while the newcomer drinks.
  margin = if station.line.herds.any(herd => herd.has_booking()) { household_margin } else { 0 }

  // Even a full tank is drunk within three hours, in which the household draws at most once.
  kept = reserve + household_draw + station.line.thirst() + margin
  max(station.works.tank + station.works.trough - kept, 0) / liter
}
