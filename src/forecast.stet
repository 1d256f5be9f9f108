// Estimates, made by running a copy of the station ahead on what the controller knows. Nothing here
// is given the well's true recovery.
import ./calendar { Minute, day, hour }
import ./herds { Name }
import ./station { Station, household_draw }
import ./sun { Sky }
import ./waterworks { Recovery, liter, reserve, tank_capacity, trough_capacity }

// Within this many days, a weekday is enough to name the date.
pub const horizon_days = 6

type Forecast { station: Station, recovery: Recovery, sky: Sky, midnight: Minute }

// Where the controller doesn't know, it assumes the worst: an unmeasured well doesn't refill, and a
// day that hasn't dawned is overcast.
fn Forecast.new(take station: Station) -> Forecast {
  Forecast {
    recovery: station.learner.recovery() else 0,
    sky: sun.visible_sky(station.now) else :overcast,
    midnight: (station.now.floor_div(day) + 1) * day,
    station,
  }
}

fn Forecast.step(edit self) {
  _ = @station.step(if @station.now < @midnight { @sky } else { :overcast }, @recovery)
}

// **Only what's been measured.** A forecast may count on the learned recovery, and on today's sky
// once the sun is up. Any other day is overcast.
spec fn may_assume(known: Station, at: Minute, sky: Sky, recovery: Recovery) -> Bool {
  has_dawned = at.floor_div(day) * day + 6 * hour < known.now
  recovery == (known.learner.recovery() else 0)
    and (sky is :overcast or (has_dawned and sky == sun.sky(known.now)))
}

// Returns when the last of a herd's animals will have drunk, or none if that's beyond the horizon.
pub fn finish(station: Station, name: Name) -> Minute? {
  claim before Station.step(then, sky, recovery) { may_assume(station, then.now, sky, recovery) }

  var ahead = Forecast(station)
  ahead.station.line.order_everything()
  for _ in 0..=horizon_days * day {
    herd = ahead.station.line.herd(name) else panic("the herd is in line")
    if herd.is_watered() { return ahead.station.now }
    ahead.step()
  }

  none
}

// Returns the liters that a newcomer could drink at that time without waiting for the pump.
//
// Water that a herd hasn't ordered stays in the tank until then. If the herd were taken to drink it
// sooner, the offer would count on the pump refilling a tank that may really be full.
pub fn spare_liters_at(station: Station, arrival: Minute) -> Int {
  claim before Station.step(then, sky, recovery) { may_assume(station, then.now, sky, recovery) }

  // The offer is what's spare on arrival, if no herd orders any more before then.
  claim last spare_liters returned offer and offer == result
  claim before spare_liters(then) {
    then.now == max(station.now, arrival) and then.line.continues(station.line)
  }

  // **However late they order,** the offer fits beside the reserve and what the herds may yet
  // order.
  claim if result > 0 {
    result * liter + reserve + station.line.total_unordered() <= tank_capacity + trough_capacity
  }

  var ahead = Forecast(station)
  while ahead.station.now < arrival {
    invariant station.now <= ahead.station.now <= max(station.now, arrival)
    invariant ahead.station.line.continues(station.line)
    invariant ahead.station.line.total_unordered() == station.line.total_unordered()

    ahead.step()
  }

  spare_liters(ahead.station)
}

fn spare_liters(station: Station) -> Int {
  // **Nobody else's water.** What's offered leaves the reserve, and enough for every herd in line.
  claim if result > 0 {
    station.works.tank + station.works.trough - result * liter
      >= reserve + station.line.herds.sum(herd => herd.need - herd.drunk)
  }

  // Even a full tank is drunk within three hours, in which the household draws at most once.
  kept = reserve + household_draw + station.line.thirst()
  max(station.works.tank + station.works.trough - kept, 0) / liter
}
