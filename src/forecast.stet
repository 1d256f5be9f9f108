// Estimates, made by running a copy of the station ahead on what the controller knows. Nothing here
// is given the well's true recovery.
import ./calendar { Minute, day }
import ./herds { Name }
import ./station { Station }
import ./sun { Sky }
import ./waterworks { Recovery }

// Within this many days, a weekday is enough to name the date.
pub const horizon_days = 6

type Forecast { station: Station, recovery: Recovery, sky: Sky, midnight: Minute }

// Where the controller doesn't know, it assumes the worst: an unmeasured well doesn't refill, a day
// that hasn't dawned is overcast, and every herd orders all that it needs.
fn Forecast.new(take station: Station) -> Forecast {
  station.line.order_everything()
  Forecast {
    recovery: station.learner.recovery() else 0,
    sky: sun.visible_sky(station.now) else :overcast,
    midnight: (station.now.floor_div(day) + 1) * day,
    station,
  }
}

fn Forecast.step(edit self) {
  _ = @station.step(if @station.now < @midnight { @sky } else { :overcast }, @recovery)
}

// Returns when the last of a herd's animals will have drunk, or none if that's beyond the horizon.
pub fn finish(station: Station, name: Name) -> Minute? {
  var ahead = Forecast(station)
  for _ in 0..=horizon_days * day {
    herd = ahead.station.line.herd(name) else panic("the herd is in line")
    if herd.is_watered() { return ahead.station.now }
    ahead.step()
  }

  none
}
