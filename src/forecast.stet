// A copy of the station that runs ahead on what the controller knows, for offers and finishing
// times. Nothing here is given the well's true recovery.
import ./calendar { Minute, day, hour }
import ./station { Station }
import ./sun { Sky }
import ./waterworks { Recovery }

// A guess at the days that haven't dawned. They have this sky until that time, and are then
// overcast.
pub data Outlook { sky: Sky, until: Minute }

pub fn always(sky: Sky) -> Outlook { Outlook { sky, until: Int.max_value() } }

pub type Forecast {
  pub station: Station,
  recovery: Recovery,
  today: Sky?,
  midnight: Minute,
  outlook: Outlook,
}

// A well that hasn't been measured is taken not to refill.
pub fn Forecast.new(take station: Station, outlook: Outlook) -> Forecast {
  Forecast {
    recovery: station.learner.recovery() else 0,
    today: sun.visible_sky(station.now),
    midnight: (station.now.floor_div(day) + 1) * day,
    outlook,
    station,
  }
}

fn Forecast.sky(self) -> Sky {
  if @station.now < @midnight and @today is some(seen) { return seen }
  if @station.now < @outlook.until { @outlook.sky } else { :overcast }
}

pub fn Forecast.step(edit self) { _ = @station.step(@sky(), @recovery) }

pub fn Forecast.run_until(edit self, end: Minute) {
  while @station.now < end {
    invariant old @station.now <= @station.now <= max(old @station.now, end)
    invariant @station.line.continues(old @station.line)
    invariant @station.line.total_unordered() == old @station.line.total_unordered()

    @step()
  }
}

// **Only what's been measured.** A forecast may count on the learned recovery, and on today's sky
// once the sun is up. Any other day is overcast, or follows the outlook.
pub spec fn may_assume(
  known: Station,
  outlook: Outlook,
  at: Minute,
  sky: Sky,
  recovery: Recovery,
) -> Bool {
  has_dawned = at.floor_div(day) * day + 6 * hour < known.now
  recovery == (known.learner.recovery() else 0)
    and (sky is :overcast
      or (has_dawned and sky == sun.sky(known.now))
      or (at < outlook.until and sky == outlook.sky))
}
