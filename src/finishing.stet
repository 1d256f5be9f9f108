// When a herd will be watered. That depends on the weather and on when the other herds order, so a
// finishing time is the latest of several forecasts.
import ./calendar { Minute, day }
import ./forecast { Forecast, Outlook, always, may_assume }
import ./herds { Liters, Name, Refusal }
import ./ordering { Ordering }
import ./station { Station }
import ./sun { Sky }

// Within this many days, a weekday is enough to name the date.
pub const horizon_days = 6

// Returns when the last of a herd's animals will have drunk, or none if that's beyond the horizon.
pub fn finishing_time(station: Station, name: Name) -> Minute? {
  // **Any sky.** The answer allows for the days to come being all clear, cloudy or overcast.
  claim every sky: Sky {
    if result is some(at) {
      any finish_under(_, _, outlook) returned some(time) {
        outlook.sky == sky and time <= at <= outlook.until
      }
    }
  }

  // Each forecast starts from the real station, and nothing looks at another day's weather.
  claim before finish_under(start, place, _) {
    start == station and start.line.herds[place].name == name
  }

  claim before sun.sky(at) { at == station.now }
  claim never uses Station.step except [finish_under]

  place = station.line.herds.find_where(herd => herd.name == name) else panic("the herd is in line")

  // Overcast isn't always the worst. More sun can stop the pump for low water sooner, and lets the
  // herds that are at the well drink more before this one arrives.
  sun_for_others = Outlook { sky: :clear, until: station.line.herds[place].arrives }
  var latest = station.now
  for outlook in [always(:overcast), always(:cloudy), always(:clear), sun_for_others] {
    latest = max(latest, try finish_under(station, place, outlook))
  }

  latest
}

// No caller can spell this name, so it's never in line.
const newcomer: Name = "?"

// Returns the finishing time that a booking under a new name would be told.
pub fn finishing_time_if_booked(station: Station, need: Liters, arrival: Minute) -> Minute?
    fails Refusal {
  claim if succeeds { last finishing_time returned time and time == result }
  claim before finishing_time(trial, name) {
    trial.now == station.now
      and trial.works == station.works
      and trial.learner == station.learner
      and trial.line.without(name) == station.line.without(name)
  }

  var trial = copy station
  trial.line.book(newcomer, need, arrival, number: 1)  // No forecast looks at the number.
  finishing_time(trial, newcomer)
}

// Returns the latest finish under that outlook, of those for each guess at when the others order.
fn finish_under(station: Station, place: Size, outlook: Outlook) -> Minute? {
  claim before Station.step(then, sky, recovery) {
    may_assume(station, outlook, then.now, sky, recovery)
  }

  // From tomorrow on, the outlook isn't only allowed but followed.
  claim before Station.step(then, sky, _) {
    if then.now.floor_div(day) > station.now.floor_div(day) and then.now < outlook.until {
      sky == outlook.sky
    }
  }

  horizon = station.now + horizon_days * day
  var latest = station.now
  for guess in ordering.worth_trying(station.line, place, station.now) {
    latest = max(latest, try finish_with(Forecast(copy station, outlook), guess, place, horizon))
  }

  latest
}

// Runs one forecast, and returns when the herd in that place is watered.
fn finish_with(take trial: Forecast, guess: Ordering, place: Size, horizon: Minute) -> Minute? {
  for orders in guess.schedule(trial, place) {
    if run_until_watered(edit trial, place, min(orders.at, horizon)) is some(at) { return at }
    orders.carry_out(edit trial.station.line)
  }

  run_until_watered(edit trial, place, horizon)
}

// Returns when the herd in that place is watered, or stops at `end` and returns none.
fn run_until_watered(edit trial: Forecast, place: Size, end: Minute) -> Minute? {
  while not trial.station.line.herds[place].is_watered() {
    if trial.station.now >= end { return none }
    trial.step()
  }

  trial.station.now
}
