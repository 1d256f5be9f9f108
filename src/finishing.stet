// When a herd will be watered. That depends on the weather and on when the other herds order, so a
// finishing time is the latest of several forecasts.
import ./calendar { Minute, day }
import ./forecast { Forecast, Outlook, always, may_assume }
import ./herds { Line, Liters, Name, Refusal, drinking_flow }
import ./station { Station }
import ./sun { Sky }

// Within this many days, a weekday is enough to name the date.
pub const horizon_days = 6

// Returns when the last of a herd's animals will have drunk, or none if that's beyond the horizon.
pub fn finishing_time(station: Station, name: Name) -> Minute? {
  // **Any sky.** The answer allows for the days to come being all clear, cloudy or overcast.
  claim every sky: Sky {
    if result is some(at) {
      any finish_under(_, _, outlook) returned some(time) {
        outlook.sky == sky and time <= at <= outlook.until
      }
    }
  }

  // Each forecast starts from the real station, and nothing looks at another day's weather.
  claim before finish_under(start, place, _) {
    start == station and start.line.herds[place].name == name
  }

  claim before sun.sky(at) { at == station.now }
  claim never uses Station.step except [finish_under]

  place = station.line.herds.find_where(herd => herd.name == name) else panic("the herd is in line")

  // Overcast isn't always the worst. More sun can stop the pump for low water sooner, and lets the
  // herds that are at the well drink more before this one arrives.
  sun_for_others = Outlook { sky: :clear, until: station.line.herds[place].arrives }
  var latest = station.now
  for outlook in [always(:overcast), always(:cloudy), always(:clear), sun_for_others] {
    latest = max(latest, try finish_under(station, place, outlook))
  }

  latest
}

// No caller can spell this name, so it's never in line.
const newcomer: Name = "?"

// Returns the finishing time that a booking under a new name would be told.
pub fn finishing_time_if_booked(station: Station, need: Liters, arrival: Minute) -> Minute?
    fails Refusal {
  claim if succeeds { last finishing_time returned time and time == result }
  claim before finishing_time(trial, name) {
    trial.now == station.now
      and trial.works == station.works
      and trial.learner == station.learner
      and trial.line.without(name) == station.line.without(name)
  }

  var trial = copy station
  trial.line.book(newcomer, need, arrival)
  finishing_time(trial, newcomer)
}

fn finish_under(station: Station, place: Size, outlook: Outlook) -> Minute? {
  claim before Station.step(then, sky, recovery) {
    may_assume(station, outlook, then.now, sky, recovery)
  }

  // From tomorrow on, the outlook isn't only allowed but followed.
  claim before Station.step(then, sky, _) {
    if then.now.floor_div(day) > station.now.floor_div(day) and then.now < outlook.until {
      sky == outlook.sky
    }
  }

  arrival = max(station.line.herds[place].arrives, station.now)
  horizon = station.now + horizon_days * day
  start = Forecast(station, outlook)

  // Prompt orders can be the worst, if they leave the pump waiting for the well.
  var latest = try finish_ordering_now(start, place, horizon)

  // Until a herd orders, nothing is held for it, which can let a small herd go first.
  for orderers in arrival_orderers(station.line, place, station.now) {
    latest = max(latest, try finish_ordering_on_arrival(copy start, orderers, place, horizon))
  }

  if arrival == station.now { return latest }

  for early in early_orderers(station.line, place) {
    latest =
      max(latest, try finish_ordering_now(driest_on_arrival(start, early, arrival), place, horizon))
    least_held = least_held_on_arrival(start, early, arrival) else continue
    latest = max(latest, try finish_ordering_now(least_held, place, horizon))
  }

  latest
}

// Returns the places of the herds that delay the one in that place most by ordering before it
// arrives. Those are the herds that would give way to it. But holds go by place in line, so there
// may be a second list to try. A small herd that's behind it could be held back once it has
// ordered, and what's ordered ahead of a booking that's ahead of it is held from it until that's
// drunk.
fn early_orderers(line: Line, place: Size) -> List<List<Int>> {
  places = List.filled_by(line.herds.size, i => i)
  booking = line.herds[..place].find_last_where(herd => herd.has_booking())
  past_bookings = places[(booking.map(at => at + 1) else 0)..]
  by_turn = places.filter(i => line.gives_way(i, to: place))
  by_hold = past_bookings.filter(i => i > place or line.gives_way(i, to: place))
  if by_hold == by_turn { [by_turn] } else { [by_turn, by_hold] }
}

// Returns the lists of herds to try ordering as they arrive: just the one in that place, and all of
// them. A list is left out if it would only repeat another forecast.
fn arrival_orderers(line: Line, place: Size, now: Minute) -> List<List<Int>> {
  places = List.filled_by(line.herds.size, i => i)
  yet_to_order = places.filter(i => line.herds[i].ordered < line.herds[i].need)
  var lists = List<List<Int>>()
  if yet_to_order.any(i => i != place) { lists.push([place]) }
  if yet_to_order.any(i => line.herds[i].arrives > now) { lists.push(yet_to_order) }
  lists
}

// Runs to `end`, with the herds in those places ordering all they need after a delay.
fn with_late_orders(ahead: Forecast, places: [Int], delay: Int, end: Minute) -> Forecast {
  var trial = copy ahead
  trial.run_until(ahead.station.now + delay)
  trial.station.line.order_everything_for(places)
  trial.run_until(end)
  trial
}

// Runs until a herd arrives, leaving it the least water. The later the others drink, the less the
// pump can replace. So those in the `early` places, which have to drink before then, have ordered
// as late as they could without getting less, and the rest haven't ordered yet.
fn driest_on_arrival(ahead: Forecast, early: [Int], arrival: Minute) -> Forecast {
  at_once = with_late_orders(ahead, early, 0, arrival)
  others = early.map(i => ahead.station.line.herds[i])
  if others.all(herd => herd.ordered == herd.need or herd.arrives >= arrival) { return at_once }

  delay = (arrival - ahead.station.now).partition_point(minutes => {
    later = with_late_orders(ahead, early, minutes + 1, arrival)
    later.station.line.thirst() <= at_once.station.line.thirst()
  })

  with_late_orders(ahead, early, delay, arrival)
}

// Runs until a herd arrives, with little held from the `early` herds behind the last booking, which
// order at once. An order from one that's ahead of the booking would add to the hold, so those come
// only just in time to be drunk. Returns none if there's no such order to come.
fn least_held_on_arrival(ahead: Forecast, early: [Int], arrival: Minute) -> Forecast? {
  line = ahead.station.line
  booking = try line.herds.find_last_where(herd => herd.has_booking())
  in_front = early.filter(i => i < booking and line.herds[i].ordered < line.herds[i].need)
  if in_front.is_empty() { return none }

  drinking_time = in_front.sum(i => {
    herd = line.herds[i]
    min((herd.need - herd.ordered).ceil_div(drinking_flow), max(arrival - herd.arrives, 0))
  })

  var trial = copy ahead
  trial.station.line.order_everything_for(early.filter(i => i > booking))
  with_late_orders(trial, in_front, max(arrival - drinking_time - ahead.station.now, 0), arrival)
}

// Returns when the herd in that place is watered, or stops at `end` and returns none.
fn run_until_watered(edit ahead: Forecast, place: Size, end: Minute) -> Minute? {
  while not ahead.station.line.herds[place].is_watered() {
    if ahead.station.now >= end { return none }
    ahead.step()
  }

  ahead.station.now
}

// Returns when the herd in that place is watered, if every herd now orders all that it needs.
fn finish_ordering_now(take ahead: Forecast, place: Size, horizon: Minute) -> Minute? {
  ahead.station.line.order_everything()
  run_until_watered(edit ahead, place, horizon)
}

// The same, if each of the `orderers` orders its rest as it arrives, and no other herd orders more.
fn finish_ordering_on_arrival(
  take ahead: Forecast,
  orderers: [Int],
  place: Size,
  horizon: Minute,
) -> Minute? {
  arrivals = orderers.map(i => (ahead.station.line.herds[i].arrives, i))
  for (arrival, orderer) in arrivals.sorted() {
    if run_until_watered(edit ahead, place, min(arrival, horizon)) is some(at) { return at }
    ahead.station.line.order_everything_for([orderer])
  }

  run_until_watered(edit ahead, place, horizon)
}
