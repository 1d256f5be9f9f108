// Estimates, made by running a copy of the station ahead on what the controller knows. Nothing here
// is given the well's true recovery.
import ./calendar { Minute, day, hour }
import ./herds { Line, Liters, Name, Refusal, drinking_flow }
import ./station { Station }
import ./sun { Sky }
import ./waterworks { Recovery }

// Within this many days, a weekday is enough to name the date.
pub const horizon_days = 6

// A guess at the days that haven't dawned. They have this sky until that time, and are then
// overcast.
pub data Outlook { sky: Sky, until: Minute }

pub fn always(sky: Sky) -> Outlook { Outlook { sky, until: Int.max_value() } }

pub type Forecast {
  pub station: Station,
  recovery: Recovery,
  today: Sky?,
  midnight: Minute,
  outlook: Outlook,
}

// A well that hasn't been measured is taken not to refill.
pub fn Forecast.new(take station: Station, outlook: Outlook) -> Forecast {
  Forecast {
    recovery: station.learner.recovery() else 0,
    today: sun.visible_sky(station.now),
    midnight: (station.now.floor_div(day) + 1) * day,
    outlook,
    station,
  }
}

fn Forecast.sky(self) -> Sky {
  if @station.now < @midnight and @today is some(seen) { return seen }
  if @station.now < @outlook.until { @outlook.sky } else { :overcast }
}

pub fn Forecast.step(edit self) { _ = @station.step(@sky(), @recovery) }

pub fn Forecast.run_until(edit self, end: Minute) {
  while @station.now < end {
    invariant old @station.now <= @station.now <= max(old @station.now, end)
    invariant @station.line.continues(old @station.line)
    invariant @station.line.total_unordered() == old @station.line.total_unordered()

    @step()
  }
}

// Runs to `end`, with the herds in those places ordering all they need after a delay.
fn Forecast.with_late_orders(self, places: [Int], delay: Int, end: Minute) -> Forecast {
  var trial = copy self
  trial.run_until(@station.now + delay)
  trial.station.line.order_everything_for(places)
  trial.run_until(end)
  trial
}

// Runs until a herd arrives, leaving it the least water. The later the others drink, the less the
// pump can replace. So those in the `early` places, which have to drink before then, have ordered
// as late as they could without getting less, and the rest haven't ordered yet.
fn Forecast.driest_on_arrival(self, early: [Int], arrival: Minute) -> Forecast {
  at_once = @with_late_orders(early, 0, arrival)
  others = early.map(i => @station.line.herds[i])
  if others.all(herd => herd.ordered == herd.need or herd.arrives >= arrival) { return at_once }

  delay = (arrival - @station.now).partition_point(minutes => {
    later = @with_late_orders(early, minutes + 1, arrival)
    later.station.line.thirst() <= at_once.station.line.thirst()
  })

  @with_late_orders(early, delay, arrival)
}

// Runs until a herd arrives, with little held from the `early` herds behind the last booking, which
// order at once. An order from one that's ahead of the booking would add to the hold, so those come
// only just in time to be drunk. Returns none if there's no such order to come.
fn Forecast.least_held_on_arrival(self, early: [Int], arrival: Minute) -> Forecast? {
  line = @station.line
  booking = try line.herds.find_last_where(herd => herd.has_booking())
  ahead = early.filter(i => i < booking and line.herds[i].ordered < line.herds[i].need)
  if ahead.is_empty() { return none }

  drinking_time = ahead.sum(i => {
    herd = line.herds[i]
    min((herd.need - herd.ordered).ceil_div(drinking_flow), max(arrival - herd.arrives, 0))
  })

  var trial = copy self
  trial.station.line.order_everything_for(early.filter(i => i > booking))
  trial.with_late_orders(ahead, max(arrival - drinking_time - @station.now, 0), arrival)
}

// Returns the places of the herds that delay the one in that place most by ordering before it
// arrives. Those are the herds that would give way to it. But holds go by place in line, so there
// may be a second list to try. A small herd that's behind it could be held back once it has
// ordered, and what's ordered ahead of a booking that's ahead of it is held from it until that's
// drunk.
fn early_orderers(line: Line, place: Size) -> List<List<Int>> {
  places = List.filled_by(line.herds.size, i => i)
  booking = line.herds[..place].find_last_where(herd => herd.has_booking())
  past_bookings = places[(booking.map(at => at + 1) else 0)..]
  by_turn = places.filter(i => line.gives_way(i, to: place))
  by_hold = past_bookings.filter(i => i > place or line.gives_way(i, to: place))
  if by_hold == by_turn { [by_turn] } else { [by_turn, by_hold] }
}

// Returns the lists of herds to try ordering as they arrive: just the one in that place, and all of
// them. A list is left out if it would only repeat another forecast.
fn arrival_orderers(line: Line, place: Size, now: Minute) -> List<List<Int>> {
  places = List.filled_by(line.herds.size, i => i)
  yet_to_order = places.filter(i => line.herds[i].ordered < line.herds[i].need)
  var lists = List<List<Int>>()
  if yet_to_order.any(i => i != place) { lists.push([place]) }
  if yet_to_order.any(i => line.herds[i].arrives > now) { lists.push(yet_to_order) }
  lists
}

// Returns when the herd in that place is watered, or stops at `end` and returns none.
fn Forecast.run_until_watered(edit self, place: Size, end: Minute) -> Minute? {
  while not @station.line.herds[place].is_watered() {
    if @station.now >= end { return none }
    @step()
  }

  @station.now
}

// Returns when the herd in that place is watered, if every herd now orders all that it needs.
fn Forecast.finish(take self, place: Size, horizon: Minute) -> Minute? {
  @station.line.order_everything()
  @run_until_watered(place, horizon)
}

// The same, if each of the `orderers` orders its rest as it arrives, and no other herd orders more.
fn Forecast.finish_ordering_on_arrival(
  take self,
  orderers: [Int],
  place: Size,
  horizon: Minute,
) -> Minute? {
  arrivals = orderers.map(i => (@station.line.herds[i].arrives, i))
  for (arrival, orderer) in arrivals.sorted() {
    if @run_until_watered(place, min(arrival, horizon)) is some(at) { return at }
    @station.line.order_everything_for([orderer])
  }

  @run_until_watered(place, horizon)
}

// **Only what's been measured.** A forecast may count on the learned recovery, and on today's sky
// once the sun is up. Any other day is overcast, or follows the outlook.
pub spec fn may_assume(
  known: Station,
  outlook: Outlook,
  at: Minute,
  sky: Sky,
  recovery: Recovery,
) -> Bool {
  has_dawned = at.floor_div(day) * day + 6 * hour < known.now
  recovery == (known.learner.recovery() else 0)
    and (sky is :overcast
      or (has_dawned and sky == sun.sky(known.now))
      or (at < outlook.until and sky == outlook.sky))
}

// Returns when the last of a herd's animals will have drunk, or none if that's beyond the horizon.
pub fn finishing_time(station: Station, name: Name) -> Minute? {
  // **Any sky.** The answer allows for the days to come being all clear, cloudy or overcast.
  claim every sky: Sky {
    if result is some(at) {
      any finish_under(_, _, outlook) returned some(time) {
        outlook.sky == sky and time <= at <= outlook.until
      }
    }
  }

  // Each forecast starts from the real station, and nothing looks at another day's weather.
  claim before finish_under(start, place, _) {
    start == station and start.line.herds[place].name == name
  }

  claim before sun.sky(at) { at == station.now }
  claim never uses Station.step except [finish_under]

  place = station.line.herds.find_where(herd => herd.name == name) else panic("the herd is in line")

  // Overcast isn't always the worst. More sun can stop the pump for low water sooner, and lets the
  // herds that are at the well drink more before this one arrives.
  sun_for_others = Outlook { sky: :clear, until: station.line.herds[place].arrives }
  var latest = station.now
  for outlook in [always(:overcast), always(:cloudy), always(:clear), sun_for_others] {
    latest = max(latest, try finish_under(station, place, outlook))
  }

  latest
}

// No caller can spell this name, so it's never in line.
const newcomer: Name = "?"

// Returns the finishing time that a booking under a new name would be told.
pub fn finishing_time_if_booked(station: Station, need: Liters, arrival: Minute) -> Minute?
    fails Refusal {
  claim if succeeds { last finishing_time returned time and time == result }
  claim before finishing_time(trial, name) {
    trial.now == station.now
      and trial.works == station.works
      and trial.learner == station.learner
      and trial.line.without(name) == station.line.without(name)
  }

  var trial = copy station
  trial.line.book(newcomer, need, arrival)
  finishing_time(trial, newcomer)
}

fn finish_under(station: Station, place: Size, outlook: Outlook) -> Minute? {
  claim before Station.step(then, sky, recovery) {
    may_assume(station, outlook, then.now, sky, recovery)
  }

  // From tomorrow on, the outlook isn't only allowed but followed.
  claim before Station.step(then, sky, _) {
    if then.now.floor_div(day) > station.now.floor_div(day) and then.now < outlook.until {
      sky == outlook.sky
    }
  }

  arrival = max(station.line.herds[place].arrives, station.now)
  horizon = station.now + horizon_days * day
  start = Forecast(station, outlook)

  // Prompt orders can be the worst, if they leave the pump waiting for the well.
  var latest = try (copy start).finish(place, horizon)

  // Until a herd orders, nothing is held for it, which can let a small herd go first.
  for orderers in arrival_orderers(station.line, place, station.now) {
    latest = max(latest, try (copy start).finish_ordering_on_arrival(orderers, place, horizon))
  }

  if arrival == station.now { return latest }

  for early in early_orderers(station.line, place) {
    latest = max(latest, try start.driest_on_arrival(early, arrival).finish(place, horizon))
    least_held = start.least_held_on_arrival(early, arrival) else continue
    latest = max(latest, try least_held.finish(place, horizon))
  }

  latest
}
