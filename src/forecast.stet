// Estimates, made by running a copy of the station ahead on what the controller knows. Nothing here
// is given the well's true recovery.
import ./calendar { Minute, day, hour }
import ./herds { Liters, Name, Refusal, drinking_flow }
import ./station { Station, household_draw }
import ./sun { Sky }
import ./waterworks { Recovery, liter, reserve, tank_capacity, trough_capacity }

// Within this many days, a weekday is enough to name the date.
pub const horizon_days = 6

// A guess at the days that haven't dawned. They have this sky until that time, and are then
// overcast.
data Outlook { sky: Sky, until: Minute }

fn always(sky: Sky) -> Outlook { Outlook { sky, until: Int.max_value() } }

type Forecast {
  station: Station,
  recovery: Recovery,
  today: Sky?,
  midnight: Minute,
  outlook: Outlook,
}

// A well that hasn't been measured is taken not to refill.
fn Forecast.new(take station: Station, outlook: Outlook) -> Forecast {
  Forecast {
    recovery: station.learner.recovery() else 0,
    today: sun.visible_sky(station.now),
    midnight: (station.now.floor_div(day) + 1) * day,
    outlook,
    station,
  }
}

fn Forecast.sky(self) -> Sky {
  if @station.now < @midnight and @today is some(seen) { return seen }
  if @station.now < @outlook.until { @outlook.sky } else { :overcast }
}

fn Forecast.step(edit self) { _ = @station.step(@sky(), @recovery) }

fn Forecast.run_until(edit self, end: Minute) {
  while @station.now < end {
    invariant old @station.now <= @station.now <= max(old @station.now, end)
    invariant @station.line.continues(old @station.line)
    invariant @station.line.total_unordered() == old @station.line.total_unordered()

    @step()
  }
}

// Runs to `end`, with the herds behind that place in line ordering all they need after a delay.
fn Forecast.with_late_orders(self, place: Size, delay: Int, end: Minute) -> Forecast {
  var trial = copy self
  trial.run_until(@station.now + delay)
  trial.station.line.order_everything(from: place + 1)
  trial.run_until(end)
  trial
}

// Runs until the herd in that place arrives, leaving it the least water. The later the others
// drink, the less the pump can replace. So those ahead of it haven't ordered yet, and those behind
// it, which will have to give way, have ordered as late as they could without getting less.
fn Forecast.driest_on_arrival(self, place: Size, arrival: Minute) -> Forecast {
  at_once = @with_late_orders(place, 0, arrival)
  behind = @station.line.herds[place + 1..]
  if behind.all(herd => herd.ordered == herd.need or herd.arrives >= arrival) { return at_once }

  delay = (arrival - @station.now).partition_point(minutes => {
    later = @with_late_orders(place, minutes + 1, arrival)
    later.station.line.thirst() <= at_once.station.line.thirst()
  })

  @with_late_orders(place, delay, arrival)
}

// Runs until the herd in that place arrives, with little held from the herds behind a booking,
// which order at once. An order from a herd in between would add to the hold, so those come only
// just in time to be drunk. Returns none if there's no such order to come.
fn Forecast.least_held_on_arrival(self, place: Size, arrival: Minute) -> Forecast? {
  behind = @station.line.herds[place + 1..]
  between = behind[..try behind.find_last_where(herd => herd.is_booked and not herd.is_watered())]
  if between.all(herd => herd.ordered == herd.need) { return none }

  drinking_time = between.sum(herd => {
    min((herd.need - herd.ordered).ceil_div(drinking_flow), max(arrival - herd.arrives, 0))
  })

  var trial = copy self
  trial.station.line.order_everything(from: place + 1 + between.size)
  trial.with_late_orders(place, max(arrival - drinking_time - @station.now, 0), arrival)
}

// Returns when the herd in that place is watered, if every herd now orders all that it needs.
fn Forecast.finish(take self, place: Size, horizon: Minute) -> Minute? {
  @station.line.order_everything()
  while @station.now <= horizon {
    if @station.line.herds[place].is_watered() { return @station.now }
    @step()
  }

  none
}

// **Only what's been measured.** A forecast may count on the learned recovery, and on today's sky
// once the sun is up. Any other day is overcast, or follows the outlook.
spec fn may_assume(
  known: Station,
  outlook: Outlook,
  at: Minute,
  sky: Sky,
  recovery: Recovery,
) -> Bool {
  has_dawned = at.floor_div(day) * day + 6 * hour < known.now
  recovery == (known.learner.recovery() else 0)
    and (sky is :overcast
      or (has_dawned and sky == sun.sky(known.now))
      or (at < outlook.until and sky == outlook.sky))
}

// Returns when the last of a herd's animals will have drunk, or none if that's beyond the horizon.
pub fn finish(station: Station, name: Name) -> Minute? {
  // **Any sky.** The answer allows for the days to come being all clear, cloudy or overcast.
  claim every sky: Sky {
    if result is some(at) {
      any finish_under(_, _, outlook) returned some(time) {
        outlook.sky == sky and time <= at <= outlook.until
      }
    }
  }

  // Each forecast starts from the real station, and nothing looks at another day's weather.
  claim before finish_under(start, place, _) {
    start == station and start.line.herds[place].name == name
  }

  claim before sun.sky(at) { at == station.now }
  claim never uses Station.step except [finish_under]

  place = station.line.herds.find_where(herd => herd.name == name) else panic("the herd is in line")

  // Overcast isn't always the worst. More sun can stop the pump for low water sooner, and lets the
  // herds that are at the well drink more before this one arrives.
  sun_for_others = Outlook { sky: :clear, until: station.line.herds[place].arrives }
  var latest = station.now
  for outlook in [always(:overcast), always(:cloudy), always(:clear), sun_for_others] {
    latest = max(latest, try finish_under(station, place, outlook))
  }

  latest
}

// No caller can spell this name, so it's never in line.
const newcomer: Name = "?"

// Returns the finishing time that a booking under a new name would be told.
pub fn finish_if_booked(station: Station, need: Liters, arrival: Minute) -> Minute? fails Refusal {
  claim if succeeds { last finish returned time and time == result }
  claim before finish(trial, name) {
    trial.now == station.now
      and trial.works == station.works
      and trial.learner == station.learner
      and trial.line.without(name) == station.line.without(name)
  }

  var trial = copy station
  trial.line.book(newcomer, need, arrival)
  finish(trial, newcomer)
}

fn finish_under(station: Station, place: Size, outlook: Outlook) -> Minute? {
  claim before Station.step(then, sky, recovery) {
    may_assume(station, outlook, then.now, sky, recovery)
  }

  // From tomorrow on, the outlook isn't only allowed but followed.
  claim before Station.step(then, sky, _) {
    if then.now.floor_div(day) > station.now.floor_div(day) and then.now < outlook.until {
      sky == outlook.sky
    }
  }

  arrival = max(station.line.herds[place].arrives, station.now)
  horizon = station.now + horizon_days * day
  if_late = try Forecast(station, outlook).driest_on_arrival(place, arrival).finish(place, horizon)
  if arrival == station.now { return if_late }

  // Prompt orders can be worse, if they leave the pump waiting for the well.
  latest = max(if_late, try Forecast(station, outlook).finish(place, horizon))
  least_held = Forecast(station, outlook).least_held_on_arrival(place, arrival) else return latest
  max(latest, try least_held.finish(place, horizon))
}

// Returns the liters that a newcomer could drink at that time without waiting for the pump.
//
// Water that a herd hasn't ordered stays in the tank until then. If the herd were taken to drink it
// sooner, the offer would count on the pump refilling a tank that may really be full.
pub fn spare_liters_at(station: Station, arrival: Minute) -> Int {
  claim before Station.step(then, sky, recovery) {
    may_assume(station, Outlook { sky: :overcast, until: 0 }, then.now, sky, recovery)
  }

  // The offer is what's spare on arrival, if no herd orders any more before then.
  claim last spare_liters returned offer and offer == result
  claim before spare_liters(then) {
    then.now == max(station.now, arrival) and then.line.continues(station.line)
  }

  // **However late they order,** the offer fits beside the reserve and what the herds may yet
  // order.
  claim if result > 0 {
    result * liter + reserve + station.line.total_unordered() <= tank_capacity + trough_capacity
  }

  var ahead = Forecast(station, always(:overcast))
  ahead.run_until(arrival)
  spare_liters(ahead.station)
}

// Returns the first minute from `arrival` to `end` for which `spare_liters_at` offers that need.
pub fn first_with_enough(station: Station, need: Liters, arrival: Minute, end: Minute) -> Minute? {
  claim before Station.step(then, sky, recovery) {
    may_assume(station, Outlook { sky: :overcast, until: 0 }, then.now, sky, recovery)
  }

  claim if result is some(at) {
    arrival <= at <= end and last spare_liters returned offer and offer >= need
  }

  var ahead = Forecast(station, always(:overcast))
  for at in arrival..=end {
    ahead.run_until(at)
    if spare_liters(ahead.station) >= need { return at }
  }

  none
}

fn spare_liters(station: Station) -> Int {
  // **Nobody else's water.** What's offered leaves the reserve, and enough for every herd in line.
  claim if result > 0 {
    station.works.tank + station.works.trough - result * liter
      >= reserve + station.line.herds.sum(herd => herd.need - herd.drunk)
  }

  // Even a full tank is drunk within three hours, in which the household draws at most once.
  kept = reserve + household_draw + station.line.thirst()
  max(station.works.tank + station.works.trough - kept, 0) / liter
}
