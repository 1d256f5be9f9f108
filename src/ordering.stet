// When the other herds order the rest of their need. A finishing time can't know that, so it tries
// the guesses that NOTES.md lists. Here "mine" is the herd whose finishing time is wanted, which
// always orders by the time it arrives.
import ./calendar { Minute }
import ./forecast { Forecast }
import ./herds { Line, drinking_flow }

// Herds, by their places in line.
pub type Places = List<Int>

pub type Ordering =
  // Prompt orders can be the worst, if they leave the pump waiting for the well.
  | now
  // Until a herd orders, nothing is held for it, so these two can let a small herd go first.
  | on_arrival
  | not_at_all
  // The later the others drink, the less the pump can replace. So the early herds order as late as
  // they can without getting less before mine arrives, and the rest order when it does.
  | last_moment(early: Places)
  // An order that's ahead of a booking adds to its hold. So the early herds ahead of the last
  // booking order only just in time, those behind it order now, and the rest when mine arrives.
  | least_held(ahead_of_booking: Places, behind_booking: Places)

// ## Which orderings to try

// Leaves out each ordering that would only repeat another's forecast.
pub fn worth_trying(line: Line, mine: Size, now: Minute) -> List<Ordering> {
  var orderings: List<Ordering> = [:now]
  orderers = yet_to_order(line)

  // For herds that are already here, `on_arrival` is `now`.
  if orderers.any(i => line.herds[i].arrives > now) { orderings.push(:on_arrival) }

  // If no other herd has anything left to order, `not_at_all` is `on_arrival`.
  if orderers.any(i => i != mine) { orderings.push(:not_at_all) }

  // Once mine is here, the last moment is `now`.
  if line.herds[mine].arrives <= now { return orderings }

  by_turn = early_by_turn(line, mine)
  by_hold = early_by_hold(line, mine)
  orderings += before_mine_arrives(line, by_turn)
  if by_hold != by_turn { orderings += before_mine_arrives(line, by_hold) }
  orderings
}

fn all_places(line: Line) -> Places { List.filled_by(line.herds.size, i => i) }

fn yet_to_order(line: Line) -> Places {
  all_places(line).filter(i => line.herds[i].unordered() > 0)
}

// A herd is early if it delays mine most by ordering before mine arrives. Going by turns, those are
// the herds that would give way to it.
fn early_by_turn(line: Line, mine: Size) -> Places {
  all_places(line).filter(i => line.gives_way(i, to: mine))
}

// But holds go by place in line. A small herd that's behind mine could be held back once mine has
// ordered, so it's early too. A herd isn't early if a booking is between it and mine, since its
// order is held from mine until that's drunk.
fn early_by_hold(line: Line, mine: Size) -> Places {
  booking = line.herds[..mine].find_last_where(herd => herd.has_booking())
  first = booking.map(place => place + 1) else 0
  all_places(line).filter(i => i > mine or (i >= first and line.gives_way(i, to: mine)))
}

// Returns the orderings in which those herds are early. There's no `least_held` unless one of them
// could still add to a hold.
fn before_mine_arrives(line: Line, early: Places) -> List<Ordering> {
  var orderings: List<Ordering> = [:last_moment(early)]
  if line.herds.find_last_where(herd => herd.has_booking()) is some(booking) {
    ahead = early.filter(i => i < booking and line.herds[i].unordered() > 0)
    if not ahead.is_empty() {
      orderings.push(:least_held(ahead, early.filter(i => i > booking)))
    }
  }

  orderings
}

// ## Who orders when

pub type Orderers = everyone | only(Places)

// At that minute, those herds order the rest of their need.
pub data Orders { at: Minute, by: Orderers }

pub fn Orders.carry_out(self, edit line: Line) {
  match @by {
    :everyone => line.order_everything()
    :only(places) => line.order_everything_for(places)
  }
}

// Returns the orders that a forecast makes from that start, earliest first.
pub fn Ordering.schedule(self, start: Forecast, mine: Size) -> List<Orders> {
  line = start.station.line
  now = start.station.now
  arrival = line.herds[mine].arrives
  match self {
    :now => [Orders { at: now, by: :everyone }]
    :on_arrival => yet_to_order(line)
      .sorted_by(i => line.herds[i].arrives)
      .map(i => Orders { at: line.herds[i].arrives, by: :only([i]) })
    :not_at_all => [Orders { at: arrival, by: :only([mine]) }]
    :last_moment(early) => [
      Orders { at: last_moment(start, early, arrival), by: :only(early) },
      Orders { at: arrival, by: :everyone },
    ]
    :least_held(ahead, behind) => [
      Orders { at: now, by: :only(behind) },
      Orders { at: max(just_in_time(line, ahead, arrival), now), by: :only(ahead) },
      Orders { at: arrival, by: :everyone },
    ]
  }
}

// Searches for the latest that the early herds can order, and still leave the line no thirstier at
// `arrival` than if they ordered now.
fn last_moment(start: Forecast, early: Places, arrival: Minute) -> Minute {
  line = start.station.line
  now = start.station.now
  time_matters = early.any(i => line.herds[i].unordered() > 0 and line.herds[i].arrives < arrival)
  if not time_matters { return now }

  if_prompt = thirst_at(start, arrival, early, order_at: now)
  now + (arrival - now).partition_point(delay => {
    thirst_at(start, arrival, early, order_at: now + delay + 1) <= if_prompt
  })
}

fn thirst_at(start: Forecast, end: Minute, early: Places, order_at: Minute) -> Int {
  var trial = copy start
  trial.run_until(order_at)
  trial.station.line.order_everything_for(early)
  trial.run_until(end)
  trial.station.line.thirst()
}

// Returns when those herds have to order, to drink it one after another by `arrival`.
fn just_in_time(line: Line, places: Places, arrival: Minute) -> Minute {
  arrival - places.sum(i => {
    herd = line.herds[i]
    min(herd.unordered().ceil_div(drinking_flow), max(arrival - herd.arrives, 0))
  })
}
