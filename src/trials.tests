// What the tests of offers and of finishing times share.
import random
import ./calendar { Minute, day, hour }
import ./herds { Liters, Name }
import ./protocol { Journey }
import ./station { Station }
import ./waterworks { Recovery, liter }

pub type MinuteOfDay = Int where 0 <= it < day

// More sun, or an earlier order, also brings the pump's rests forward. So it may be resting at a
// time when the forecast had it lift this much more. That bounds the error only for the lines that
// are tried here, and src/main.tests has two that are further off.
pub const one_pump_cycle = (waterworks.restart_level - waterworks.stop_level) / liter

// ## Setting up a station

pub fn station_at(now: Minute, recovery: Recovery) -> Station {
  var station = Station(0)
  station.run_until(now, recovery)
  station
}

pub type Visit = announced | ordered | booked
pub type Need = Int where 1 <= it <= 5000

pub data Visitor { visit: Visit, need: Need, journey: Journey }

pub type Visitors = List<Visitor> where it.size <= 4

// Draws herds that are mostly near enough and small enough to meet at the trough.
pub fn draw_visitors(edit dice: random.Rng, count: Size) -> Visitors {
  List.filled_by(count, _ => Visitor {
    visit: Visit.all[dice.below(3)],
    need: 1 + dice.below([100, 1000, 5000][dice.below(3)]),
    journey: dice.below([1, hour, 2 * day][dice.below(3)]),
  })
}

pub fn station_with(visitors: Visitors, time: MinuteOfDay) -> Station {
  var station = station_at(day + time, 200)
  for i, visitor in visitors {
    name = Name("herd-{i}")
    if visitor.visit is :booked {
      station.line.book(name, visitor.need, station.now + visitor.journey, number: 1)
    } else {
      station.line.announce(name, visitor.need, station.now + visitor.journey, number: 1)
      if visitor.visit is :ordered { station.line.order_fill(name, visitor.need) }
    }
  }

  station
}

// ## Finding out when a herd is really watered

// Returns when the herd is watered, given what happens in each minute until then.
pub fn step_until_watered(edit station: Station, name: Name, minute: fn(edit Station)) -> Minute {
  while not (station.line.herd(name) else panic("the herd is in line")).is_watered() {
    minute(edit station)
  }

  station.now
}

// Orders an announced herd's water, and returns when it really finishes drinking.
pub fn water(edit station: Station, name: Name, liters: Liters, recovery: Recovery) -> Minute {
  station.line.order_fill(name, liters)
  step_until_watered(edit station, name, real => real.run_until(real.now + 1, recovery))
}
