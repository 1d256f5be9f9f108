import random
import ./calendar { Minute, day }

// Finds out by waiting, with no more orders.
fn time_forgotten(take station: Station, name: Name) -> Minute {
  while station.line.herd(name) is not none { station.run_until(station.now + 1, 200) }
  station.now
}

test "a herd is given the minute when it would be forgotten, just if it wouldn't be done by then" (
  seed: Int,
) {
  var station = Station(0), dice = random.new(seed)
  station.run_until(dice.below(day), 200)
  for i in 0..6 {
    name = Name("herd-{i}")
    need = Liters(1 + dice.below([500, max_liters][dice.below(2)]))
    station.line.announce(name, need, station.now + dice.below(2) * dice.below(2 * day), number: 1)
    if Liters.of(need * dice.below(3) / 2) is some(fill) { station.line.order_fill(name, fill) }
  }

  for _ in 0..4 {
    for herd in station.line.herds {
      (_, warning) = when(station, herd.name).cut_text(", order before ")
      if herd.drunk == herd.need or herd.drunk < herd.ordered {
        expect warning is none
        continue
      }

      forgotten = time_forgotten(station, herd.name)
      if finishing.finishing_time(station, herd.name) is some(at) and at <= forgotten {
        expect warning is none
      } else {
        expect warning == calendar.format(forgotten)
      }
    }

    station.run_until(station.now + dice.below(day), 200)
  }
}

test "a herd that would be done in the very minute when it's forgotten isn't warned" {
  var station = Station(0)
  station.line.announce("tuya", 300, 0, number: 1)
  station.run_until(day - 10, 200)
  expect when(station, "tuya").ends_with("done about Fri 00:00 if all is ordered")
  station.run_until(day - 9, 200)
  expect when(station, "tuya").ends_with("Fri 00:01 if all is ordered, order before Fri 00:00")
}
