import random
import ./calendar { hour }
import ./protocol { Journey }
import ./trials {
  Need, Visit, Visitor, draw_visitors, one_pump_cycle, station_at, station_with, step_until_watered,
  water,
}
import ./waterworks { Recovery, liter }

// ## Helpers

// Bat's herd is on its way and has ordered. Tuya's is at the well, and hasn't ordered yet.
fn two_herds(take station: Station, journey: Int, tuya_needs: Liters) -> Station {
  bat_needs = Liters(each(900, 2500))
  is_bat_first = each(true, false)
  if not is_bat_first {
    station.line.announce("tuya", tuya_needs, station.now, number: 1)
  }

  station.line.announce("bat", bat_needs, station.now + journey, number: 1)
  if is_bat_first {
    station.line.announce("tuya", tuya_needs, station.now, number: 1)
  }

  station.line.order_fill("bat", bat_needs)
  station
}

fn order_the_rest(edit station: Station, name: Name) {
  place = station.line.herds.find_where(herd => herd.name == name) else panic("the herd is in line")
  station.line.order_everything_for([place])
}

// Returns when the herd is watered if the sky stays overcast and the well doesn't refill.
fn finish_without_refill(take station: Station, name: Name) -> Minute {
  step_until_watered(edit station, name, trial => { _ = trial.step(:overcast, 0) })
}

// Returns the latest that a herd is watered, if it orders as it arrives and the other herd orders
// at any minute before that time. The first day is clear, and the rest are overcast.
fn worst_finish(station: Station, name: Name, other: Name, orders_before: Minute) -> Minute {
  herd = station.line.herd(name) else panic("the herd is in line")
  var latest = 0
  for order_time in station.now..orders_before {
    var start = copy station
    finish = step_until_watered(edit start, name, trial => {
      if trial.now == order_time { order_the_rest(edit trial, other) }
      if trial.now == herd.arrives { order_the_rest(edit trial, name) }
      _ = trial.step(if trial.now < day { :clear } else { :overcast }, 200)
    })

    latest = max(latest, finish)
  }

  latest
}

// A slow model of when the herd in that place is watered, if it orders its rest as it arrives, and
// the others do the same or order nothing more. It looks six days ahead.
fn model_finish(station: Station, place: Size, others_order: Bool, outlook: Outlook) -> Minute? {
  var trial = copy station
  today = sun.visible_sky(station.now)
  recovery = station.learner.recovery() else 0
  while not trial.line.herds[place].is_watered() {
    if trial.now == station.now + 6 * day { return none }
    for i, herd in station.line.herds {
      if trial.now == max(herd.arrives, station.now) and (others_order or i == place) {
        trial.line.order_everything_for([i])
      }
    }

    to_come: Sky = if trial.now < outlook.until { outlook.sky } else { :overcast }
    sky = if trial.now / day == station.now / day { today else to_come } else { to_come }
    _ = trial.step(sky, recovery)
  }

  trial.now
}

fn expect_done_when_told(station: Station) {
  for place, herd in station.line.herds {
    told = finishing_time(station, herd.name) else {
      // That's about what the tank and four overcast days can give.
      expect station.line.thirst() > 14_000 * liter
      continue
    }

    outlooks = Sky.all.map(always) + [Outlook { sky: :clear, until: herd.arrives }]
    for outlook in outlooks {
      for others_order in [false, true] {
        expect model_finish(station, place, others_order, outlook) is some(at) and at <= told
      }
    }
  }
}

// ## The line, the well and the horizon

test "a herd waits for its journey, and for the herds ahead of it" {
  var station = Station(0)
  station.line.announce("bat", 900, hour, number: 1)
  station.line.announce("tuya", 300, hour, number: 1)
  expect finishing_time(station, "bat") == hour + 30
  expect finishing_time(station, "tuya") == hour + 40
}

test "an unmeasured well is counted on only for the water that stands in it" {
  var station = Station(0)
  station.line.announce("bat", 4000, 0, number: 1)
  station.line.announce("tuya", 401, 0, number: 1)
  expect finishing_time(station, "bat") is not none
  expect finishing_time(station, "tuya") is none
}

test "once the recovery is learned, an estimate for the same day is exact" {
  var station = station_at(10 * hour, 200)
  station.line.announce("bat", 5500, station.now, number: 1)
  expect finishing_time(station, "bat") == water(edit station, "bat", 5500, 200)
  expect station.now < day
}

test "a slower well gives a later estimate, which is within a day of the truth" {
  var previous = 0
  for rate in [200, 100, 50] {
    recovery = Recovery(rate)
    var station = station_at(12 * hour, recovery)
    station.line.announce("bat", 8000, station.now, number: 1)
    estimate = finishing_time(station, "bat") else panic("it's within the horizon")
    expect estimate > previous
    expect 0 <= estimate - water(edit station, "bat", 8000, recovery) < day
    previous = estimate
  }
}

test "an estimate looks exactly six days ahead" {
  var station = Station(0)
  station.line.announce("bat", 300, 6 * day - 10, number: 1)
  station.line.announce("tuya", 30, 6 * day, number: 1)
  expect finishing_time(station, "bat") == 6 * day
  expect finishing_time(station, "tuya") is none
}

test "the last of four large herds that are two days away may have no finishing time" {
  visitor = Visitor { visit: each(Visit.all), need: 5000, journey: 2 * day }
  station = station_with(List.filled(4, visitor), 21 * hour)
  expect finishing_time(station, "herd-3") is none
  expect_done_when_told(station)
}

// ## The weather

test "a day that hasn't dawned is taken to be overcast" {
  expect sun.sky(8 * day) is :clear and sun.sky(9 * day) is :overcast
  var station = Station(each(8 * day + 19 * hour + 30, 9 * day, 9 * day + 6 * hour))
  station.line.announce("bat", 3500, station.now, number: 1)
  expect finishing_time(station, "bat") == water(edit station, "bat", 3500, 0)
}

test "a herd that's alone at the well isn't late because the day is clear" {
  var station = station_at(22 * hour, 30)
  station.line.announce("bat", 4900, station.now, number: 1)
  estimate = finishing_time(station, "bat") else panic("it's within the horizon")
  expect water(edit station, "bat", 4900, 30) <= estimate
  expect sun.sky(station.now) is :clear
}

test "if the days to come are alike and herds order promptly, a herd is done by its finishing time" {
  recovery = Recovery(each(30, 70, 200))
  var station = station_at(22 * hour, recovery)
  station = two_herds(station, each(0, 11, 35) * hour, Liters(200 * each(1..40)))
  estimate = finishing_time(station, "bat") else {
    expect recovery < 200
    return
  }

  sky = each(Sky.all)
  station.line.order_everything()
  while station.now < estimate { _ = station.step(sky, recovery) }
  expect station.line.herd("bat") is some(herd) and herd.is_watered()
}

test "whatever the weather, a herd lacks at most one cycle of the pump at its finishing time" {
  recovery = Recovery(each(30, 70, 200))
  var station = station_at(each(0..10) * day + each(5, 22) * hour, recovery)
  station = two_herds(station, each(0, 7, 11, 35) * hour, Liters(each(2000, 6000)))
  estimate = finishing_time(station, "bat") else {
    expect recovery < 200 or station.learner.recovery() is none
    return
  }

  station.run_until(min(station.now + each(0, 6) * hour, estimate), recovery)
  station.line.order_everything()
  station.run_until(estimate, recovery)

  // A herd that was watered over a day ago has been forgotten.
  lacking = station.line.herd("bat").map(herd => herd.need - herd.drunk) else 0
  expect lacking <= one_pump_cycle * liter
}

// ## Holds

test "a finishing time allows for a hold that starts on the way" {
  var station = station_at(22 * hour, 200)
  station.line.book("bat", 4000, station.now + day + 30, number: 1)
  station.line.announce("tuya", 900, station.now, number: 1)
  station.line.announce("dorj", 101, station.now, number: 1)
  expect finishing_time(station, "tuya") == station.now + 30
  expect finishing_time(station, "dorj") is some(at) and at > day + 6 * hour
}

test "a finishing time allows for a hold that ends on the way, and frees its last 120 L" {
  var station = Station(0)
  station.line.book("bat", 1500, hour, number: 1)
  station.line.announce("tuya", 500, 0, number: 1)
  expect finishing_time(station, "tuya") == hour + 50 + 4
}

test "a finishing time doesn't count on a hold for water that another herd hasn't ordered" {
  var station = station_at(21 * hour, 200)
  arrival = station.now + 4 * hour
  station.line.announce("tuya", 2000, arrival, number: 1)
  station.line.announce("dorj", 1500, station.now + each(0, 3, 6) * hour, number: 1)
  station.line.book("bat", 100, station.now + 20 * hour, number: 1)
  station.line.announce("nara", 4000, station.now, number: 1)
  if each(false, true) { station.line.order_fill("nara", 4000) }
  if each(false, true) { station.line.order_fill("tuya", 2000) }
  estimate = finishing_time(station, "tuya")

  order_the_rest(edit station, "nara")
  expect estimate == worst_finish(station, "tuya", "dorj", orders_before: arrival + 1)
}

// ## When the other herds order

test "an estimate is for the worst time at which another herd could order" {
  var station = station_at(10 * hour + 40, 200)
  arrival = station.now + 9 * hour
  bat_needs = Liters(each(300, 2000, 5000))
  is_bat_first = each(true, false)
  if is_bat_first {
    station.line.announce("bat", bat_needs, station.now, number: 1)
  }

  station.line.announce("tuya", 4070, arrival, number: 1)
  if not is_bat_first {
    station.line.announce("bat", bat_needs, station.now, number: 1)
  }

  station.line.order_fill("tuya", 4070)
  latest = worst_finish(station, "tuya", "bat", orders_before: arrival + 3 * hour)

  // In this one case, the pump is stopping and starting when Tuya arrives. The estimate is for the
  // order that leaves the least water, but another catches the pump at a worse point of its cycle.
  missed = if bat_needs == 5000 and not is_bat_first { 19 } else { 0 }
  expect finishing_time(station, "tuya") == latest - missed
}

test "a herd's estimate allows for the others drinking early, while it's on its way" {
  var station = station_at(6 * hour + 42, 50)
  station.line.announce("tuya", 681, 14 * hour + 39, number: 1)
  station.line.announce("bat", 2606, 10 * hour + 10, number: 1)
  station.line.announce("dorj", 3059, 13 * hour + 28, number: 1)
  estimate = finishing_time(station, "tuya")
  station.line.order_everything()
  expect estimate == finishing_time(station, "tuya")
}

test "a herd is done by its finishing time, whether the others order as they arrive or never" (
  seed: Int,
) {
  var dice = random.new(seed)

  // It's rare for the time of an order to change whose turn it is, so this takes many lines.
  for _ in 0..50 {
    var station = station_with(draw_visitors(edit dice, 4), dice.below(day))
    station.run_until(station.now + dice.below(2) * dice.below(hour), 200)
    expect_done_when_told(station)
  }
}

// ## Small herds

test "a rider's finishing time allows for a flock that orders just in time to drink before her" {
  var station = station_at(13 * hour, 200)
  (flock, rider) = each((0, 1), (1, 0))
  for place in 0..2 {
    if place == flock {
      station.line.announce("bat", Liters(each(2000, 4800)), station.now, number: 1)
    }

    if place == rider { station.line.book("tuya", 70, 23 * hour, number: 1) }
  }

  expect finishing_time(station, "tuya") == worst_finish(station, "tuya", "bat", orders_before: day)
}

test "a flock's finishing time allows for a rider who orders once it has begun" {
  var station = Station(0)
  station.line.book("bat", 900, hour, number: 1)
  station.line.announce("tuya", 70, each(0, hour + 10), number: 1)
  expect finishing_time(station, "bat") == hour + 33
  expect worst_finish(station, "bat", "tuya", orders_before: 2 * hour) == hour + 33
}

test "a flock's finishing time allows for a rider who drinks before its own order is held" {
  var station = Station(0)
  station.line.announce("bat", 1950, hour, number: 1)
  station.line.book("dorj", 200, 20 * hour, number: 1)
  station.line.announce("tuya", 70, 0, number: 1)
  estimate = finishing_time(station, "bat")

  station.line.order_fill("tuya", 70)
  station.run_until(hour, 200)
  station.line.order_fill("bat", 1950)
  finish = finish_without_refill(station, "bat")
  expect estimate == finish and finish > 6 * hour
}

test "a rider's finishing time allows for a late order that a booking ahead of her holds" {
  var station = station_at(13 * hour, 200)
  arrival = 23 * hour
  station.line.announce("dorj", 2000, station.now, number: 1)
  station.line.book("bat", 1000, arrival + 6 * hour, number: 1)
  station.line.announce("nara", 1500, station.now, number: 1)
  station.line.book("tuya", 70, arrival, number: 1)
  estimate = finishing_time(station, "tuya")

  station.run_until(arrival - hour, 200)
  station.line.order_fill("nara", 1500)
  latest = worst_finish(station, "tuya", "dorj", orders_before: arrival + hour)
  expect estimate == latest and latest > day
}

test "a rider's finishing time doesn't count on a hold for water that a flock hasn't ordered" {
  var station = Station(0)
  station.line.announce("bat", 1000, 0, number: 1)
  station.line.book("tuya", 70, 4 * hour, number: 1)
  station.line.announce("nara", 3000, 0, number: 1)
  station.line.order_fill("nara", 3000)
  estimate = finishing_time(station, "tuya")

  station.run_until(3 * hour, 200)
  station.line.order_fill("bat", 1000)
  finish = finish_without_refill(station, "tuya")
  expect estimate == finish and finish > 6 * hour
}

test "two flocks and a rider at dusk are done by their finishing times, in any order in line" {
  var waiting: List<(Need, Journey)> = [(4000, each(0, 35)), (1000, 0), (100, each(0, 10))]
  var visitors = List<Visitor>()
  while not waiting.is_empty() {
    (need, journey) = waiting.remove(each(0..waiting.size))
    visitors.push(Visitor { visit: each(Visit.all), need, journey })
  }

  expect_done_when_told(station_with(visitors, 21 * hour))
}
