test "the tank fills by day, and the well recovers by night" {
  var station = Station(0)
  station.run_until(6 * hour, 200)
  expect station.works == Waterworks()

  station.run_until(20 * hour, 200)
  at_dusk = station.works
  expect at_dusk.tank >= waterworks.tank_capacity - household_draw

  station.run_until(day + 6 * hour, 200)
  expect station.works.tank == at_dusk.tank
  expect at_dusk.well < station.works.well < waterworks.rest_level
}

test "a well that never refills lasts the household until its water is used up" {
  var station = Station(0)
  station.run_until(40 * day, 0)
  expect station.works.tank == (2500 + 2400 - 40 * 120) * liter
  expect station.works.well == waterworks.stop_level
}

test "any well's recovery is learned to within a liter an hour by the first dusk" {
  for recovery in 0..=waterworks.max_recovery {
    var station = Station(0)
    station.run_until(6 * hour, recovery)
    expect station.learner.recovery() is none
    station.run_until(20 * hour, recovery)
    expect station.learner.recovery() is some(learned) and (learned - recovery).abs() <= 1
  }
}

test "the estimate follows a well that slows down while it's in use" {
  var station = Station(0)
  station.line.announce("bat", 20_000, 0, number: 1)
  station.line.order_fill("bat", 20_000)
  station.run_until(day, 300)
  expect station.learner.recovery() == 300
  station.run_until(4 * day, 80)
  expect station.learner.recovery() == 80
}

test "a winter with no herds doesn't inflate the learned recovery" {
  var station = Station(0)
  station.run_until(150 * day, 163)
  expect station.learner.recovery() is some(learned) and (learned - 163).abs() <= 1
}

// Too high a rate promises water that won't come, so the bound on that side is the tighter.
test "however much or little a well is used, its learned recovery doesn't drift" {
  daily_liters = each(0, 20, 100, 500, 3000)
  for recovery in 0..=waterworks.max_recovery by 40 {
    var station = Station(0)
    for days in 1..=60 {
      if daily_liters > 0 and station.line.thirst() == 0 {
        station.line.announce("bat", herds.Liters(daily_liters), station.now + 9 * hour, number: 1)
        station.line.order_everything()
      }

      station.run_until(days * day, recovery)
      learned = station.learner.recovery() else panic("it's learned on the first day")
      expect recovery - recovery / 100 - 1 <= learned <= recovery + 1
    }
  }
}
