import random
import ./calendar { day, hour }
import ./protocol { Journey }
import ./trials { MinuteOfDay, draw_visitors, one_pump_cycle, station_at, station_with, water }
import ./waterworks { Recovery }

type Date = Int where 0 <= it < 1000

// ## What is set aside

test "the water on offer grows with the sun, and leaves out what others will drink" {
  var station = Station(0)
  expect spare_liters_at(station, 0) == 2500 - 500 - 40
  expect spare_liters_at(station, 18 * hour) == 2500 + 2400 - 2 * 40 - 500 - 40

  station.line.announce("bat", 900, hour, number: 1)
  expect spare_liters_at(station, each(0, hour + 10, 2 * hour)) == 1060
  station.line.announce("tuya", 1100, day, number: 1)
  expect spare_liters_at(station, 0) == 0
}

test "an offer sets aside a booked herd's need and its hold's 120 L, and no more" {
  var station = Station(0)
  station.line.book("bat", 900, each(hour, 2 * day), number: 1)
  expect spare_liters_at(station, 0) == 940
}

// ## Whether an offer comes true

test "what's on offer now can be drunk without a pause, even if the well stops refilling" (
  time: MinuteOfDay,
  recovery: Recovery,
) {
  var station = station_at(time, recovery)
  offer = Liters(spare_liters_at(station, time))
  station.line.announce("bat", offer, time, number: 1)
  expect water(edit station, "bat", offer, 0) == time + offer.ceil_div(30)
}

test "an offer holds to within one cycle of the pump, whenever a herd in line orders" (
  date: Date,
  time: MinuteOfDay,
  recovery: Recovery,
  need: Liters,
  journey: Journey,
  delay: Journey,
) {
  var station = Station(date * day)
  station.run_until(station.now + time, recovery)
  station.line.announce("bat", need, station.now, number: 1)
  arrival = station.now + journey
  offer = spare_liters_at(station, arrival)

  station.run_until(min(station.now + delay, arrival), recovery)
  station.line.order_everything()
  station.run_until(arrival, recovery)
  expect spare_liters_at(station, arrival) >= offer - one_pump_cycle
}

test "if the forecast comes true, a herd that takes the offer waits only while others drink" (
  seed: Int,
) {
  var dice = random.new(seed)
  station = station_with(draw_visitors(edit dice, each(1..=4)), dice.below(day))
  arrival = station.now + dice.below(2) * dice.below(2 * day)
  offer = Liters.of(spare_liters_at(station, arrival)) else return

  var ahead = Forecast(station, always(:overcast))
  ahead.run_until(arrival)
  ahead.station.line.book("bat", offer, arrival, number: 1)
  if each(false, true) { ahead.station.line.order_everything() }
  var lacking = offer * liter
  while lacking > 0 {
    thirst = ahead.station.line.thirst()
    ahead.step()
    herd = ahead.station.line.herds[station.line.herds.size]
    gulp = lacking - (herd.need - herd.drunk)
    expect gulp == min(lacking, 30_000) or (gulp == 0 and ahead.station.line.thirst() < thirst)
    lacking -= gulp
  }
}
