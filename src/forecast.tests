// What offers and finishing times have to do together.
import ./finishing { finishing_time, finishing_time_if_booked }
import ./offers { first_with_enough, spare_liters_at }
import ./protocol { Journey }
import ./trials { MinuteOfDay, Need, Visitors, station_with }

// What a new station says at noon on its first day, about the days that follow.
fn estimates_on(date: Int) -> (Int, Int?) {
  var station = Station(date * day)
  station.line.announce("bat", 3000, station.now, number: 1)
  station.line.order_fill("bat", 3000)
  station.run_until(station.now + 12 * hour, 200)
  offer = spare_liters_at(station, (date + 1) * day + 11 * hour)
  station.line.announce("tuya", 9000, station.now, number: 1)
  (offer, finishing_time(station, "tuya").map(at => at - station.now))
}

test "days that look alike give the same estimates, whatever weather follows them" {
  var first_seen = Map<Sky, (Int, Int?)>(), pairs = Set<(Sky, Sky)>()
  for date in 0..200 {
    today = sun.sky(date * day)
    estimates = estimates_on(date)
    expect estimates.0 > 0 and estimates.1 is not none
    expect estimates == first_seen.get_or_insert(today, estimates)
    pairs.add((today, sun.sky((date + 1) * day)))
  }

  expect pairs.size == 9
}

test "asking agrees with booking, and with asking for an offer at every minute" (
  time: MinuteOfDay,
  visitors: Visitors,
  need: Need,
  journey: Journey,
) {
  var station = station_with(visitors, time)
  arrival = station.now + journey
  end = station.now + 2 * day
  var first = arrival
  while first <= end and spare_liters_at(station, first) < need { first += 1 }
  expect first_with_enough(station, need, arrival, end) == if first <= end { first } else { none }

  asked = finishing_time_if_booked(station, need, arrival)
  station.line.book("bat", need, arrival, number: 1)
  expect asked == finishing_time(station, "bat")
}
