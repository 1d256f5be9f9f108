import random

fn Line.liters_drunk(self) -> List<Int> { @herds.map(herd => herd.drunk / liter) }

test "herds drink in turn, and one that's away or has ordered nothing holds nobody up" {
  var line = Line(), works = Waterworks()
  line.announce("away", 100, 60, number: 1)
  for name in ["silent", "first", "second"] { line.announce(name, 100, 0, number: 1) }
  for name in ["second", "first", "away"] { line.order_fill(name, 60) }

  for now in 0..3 { line.water(edit works, now) }
  expect line.liters_drunk() == [0, 0, 60, 30]

  for now in 3..60 { line.water(edit works, now) }
  expect line.liters_drunk() == [0, 0, 60, 60] and works.trough == 0

  line.water(edit works, 60)
  expect line.liters_drunk() == [30, 0, 60, 60]
}

test "a herd can order only what it needs, and may return once it's watered" {
  var line = Line(), works = Waterworks()
  line.announce("bat", 30, 0, number: 1)
  line.order_fill("bat", 20)
  expect line.order_fill("bat", 11) fails :more_than_needed
  line.order_fill("bat", 10)
  expect line.announce("bat", 50, 0, number: 1) fails :already_announced

  line.water(edit works, 0)
  line.announce("bat", 50, 1, number: 1)
  expect line.liters_drunk() == [0]
}

test "the line has a limit" {
  var line = Line()
  for i in 0..max_herds { line.announce("herd-{i}", 1, 0, number: 1) }
  expect line.announce("late", 1, 0, number: 1) fails :line_full
  expect line.book("late", 1, 0, number: 1) fails :line_full
}

test "water that a herd leaves in the trough goes to the next one" {
  var line = Line(), works = Waterworks()
  for name in ["bat", "tuya"] {
    line.announce(name, 100, 0, number: 1)
    line.order_fill(name, 100)
  }

  line.water(edit works, 0)
  line.leave("bat")
  expect line.leave("bat") fails :no_herd
  for now in 1..10 { line.water(edit works, now) }
  expect line.liters_drunk() == [100]
  expect works.trough == 0 and works.tank == Waterworks().tank - 130 * liter
}

test "a herd is forgotten a day after it arrived or last drank, unless it's owed water" {
  var line = Line(), works = Waterworks()
  for name in ["absent", "watered", "owed"] { line.announce(name, 30, 10, number: 1) }
  for name in ["watered", "owed"] { line.order_fill(name, 30) }
  line.water(edit works, 20)

  for (now, left) in [(day + 9, 3), (day + 10, 2), (day + 19, 2), (day + 20, 1), (99 * day, 1)] {
    line.forget_idle(now)
    expect line.herds.size == left
  }
}

test "a herd ahead of every booking may empty the trough, though the tank is below the reserve" {
  var line = Line(), works = Waterworks()
  line.announce("dorj", 40, 0, number: 1)
  line.order_fill("dorj", 40)
  if each(false, true) { line.book("bat", 100, 60, number: 1) }
  _ = works.fill_trough(40 * liter)
  _ = works.draw_for_household(works.tank - 400 * liter)

  for now in 0..2 { line.water(edit works, now) }
  expect line.liters_drunk()[0] == 40
}

test "water that's already in the trough is held too" {
  var line = Line(), works = Waterworks()
  for _ in 0..10 { _ = works.fill_trough(40 * liter) }
  line.book("bat", 1800, 60, number: 1)
  line.book("tuya", 400, 0, number: 1)

  for now in 0..60 { line.water(edit works, now) }
  expect line.liters_drunk() == [0, 80] and works.trough == 320 * liter
}

test "a small herd goes first by its whole need, and not by what it has ordered or has left" {
  var line = Line(), works = Waterworks()
  line.announce("bat", 1000, 0, number: 1)
  line.announce("dorj", 101, 0, number: 1)
  line.order_fill("dorj", 90)
  for now in 0..3 { line.water(edit works, now) }

  line.announce("tuya", 100, 0, number: 1)
  for name in ["bat", "dorj", "tuya"] { line.order_fill(name, 11) }
  line.water(edit works, 3)
  expect line.liters_drunk() == [0, 90, 11]
  line.water(edit works, 4)
  expect line.liters_drunk() == [11, 90, 11]
}

test "a small herd may empty the trough below the reserve, unless a booking is ahead of it" {
  var line = Line(), works = Waterworks()
  is_booked = each(false, true)
  if is_booked {
    line.book("bat", 500, 0, number: 1)
  } else {
    line.announce("bat", 500, 0, number: 1)
  }

  line.order_everything()
  line.book("tuya", 70, 0, number: 1)
  _ = works.fill_trough(40 * liter)
  _ = works.draw_for_household(works.tank - 400 * liter)

  for now in 0..3 { line.water(edit works, now) }
  expect line.liters_drunk() == if is_booked { [40, 0] } else { [0, 40] }
}

// What's held from the herd in that place, from the tickets' words.
fn model_held(herds: [Herd], place: Size, now: Minute) -> Int {
  var owed_ahead = 0, held = 0
  for herd in herds[..place] {
    owed_ahead += herd.ordered - herd.drunk
    if herd.is_booked and now >= herd.arrives - 24 * 60 and herd.drunk < herd.need {
      held = min(owed_ahead, 4_000_000) + 120_000
    }
  }

  held
}

// A slow model of the trough's minute, in which the small herds and then the rest each try to drink
// until one does. Returns what the tank sends, and what each herd has drunk afterward.
fn model_minute(herds: [Herd], tank: Int, trough: Int, now: Minute) -> (Int, List<Int>) {
  var drunk = herds.map(herd => herd.drunk)
  owed_here = herds.filter(herd => herd.arrives <= now).sum(herd => herd.ordered - herd.drunk)
  for place in List.filled_by(herds.size, i => i).sorted_by(i => herds[i].need > 100_000) {
    herd = herds[place]
    if herd.arrives > now { continue }
    held = model_held(herds, place, now)
    var sent = 40_000
    for limit in [owed_here - trough, 400_000 - trough, tank - 500_000 - held] {
      sent = min(sent, max(limit, 0))
    }

    var gulp = min(30_000, min(herd.ordered - herd.drunk, trough + sent))
    if held > 0 { gulp = min(gulp, max(tank + trough - 500_000 - held, 0)) }
    drunk[place] += gulp
    if gulp > 0 { return (sent, drunk) }
  }

  (0, drunk)
}

test "the trough agrees with a slow model, through busy days of bookings, fills and leavings" (
  seed: Int,
) {
  var line = Line(), works = Waterworks(), dice = random.new(seed)
  has_riders = each(false, true)
  for now in 0..4 * day {
    name = Name("herd-{dice.below(6)}")
    liters = Liters(1 + dice.below(if has_riders and dice.below(3) > 0 { 110 } else { 3000 }))
    arrives = now + dice.below(3) * dice.below(day)
    {
      match dice.below(400) {
        0 => line.book(name, liters, arrives, number: 1)
        1..=2 => line.announce(name, liters, arrives, number: 1)
        3..=9 => line.order_fill(name, liters)
        10 => line.leave(name)
        11..=15 => { _ = works.draw_for_household(40 * liter) }
        else => {}
      }
    } catch _ {}  // A refused order is part of a busy day.

    _ = works.seep(200)
    _ = works.run_pump(if now % day < day / 2 { 0 } else { 63 })
    (sent, drunk) = model_minute(line.herds, works.tank, works.trough, now)
    tank = works.tank - sent
    line.water(edit works, now)
    expect works.tank == tank and line.herds.map(herd => herd.drunk) == drunk
  }
}
