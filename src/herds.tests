fn Line.liters_drunk(self) -> List<Int> { @herds.map(herd => herd.drunk / liter) }

test "herds drink in turn, and one that's away or has ordered nothing holds nobody up" {
  var line = Line(), works = Waterworks()
  line.announce("away", 100, 60)
  for name in ["silent", "first", "second"] { line.announce(name, 100, 0) }
  for name in ["second", "first", "away"] { line.order_fill(name, 60) }

  for now in 0..3 { line.water(edit works, now) }
  expect line.liters_drunk() == [0, 0, 60, 30]

  for now in 3..60 { line.water(edit works, now) }
  expect line.liters_drunk() == [0, 0, 60, 60] and works.trough == 0

  line.water(edit works, 60)
  expect line.liters_drunk() == [30, 0, 60, 60]
}

test "a herd can order only what it needs, and may return once it's watered" {
  var line = Line(), works = Waterworks()
  line.announce("bat", 30, 0)
  line.order_fill("bat", 20)
  expect line.order_fill("bat", 11) fails :more_than_needed
  line.order_fill("bat", 10)
  expect line.announce("bat", 50, 0) fails :already_announced

  line.water(edit works, 0)
  line.announce("bat", 50, 1)
  expect line.liters_drunk() == [0]
}

test "the line has a limit" {
  var line = Line()
  for i in 0..max_herds { line.announce("herd-{i}", 1, 0) }
  expect line.announce("late", 1, 0) fails :line_full
  expect line.book("late", 1, 0) fails :line_full
}

test "water that a herd leaves in the trough goes to the next one" {
  var line = Line(), works = Waterworks()
  for name in ["bat", "tuya"] {
    line.announce(name, 100, 0)
    line.order_fill(name, 100)
  }

  line.water(edit works, 0)
  line.leave("bat")
  expect line.leave("bat") fails :no_herd
  for now in 1..10 { line.water(edit works, now) }
  expect line.liters_drunk() == [100]
  expect works.trough == 0 and works.tank == Waterworks().tank - 130 * liter
}

test "a herd is forgotten a day after it arrived or last drank, unless it's owed water" {
  var line = Line(), works = Waterworks()
  for name in ["absent", "watered", "owed"] { line.announce(name, 30, 10) }
  for name in ["watered", "owed"] { line.order_fill(name, 30) }
  line.water(edit works, 20)

  for (now, left) in [(day + 9, 3), (day + 10, 2), (day + 19, 2), (day + 20, 1), (99 * day, 1)] {
    line.forget_idle(now)
    expect line.herds.size == left
  }
}
