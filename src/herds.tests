fn Line.liters_drunk(self) -> List<Int> { @herds.map(herd => herd.drunk / liter) }

test "herds drink in turn, and one that's away or has ordered nothing holds nobody up" {
  var line = Line(), works = Waterworks()
  line.announce("away", 100, 60)
  for name in ["silent", "first", "second"] { line.announce(name, 100, 0) }
  for name in ["second", "first", "away"] { line.order_fill(name, 60) }

  for now in 0..3 { line.water(edit works, now) }
  expect line.liters_drunk() == [0, 0, 60, 30]

  for now in 3..60 { line.water(edit works, now) }
  expect line.liters_drunk() == [0, 0, 60, 60] and works.trough == 0

  line.water(edit works, 60)
  expect line.liters_drunk() == [30, 0, 60, 60]
}

test "a herd can order only what it needs, and may return once it's watered" {
  var line = Line(), works = Waterworks()
  line.announce("bat", 30, 0)
  line.order_fill("bat", 20)
  expect line.order_fill("bat", 11) fails :more_than_needed
  line.order_fill("bat", 10)
  expect line.announce("bat", 50, 0) fails :already_announced

  line.water(edit works, 0)
  line.announce("bat", 50, 1)
  expect line.liters_drunk() == [0]
}

test "the line has a limit" {
  var line = Line()
  for i in 0..max_herds { line.announce("herd-{i}", 1, 0) }
  expect line.announce("late", 1, 0) fails :line_full
}
