fn order(name: Name, number: Int, action: Action) -> Request {
  :order(Order { name, number, action })
}

test "a herd's need is the sum of its animals' needs" {
  expect parse("HERD bat #1 120 sheep 8 horses") == order("bat", 1, :announce(880))
  expect parse("HERD bat #2 1 goat 1 cow 1 camel") == order("bat", 2, :announce(94))
  expect parse("HERD bat #3 4000 sheep") == order("bat", 3, :announce(20_000))
  expect parse(
    "HERD bat #1 {each("0", "4001", "9223372036854775807")} sheep"
  ) fails :liters_out_of_range
}

test "case, spacing and leading zeros don't make a different message" {
  expect parse(" herd  ӨЛЗИЙ #007 1 Sheep\r\n") == order("өлзий", 7, :announce(5))
}

test "a malformed herd is refused" {
  rest = each(
    "",
    "bat",
    "bat #1",
    "bat 1 5 sheep",
    "bat #1 5 wolves",
    "bat #1 -5 sheep",
    "bat #1 5 sheep 3",
  )
  expect parse("HERD {rest}") fails :usage(:herd)
}

expect parse("HERD {each("a/b", "a".repeat(33))} #1 5 sheep") fails :bad_name
expect parse(each("", "hello", "OK herd")) fails :not_a_request
expect parse([0xff]) fails :not_a_request
