fn order(name: Name, number: Int, action: Action) -> Request {
  :order(Order { name, number, action })
}

test "a herd's need is the sum of its animals' needs" {
  expect parse("HERD bat #1 120 sheep 8 horses") == order("bat", 1, :announce(880, 0))
  expect parse("HERD bat #2 1 goat 1 cow 1 camel") == order("bat", 2, :announce(94, 0))
  expect parse("HERD bat #3 4000 sheep") == order("bat", 3, :announce(20_000, 0))
  expect parse(
    "HERD bat #1 {each("0", "4001", "9223372036854775807")} sheep"
  ) fails :liters_out_of_range
}

test "case, spacing and leading zeros don't make a different message" {
  expect parse(" herd  ӨЛЗИЙ #007 1 Sheep\r\n") == order("өлзий", 7, :announce(5, 0))
}

test "a malformed herd is refused" {
  rest = each(
    "",
    "bat",
    "bat #1",
    "bat 1 5 sheep",
    "bat #1 5 wolves",
    "bat #1 -5 sheep",
    "bat #1 5 sheep 3",
  )
  expect parse("HERD {rest}") fails :usage(:herd)
  expect parse("BOOK {rest}") fails :usage(:book)
}

expect parse("HERD {each("a/b", "?", "a".repeat(33))} #1 5 sheep") fails :bad_name
expect parse(each("", "hello", "OK herd")) fails :not_a_request
expect parse([0xff]) fails :not_a_request

test "a herd may be up to two days away" {
  expect parse("HERD bat #1 2 cows in 90m") == order("bat", 1, :announce(60, 90))
  expect parse("HERD bat #1 2 cows in 48h") == order("bat", 1, :announce(60, 2880))
  expect parse("HERD bat #1 2 cows in {each("2881m", "9223372036854775807h")}") fails :too_far
  expect parse("HERD bat #1 2 cows in {each("", "3", "h", "-1h")}") fails :usage(:herd)
}

test "a booking has a herd's forms and limits" {
  expect parse("BOOK bat #1 120 sheep 8 horses") == order("bat", 1, :book(880, 0))
  expect parse("book Bat #2 4000 sheep in 48h") == order("bat", 2, :book(20_000, 2880))
  expect parse("BOOK bat #1 {each(0, 4001)} sheep") fails :liters_out_of_range
  expect parse("BOOK bat #1 2 cows in 2881m") fails :too_far
  expect parse("BOOK b/t #1 2 cows") fails :bad_name
}

test "a question about a herd has no name or number" {
  expect parse("ask 120 sheep 8 horses in 90m") == :ask(880, 90)
  expect parse("ASK {each("", "5", "5 wolves", "bat #1 5 sheep", "5 sheep in 3")}") fails :usage(
    :ask
  )
}

test "a fill is a whole number of liters" {
  expect parse("FILL bat #2 {each("500", "500L")}") == order("bat", 2, :fill(500))
  expect parse("FILL bat #2 {each("0", "20001")}") fails :liters_out_of_range
  expect parse("FILL bat #2 {each("", "-5", "1.5", "L", "5 6")}") fails :usage(:fill)
}

expect parse("water") == :water(0) and parse("WATER in 3h") == :water(180)
expect parse("WATER {each("3h", "please in 3h")}") fails :usage(:water)

test "a name may be spelled with marks and joiners" {
  // Turkish, Hindi, Nara and Badma in Mongolian script, and Persian.
  name = each("İlhan", "राम", "ᠨᠠᠷ\u{180e}ᠠ", "ᠪᠠᠳ\u{180b}ᠮᠠ", "علی\u{200c}رضا")
  expect parse("WHEN {name}") == :when(Name(unicode.name_key(name)))
}

test "every letter is a name, and the same one whether or not it's typed in parts" {
  for code in 0..=0x10_ffff {
    letter = Char.of(u32(code)) else continue
    if not unicode.is_letter(letter) { continue }
    expect parse("WHEN {letter}") == parse("WHEN {unicode.nfd("{letter}")}")
  }
}

// Unicode's own list of what attaches to a letter, for any script.
test "whatever extends a letter may follow one, but isn't a name by itself" {
  ranges = unicode.property_ranges(each("Combining_Mark", "Join_Control")) else panic("it's known")
  for range in ranges.chunks(2) {
    for code in range[0]..=range[1] {
      mark = Char(u32(code))
      expect parse("WHEN a{mark}") is :when(_)

      // The Greek iota subscript is the one mark that's a letter when its case is ignored.
      if mark != '\u{345}' { expect parse("WHEN {mark}") fails :bad_name }
    }
  }
}
