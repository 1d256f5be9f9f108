// Reads a datagram as a request. README.md lists the messages.
import unicode
import ./animals
import ./calendar { hour }
import ./herds { Liters, Name }

pub table Verb | usage: Str {
  herd         | "HERD name #1 120 sheep 8 horses in 3h"
  book         | "BOOK name #1 120 sheep 8 horses in 3h"
  fill         | "FILL name #2 500L"
  leave        | "LEAVE name #3"
  when         | "WHEN name"
  water        | "WATER in 3h"
  ask          | "ASK 120 sheep 8 horses in 3h"
  status       | "STATUS"
}

pub const max_journey = 48 * hour

// The minutes until a herd arrives.
pub type Journey = Int where 0 <= it <= max_journey

pub type Action =
  | announce(need: Liters, journey: Journey)
  | fill(Liters)
  | leave
  | book(need: Liters, journey: Journey)

// A message that changes something. Its sender numbers it, so that a repeat can be recognized.
pub data Order { name: Name, number: Int, action: Action }

pub type Request = order(Order) | when(Name) | water(Journey) | ask(Liters, Journey) | status

pub type Unreadable = not_a_request | usage(Verb) | bad_name | liters_out_of_range | too_far

pub fn parse(datagram: [u8]) -> Request fails Unreadable {
  text = unicode.name_key(datagram.utf8() else fail :not_a_request)
  words = text.words().list()
  verb = Verb.from_name(words.first() else fail :not_a_request) else fail :not_a_request
  parse_arguments(verb, words[1..]) else fail :usage(verb)
}

// Returns none if the words don't have the shape that the verb takes.
fn parse_arguments(verb: Verb, words: [Str]) -> Request? fails Unreadable {
  match (verb, words) {
    (:herd, [name, number, ..]) => {
      (need, journey) = try parse_herd(words[2..])
      parse_order(name, number, :announce(need, journey))
    }
    (:book, [name, number, ..]) => {
      (need, journey) = try parse_herd(words[2..])
      parse_order(name, number, :book(need, journey))
    }
    (:fill, [name, number, amount]) => {
      liters =
        Liters.of(try amount.trim_suffix("l").parse_digits(10)) else fail :liters_out_of_range
      parse_order(name, number, :fill(liters))
    }
    (:leave, [name, number]) => parse_order(name, number, :leave)
    (:when, [name]) => :when(parse_name(name))
    (:water, _) => {
      (rest, journey) = try split_journey(words)
      if rest.is_empty() { :water(journey) } else { none }
    }
    (:ask, _) => {
      (need, journey) = try parse_herd(words)
      :ask(need, journey)
    }
    (:status, []) => :status
    else => none
  }
}

fn parse_order(name: Str, number: Str, action: Action) -> Request? fails Unreadable {
  digits = try number.strip_prefix("#")
  :order(Order { name: parse_name(name), number: try digits.parse_digits(10), action })
}

fn parse_name(word: Str) -> Name fails Unreadable {
  for i, c in word.char_list() {
    is_allowed = unicode.is_letter(c) or c.is_digit() or c == '-' or (i > 0 and extends_letter(c))
    if not is_allowed { fail :bad_name }
  }

  Name.of(word) else fail :bad_name
}

// Accents, vowel signs, the two joiners, and the vowel separator of Mongolian script.
fn extends_letter(c: Char) -> Bool {
  unicode.category(c) is :nonspacing_mark | :spacing_mark | :enclosing_mark
    or c is '\u{200c}' | '\u{200d}' | '\u{180e}'
}

// Reads words such as "120 sheep 8 horses in 3h", as the herd's need and journey.
fn parse_herd(words: [Str]) -> (Liters, Journey)? fails Unreadable {
  if words.is_empty() { return none }
  (counts, journey) = try split_journey(words)
  (try parse_need(counts), journey)
}

// Reads words such as "120 sheep 8 horses", and returns what those animals drink.
fn parse_need(words: [Str]) -> Liters? fails Unreadable {
  var total: i128 = 0
  for pair in words.chunks(2) {
    [count, kind] = pair else return none
    total += i128(try count.parse_digits(10)) * (try animals.from_word(kind)).liters
  }

  Liters.of(total) else fail :liters_out_of_range
}

// Takes an optional "in 3h" or "in 90m" off the end of the words.
fn split_journey(words: [Str]) -> ([Str], Journey)? fails Unreadable {
  ["in", time] = words.last_items(2) else return (words, 0)
  minutes: i128 = if time.strip_suffix("h") is some(hours) {
    i128(try hours.parse_digits(10)) * hour
  } else {
    try (try time.strip_suffix("m")).parse_digits(10)
  }

  (words[..words.size - 2], Journey.of(minutes) else fail :too_far)
}
