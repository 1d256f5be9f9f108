// Reads a datagram as a request. README.md lists the messages.
import unicode
import ./animals
import ./herds { Liters, Name }

pub table Verb | usage: Str {
  herd         | "HERD name #1 120 sheep 8 horses"
  status       | "STATUS"
}

pub type Action = announce(need: Liters)

// A message that changes something. Its sender numbers it, so that a repeat can be recognized.
pub data Order { name: Name, number: Int, action: Action }

pub type Request = order(Order) | status

pub type Unreadable = not_a_request | usage(Verb) | bad_name | liters_out_of_range

pub fn parse(datagram: [u8]) -> Request fails Unreadable {
  text = unicode.name_key(datagram.utf8() else fail :not_a_request)
  words = text.words().list()
  verb = Verb.from_name(words.first() else fail :not_a_request) else fail :not_a_request
  parse_arguments(verb, words[1..]) else fail :usage(verb)
}

// Returns none if the words don't have the shape that the verb takes.
fn parse_arguments(verb: Verb, words: [Str]) -> Request? fails Unreadable {
  match (verb, words) {
    (:herd, [name, number, _, _, ..]) =>
      parse_order(name, number, :announce(try parse_need(words[2..])))
    (:status, []) => :status
    else => none
  }
}

fn parse_order(name: Str, number: Str, action: Action) -> Request? fails Unreadable {
  digits = try number.strip_prefix("#")
  :order(Order { name: parse_name(name), number: try digits.parse_digits(10), action })
}

fn parse_name(word: Str) -> Name fails Unreadable {
  if not word.chars.all(c => unicode.is_letter(c) or c.is_digit() or c == '-') { fail :bad_name }
  Name.of(word) else fail :bad_name
}

// Reads words such as "120 sheep 8 horses", and returns what those animals drink.
fn parse_need(words: [Str]) -> Liters? fails Unreadable {
  var total: i128 = 0
  for pair in words.chunks(2) {
    [count, kind] = pair else return none
    total += i128(try count.parse_digits(10)) * (try animals.from_word(kind)).liters
  }

  Liters.of(total) else fail :liters_out_of_range
}
