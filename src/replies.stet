// The wording of each reply. None begins with a verb, so two servers can't keep answering each
// other.
import ./animals { Animal }
import ./calendar
import ./finishing
import ./herds { Herd, Liters, Name, Refusal, max_liters }
import ./offers
import ./protocol { Journey, Order, Unreadable }
import ./state { Outcome }
import ./station { Station }
import ./sun
import ./waterworks { Pump, centimeter, liter }

pub fn unreadable(problem: Unreadable) -> Text? {
  match problem {
    :not_a_request => none
    :usage(verb) => "NO write it like: {verb.usage}"
    :bad_name => "NO a name is one short word of letters, digits and -"
    :liters_out_of_range => "NO a herd takes 1 to {max_liters}L"
    :too_far => "NO ask at most {protocol.max_journey / calendar.hour}h ahead"
  }
}

// What's wrong, and what the sender of an order should do about its number.
table explain(refusal: Refusal) -> (Str, Str) {
  :already_announced => ("your herd is already in line", "use a new number next")
  :line_full         => ("too many herds are in line", "use a new number next")
  :no_herd           => ("announce your herd first", "use a new number next")
  :more_than_needed  => ("that's more than your herd still needs", "use a new number next")
  :older_than_herd   => ("that number is older than your herd", "use a higher number next")
}

// Words a finishing time and the condition that it rests on, or says why there's none.
fn done_about(station: Station, finish: calendar.Minute?, condition: Str) -> Text {
  if finish is some(at) { return "done about {calendar.format(at)}{condition}" }
  if station.learner.recovery() is none { return "no estimate until the well is measured" }
  "may take over {finishing.horizon_days} days"
}

// This is empty unless the herd could be forgotten before it's done.
fn warning(herd: Herd, finish: calendar.Minute?) -> Text {
  deadline = herd.forgotten_at() else return ""
  if finish is some(at) and at <= deadline { return "" }
  ", order before {calendar.format(deadline)}"
}

fn estimate(station: Station, herd: Herd) -> Text {
  if herd.is_watered() { return "all watered" }
  finish = finishing.finishing_time(station, herd.name)
  condition = if herd.unordered() > 0 { " if all is ordered" } else { "" }
  "{done_about(station, finish, condition)}{warning(herd, finish)}"
}

fn progress(station: Station, name: Name) -> Text {
  herd = station.line.herd(name) else return "not in line"
  amounts =
    "need {herd.need / liter}L, ordered {herd.ordered / liter}L, drunk {herd.drunk / liter}L"
  booked = if herd.is_booked { "booked, " } else { "" }
  "{booked}{amounts}, {estimate(station, herd)}"
}

pub fn when(station: Station, name: Name) -> Text { "OK {name} {progress(station, name)}" }

pub fn order(station: Station, order: Order, outcome: Outcome) -> Text {
  subject = "{order.name} #{order.number}"
  match outcome {
    :accepted => "OK {subject} {progress(station, order.name)}"
    :already_accepted => "SEEN {subject} {progress(station, order.name)}"
    :refused(reason) => {
      (problem, advice) = explain(reason)
      "NO {subject} {problem}; {advice}"
    }
    :number_used => "NO {subject} was another message; use a new number next"
  }
}

pub fn unconfirmed(order: Order) -> Text {
  "RETRY {order.name} #{order.number} may not be saved; send the same message again"
}

pub fn water(station: Station, journey: Journey) -> Text {
  arrival = station.now + journey
  liters = offers.spare_liters_at(station, arrival)
  counts = Animal.all.map(animal => (liters / animal.liters).with_noun(animal.name, animal.plural))
  "OK {calendar.format(arrival)} {liters}L to spare: {counts.join(" or ")}"
}

pub fn ask(station: Station, need: Liters, journey: Journey) -> Text {
  arrival = station.now + journey
  finish = finishing.finishing_time_if_booked(station, need, arrival) catch reason {
    (problem, _) = explain(reason)
    return "NO {problem}"
  }

  done = done_about(station, finish, " if booked now")
  enough = offers.first_with_enough(station, need, arrival, station.now + protocol.max_journey)
  spare = enough.map(at => ", enough to spare at {calendar.format(at)}") else ""
  "OK need {need}L, {done}{spare}"
}

table describe(pump: Pump) -> Str {
  :running    => "on"
  :recovering => "waiting for the well"
  :tank_full  => "off (tank full)"
  :no_sun     => "off (no sun)"
}

pub fn status(station: Station) -> Text {
  works = station.works
  sunshine = sun.shine(station.now, sun.sky(station.now))
  recovery = station.learner.recovery().map(rate => "{rate}L/h") else "not known yet"
  var parts: List<Text> = [
    "sun {sunshine}%",
    "pump {describe(works.pump(sunshine))}",
    "well {works.well / centimeter}cm",
    "tank {works.tank / liter}L",
    "trough {works.trough / liter}L",
    "recovery {recovery}",
  ]
  held = station.line.held_from(station.line.herds.size, station.now)
  if held > 0 { parts.push("held {held / liter}L") }
  "OK {calendar.format(station.now)} {parts.join(", ")}"
}
