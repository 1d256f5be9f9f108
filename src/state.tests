import random
import ./calendar { day, hour }
import ./herds { Liters }
import ./protocol { Journey }

type Caller = bat | tuya
type Pause = Int where 0 <= it <= 5 * hour

data Message { caller: Caller, action: Action, pause: Pause }

test "a network that keeps repeating every message changes nothing at the well" (
  messages: List<Message>,
  recovery: Recovery,
) {
  var quiet = State {}, noisy = State {}, sent = List<Order>()
  for number, message in messages {
    order = Order { name: Name(message.caller.name), number, action: message.action }
    expect noisy.submit(order) == quiet.submit(order)
    sent.push(order)

    later = quiet.station.now + message.pause
    quiet.run_until(later, recovery)
    noisy.run_until(later, recovery)
    for repeat in sent { _ = noisy.submit(repeat) }
    expect noisy.station == quiet.station
  }
}

test "an accepted fill is delivered in full, however many days that takes" (
  liters: Liters,
  journey: Journey,
) {
  var state = State {}
  _ = state.submit(Order { name: "bat", number: 1, action: :announce(herds.max_liters, journey) })
  expect state.submit(Order { name: "bat", number: 2, action: :fill(liters) }) is :accepted

  var drunk = 0
  for hours in 1..=10 * 24 {
    state.run_until(hours * hour, 200)
    if state.station.line.herd("bat") is some(herd) { drunk = herd.drunk }
  }

  expect drunk == liters * 1000
  expect state.station.works.trough == 0 and state.station.line.herds.is_empty()
}

test "a fill that a dry well can't deliver is still owed over a year later, and then arrives" {
  var state = State {}
  _ = state.submit(Order { name: "bat", number: 1, action: :announce(9000, 0) })
  _ = state.submit(Order { name: "bat", number: 2, action: :fill(5000) })

  // The tank and the well had 4,400 L above their limits, and the household drew once meanwhile.
  state.run_until(400 * day, 0)
  expect state.station.line.herd("bat")?.drunk == 4_360_000

  state.run_until(401 * day, 200)
  expect state.station.line.herd("bat")?.drunk == 5_000_000
}

test "installing again doesn't wipe the station" {
  var state = State {}
  state.install(day)
  _ = state.submit(Order { name: "bat", number: 1, action: :announce(500, 0) })
  state.install(2 * day)
  expect state.station.now == day and state.station.line.herd("bat") is not none
}

test "however orders are delayed, just the fills and leavings of a herd's own visit change it" (
  seed: Int,
) {
  var state = State {}, announcements = Map<Name, Int>(), dice = random.new(seed)
  delays = List.filled_by(200, _ => dice.below(12))
  for number in List.filled_by(200, i => i).sorted_by(i => i + delays[i]) {
    name = Name("herd-{dice.below(2)}")
    liters = Liters(30 * (1 + dice.below(4)))
    journey = Journey(dice.below(3))
    actions: List<Action> = [
      :announce(liters, journey),
      :book(liters, journey),
      :fill(liters),
      :leave,
    ]
    action = actions[dice.below(4)]

    before = copy state.station
    outcome = state.submit(Order { name, number, action })
    herd = before.line.herd(name)
    if action is :announce(_, _) | :book(_, _) {
      expect (outcome is :accepted) == (herd.map(last => last.drunk == last.need) else true)
      if outcome is :accepted { announcements[name] = number }
    } else if herd is some(mine) and announcements.get(name) is some(announcement) {
      if number < announcement {
        expect outcome is :refused(_) and state.station == before
      } else {
        fits = mine.ordered + liters * 1000 <= mine.need
        expect (outcome is :accepted) == (action is :leave or fits)
      }
    } else {
      expect outcome is :refused(:no_herd)
    }

    state.run_until(state.station.now + dice.below(5), 200)
  }
}
