import ./calendar { day, hour }
import ./herds { Liters }
import ./protocol { Journey }

type Caller = bat | tuya
type Pause = Int where 0 <= it <= 5 * hour

data Message { caller: Caller, action: Action, pause: Pause }

test "a network that keeps repeating every message changes nothing at the well" (
  messages: List<Message>,
  recovery: Recovery,
) {
  var quiet = State {}, noisy = State {}, sent = List<Order>()
  for number, message in messages {
    order = Order { name: Name(message.caller.name), number, action: message.action }
    expect noisy.submit(order) == quiet.submit(order)
    sent.push(order)

    later = quiet.station.now + message.pause
    quiet.run_until(later, recovery)
    noisy.run_until(later, recovery)
    for repeat in sent { _ = noisy.submit(repeat) }
    expect noisy.station == quiet.station
  }
}

test "an accepted fill is delivered in full, however many days that takes" (
  liters: Liters,
  journey: Journey,
) {
  var state = State {}
  _ = state.submit(Order { name: "bat", number: 1, action: :announce(herds.max_liters, journey) })
  expect state.submit(Order { name: "bat", number: 2, action: :fill(liters) }) is :accepted

  var drunk = 0
  for hours in 1..=10 * 24 {
    state.run_until(hours * hour, 200)
    if state.station.line.herd("bat") is some(herd) { drunk = herd.drunk }
  }

  expect drunk == liters * 1000
  expect state.station.works.trough == 0 and state.station.line.herds.is_empty()
}

test "a fill that a dry well can't deliver is still owed over a year later, and then arrives" {
  var state = State {}
  _ = state.submit(Order { name: "bat", number: 1, action: :announce(9000, 0) })
  _ = state.submit(Order { name: "bat", number: 2, action: :fill(5000) })

  // The tank and the well had 4,400 L above their limits, and the household drew once meanwhile.
  state.run_until(400 * day, 0)
  expect state.station.line.herd("bat")?.drunk == 4_360_000

  state.run_until(401 * day, 200)
  expect state.station.line.herd("bat")?.drunk == 5_000_000
}

test "installing again doesn't wipe the station" {
  var state = State {}
  state.install(day)
  _ = state.submit(Order { name: "bat", number: 1, action: :announce(500, 0) })
  state.install(2 * day)
  expect state.station.now == day and state.station.line.herd("bat") is not none
}
