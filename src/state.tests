import ./calendar { hour }
import ./herds { Liters }
import ./protocol { Journey }

type Caller = bat | tuya
type Pause = Int where 0 <= it <= 5 * hour

data Message { caller: Caller, action: Action, pause: Pause }

test "a network that keeps repeating every message changes nothing at the well" (
  messages: List<Message>,
  recovery: Recovery,
) {
  var quiet = State {}, noisy = State {}, sent = List<Order>()
  for number, message in messages {
    order = Order { name: Name(message.caller.name), number, action: message.action }
    expect noisy.submit(order) == quiet.submit(order)
    sent.push(order)

    later = quiet.station.now + message.pause
    quiet.run_until(later, recovery)
    noisy.run_until(later, recovery)
    for repeat in sent { _ = noisy.submit(repeat) }
    expect noisy.station == quiet.station
  }
}

test "an accepted fill is delivered in full, however many days that takes" (
  liters: Liters,
  journey: Journey,
) {
  var state = State {}
  _ = state.submit(Order { name: "bat", number: 1, action: :announce(herds.max_liters, journey) })
  expect state.submit(Order { name: "bat", number: 2, action: :fill(liters) }) is :accepted

  var drunk = 0
  for hours in 1..=10 * 24 {
    state.run_until(hours * hour, 200)
    if state.station.line.herd("bat") is some(herd) { drunk = herd.drunk }
  }

  expect drunk == liters * 1000
  expect state.station.works.trough == 0 and state.station.line.herds.is_empty()
}
