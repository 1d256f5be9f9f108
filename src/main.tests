// These tests run the real main on a simulated network, disk and clock. The scenes for the
// rules that herders rely on are in scenes/, a file for each subject.
import tasks
import server/scenarios {
  checkpoint, move_clock, power_loss, send_sigterm, start, udp_connect_to, wait, write_bytes,
}

with scenarios

// ## Helpers for every scene

// Tuesday 1 June 2027 at 05:00 in Ulaanbaatar, an hour before sunrise.
pub const before_dawn = Moment.from_seconds(1_811_797_200)

// 21:00 on the Monday before, when the sun has set.
pub const after_dusk = before_dawn - 8h

pub const older_than_herd =
  "NO bat #2 that number is older than your herd; use a higher number next"

// `saved` is the files that the data folder starts with.
pub fn with_server(
  speed: Int = 1,
  recovery: Int = 200,
  at: Moment = before_dawn,
  saved: [(Str, [u8])] = [],
  scenario: fn(),
) {
  settings: List<Text> = [
    "--listen",
    "127.0.0.1:8090",
    "--speed",
    "{speed}",
    "--recovery",
    "{recovery}",
  ]
  scenarios.run(main, autostart: false, settings: settings, () => {
    for (name, contents) in saved { scenarios.write_file("data/{name}", contents) }
    move_clock(at - Clock.now())
    start([])
    scenario()
  })
}

// Returns the datagram that comes back, which is empty if there wasn't one.
fn exchange(message: Str, phone: Str = "phone") -> Text {
  udp_connect_to(phone, 8090)
  write_bytes(phone, message, 5s).bytes().utf8_lossy()
}

// Returns the reply without its newline.
pub fn send(message: Str, phone: Str = "phone") -> Text { exchange(message, phone).trim_end() }

// Sends each order in turn, and expects it to be accepted.
pub fn send_orders(orders: [Str]) {
  for order in orders { expect send(order).starts_with("OK") }
}

// Loses whatever wasn't saved, and starts the server again.
pub fn cut_power(lasting: Duration = 0s) {
  power_loss()
  move_clock(lasting)
  start([])
}

// Reads a time such as "Tue 07:28".
fn minute_of_week(time: Str) -> Int? {
  days = try ["Mon", "Tue", "Wed", "Thu", "Fri", "Sat", "Sun"].find(time[..3])
  (days * 24 + try time[4..6].to_int()) * 60 + try time[7..].to_int()
}

fn time_at_well() -> Text { send("STATUS").trim_prefix("OK ").cut_text(" sun").0 }

// Waits until it's next that time at the well, whose server was started with that speed.
pub fn wait_until(time: Str, speed: Int = 1) {
  now = minute_of_week(time_at_well()) else panic("the status has a time")
  end = minute_of_week(time) else panic("the test gives a time")
  wait(1m * (end - now).floor_mod(7 * 24 * 60) / speed)
  expect time_at_well() == time
}

// Before dawn the pump is off, so the tank shows exactly what has been sent to the trough.
pub fn expect_delivered(liters: Int) {
  expect send("WHEN bat").contains("ordered {liters}L, drunk {liters}L")
  expect send("STATUS").contains("tank {2500 - liters}L, trough 0L")
}

// ## Messages and replies

test "the example in README.md gets the replies that it shows" {
  with_server(() => {
    expect send("WATER in 1h")
      == "OK Tue 06:00 1960L to spare: 392 sheep or 490 goats or 65 cattle or 56 horses or 32 camels"
    expect send("ASK 120 sheep 8 horses in 1h")
      == "OK need 880L, done about Tue 06:30 if booked now, enough to spare at Tue 06:00"
    progress = "bat #1 booked, need 880L, ordered 880L, drunk 0L, done about Tue 06:30"
    expect send("BOOK bat #1 120 sheep 8 horses in 1h") == "OK {progress}"
    expect send("BOOK bat #1 120 sheep 8 horses in 1h") == "SEEN {progress}"
  })
}

test "a mistyped request gets help, and anything else gets no reply" {
  with_server(() => {
    help = send("HERD")
    expect help.starts_with("NO write it like: HERD name #1")
    expect send(help) == ""
    expect send("HERD bat #1 1 sheep".pad_end(161)) == ""
    expect send("HERD bat #1 1 sheep".pad_end(160)).starts_with("OK bat #1")
  })
}

test "a request that's out of range is told why, and doesn't use up its number" {
  with_server(() => {
    expect send("HERD b/t #1 5 sheep") == "NO a name is one short word of letters, digits and -"
    expect send("HERD bat #1 4001 sheep") == "NO a herd takes 1 to 20000L"
    expect send("HERD bat #1 5 sheep in 49h") == "NO ask at most 48h ahead"
    expect send("HERD bat #1 5 sheep").starts_with("OK bat #1")
  })
}

test "a flood from one address is dropped until it eases" {
  with_server(() => {
    var answered = 0
    for _ in 0..6 {
      answered += tasks.map_index(100, i => send("STATUS", "phone-{i}")).count(reply => reply != "")
    }

    // No time passes until a message goes unanswered, so exactly the burst gets through.
    expect answered == 500
    expect send("STATUS").starts_with("OK")
  })
}

test "replies to the longest names and numbers fit in a text message, if all or nothing is ordered" {
  with_server(() => {
    name = "a".repeat(32)
    messages = [
      "HERD {name} #{Int.max_value() - 2} 4000 sheep",
      "FILL {name} #{Int.max_value() - 1} 20000",
      "FILL {name} #{Int.max_value()} 20000",
      "LEAVE {name} #{Int.max_value() - 3}",
      "BOOK {"b".repeat(32)} #{Int.max_value()} 4000 sheep",
      "WHEN {name}",
      "WATER in 48h",
      "ASK 4000 sheep in 48h",
      "STATUS",
    ]
    for _ in 0..2 {
      for message in messages { expect 0 < send(message).size < 160 }
      wait(1h)
    }
  })
}

test "a reply with the longest name and number and a warning is sent whole, at over 160 bytes" {
  with_server(at: after_dusk, () => {
    name = "a".repeat(32)
    fill = "FILL {name} #9223372036854775807 1000L"
    send_orders(["HERD {name} #9223372036854775806 4000 sheep", fill])
    wait_until("Mon 22:00")
    reply = "SEEN {name} #9223372036854775807 need 20000L, ordered 1000L, drunk 1000L, no estimate until the well is measured, order before Tue 21:33"
    expect reply.size == 162
    expect exchange(fill) == "{reply}\n"
  })
}

// ## The sun, the pump and the well

test "the pump starts when the sun is up" {
  with_server(speed: 60, () => {
    expect send("STATUS")
      == "OK Tue 05:00 sun 0%, pump off (no sun), well 300cm, tank 2500L, trough 0L, recovery not known yet"
    wait_until("Tue 08:00", speed: 60)
    expect send("STATUS")
      == "OK Tue 08:00 sun 48%, pump on, well 246cm, tank 3017L, trough 0L, recovery not known yet"
  })
}

test "the status shows a cloudy day's sunshine" {
  with_server(() => {
    cut_power(lasting: 56h)
    expect send("STATUS").starts_with("OK Thu 13:00 sun 60%")
  })
}

test "with no herds, the tank is full by noon, and the well recovers through the afternoon" {
  with_server(at: after_dusk, () => {
    wait_until("Tue 12:00")
    expect send("STATUS")
      == "OK Tue 12:00 sun 97%, pump off (tank full), well 103cm, tank 5000L, trough 0L, recovery 200L/h"
    expect send("WATER")
      == "OK Tue 12:00 4460L to spare: 892 sheep or 1,115 goats or 148 cattle or 127 horses or 74 camels"
    wait_until("Tue 21:00")
    expect send("STATUS")
      == "OK Tue 21:00 sun 0%, pump off (tank full), well 201cm, tank 5000L, trough 0L, recovery 200L/h"
  })
}

test "an order that's too big for the well leaves the intake covered and the reserve whole" {
  with_server(speed: 600, recovery: 20, () => {
    expect send("HERD bat #1 4000 sheep")
      .ends_with("no estimate until the well is measured, order before Wed 05:00")
    send_orders(["FILL bat #2 20000"])
    wait_until("Tue 12:50", speed: 600)
    expect send("WHEN bat").ends_with("may take over 6 days")

    // The pump stopped at 60 cm two and a half hours ago, and 50 L have seeped in since.
    expect send("STATUS").contains("pump waiting for the well, well 65cm, tank 500L, trough 0L")
  })
}

// ## Stopping and starting

test "the server stops cleanly when it's told to" {
  with_server(() => {
    since = checkpoint()
    send_sigterm()
    expect since.exit_codes() == [0]
  })
}

test "the well lives through the hours that the server was down" {
  with_server(() => {
    cut_power(lasting: 3h)
    expect send("STATUS")
      == "OK Tue 08:00 sun 48%, pump on, well 246cm, tank 3017L, trough 0L, recovery not known yet"
  })
}

test "a well that ran ahead of real time resumes where it was saved" {
  with_server(speed: 60, () => {
    wait_until("Tue 06:05", speed: 60)
    cut_power()
    expect send("STATUS").starts_with("OK Tue 06:00")
  })
}

test "the recovery is measured, and is remembered across a restart" {
  with_server(speed: 600, recovery: 137, () => {
    wait_until("Tue 15:00", speed: 600)
    cut_power()
    expect send("STATUS").ends_with("recovery 137L/h")
  })
}
