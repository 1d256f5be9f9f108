// These tests run the real main on a simulated network, disk and clock. The scenes for the
// rules that herders rely on are in scenes/, a file for each subject.
import tasks
import server/scenarios {
  becomes_true, checkpoint, move_clock, power_loss, send_sigterm, set_disk_fault, start,
  udp_connect_to, wait, write_bytes,
}

with scenarios

// ## Helpers for every scene

// Tuesday 1 June 2027 at 05:00 in Ulaanbaatar, an hour before sunrise.
pub const before_dawn = Moment.from_seconds(1_811_797_200)

// 21:00 on the Monday before, when the sun has set.
pub const after_dusk = before_dawn - 8h

pub const older_than_herd =
  "NO bat #2 that number is older than your herd; use a higher number next"

// `saved` is the files that the data folder starts with.
pub fn with_server(
  speed: Int = 1,
  recovery: Int = 200,
  at: Moment = before_dawn,
  saved: [(Str, [u8])] = [],
  scenario: fn(),
) {
  settings: List<Text> = [
    "--listen",
    "127.0.0.1:8090",
    "--speed",
    "{speed}",
    "--recovery",
    "{recovery}",
  ]
  scenarios.run(main, autostart: false, settings: settings, () => {
    for (name, contents) in saved { scenarios.write_file("data/{name}", contents) }
    move_clock(at - Clock.now())
    start([])
    scenario()
  })
}

// Returns the datagram that comes back, which is empty if there wasn't one.
fn exchange(message: Str, phone: Str = "phone") -> Text {
  udp_connect_to(phone, 8090)
  write_bytes(phone, message, 5s).bytes().utf8_lossy()
}

// Returns the reply without its newline.
pub fn send(message: Str, phone: Str = "phone") -> Text { exchange(message, phone).trim_end() }

// Sends each order in turn, and expects it to be accepted.
pub fn send_orders(orders: [Str]) {
  for order in orders { expect send(order).starts_with("OK") }
}

// Loses whatever wasn't saved, and starts the server again.
pub fn cut_power(lasting: Duration = 0s) {
  power_loss()
  move_clock(lasting)
  start([])
}

// Reads a time such as "Tue 07:28".
fn minute_of_week(time: Str) -> Int? {
  days = try ["Mon", "Tue", "Wed", "Thu", "Fri", "Sat", "Sun"].find(time[..3])
  (days * 24 + try time[4..6].to_int()) * 60 + try time[7..].to_int()
}

fn time_at_well() -> Text { send("STATUS").trim_prefix("OK ").cut_text(" sun").0 }

// Waits until it's next that time at the well, whose server was started with that speed.
pub fn wait_until(time: Str, speed: Int = 1) {
  now = minute_of_week(time_at_well()) else panic("the status has a time")
  end = minute_of_week(time) else panic("the test gives a time")
  wait(1m * (end - now).floor_mod(7 * 24 * 60) / speed)
  expect time_at_well() == time
}

// Before dawn the pump is off, so the tank shows exactly what has been sent to the trough.
pub fn expect_delivered(liters: Int) {
  expect send("WHEN bat").contains("ordered {liters}L, drunk {liters}L")
  expect send("STATUS").contains("tank {2500 - liters}L, trough 0L")
}

test "a mistyped request gets help, and anything else gets no reply" {
  with_server(() => {
    help = send("HERD")
    expect help.starts_with("NO write it like: HERD name #1")
    expect send(help) == ""
    expect send("HERD bat #1 1 sheep".pad_end(161)) == ""
    expect send("HERD bat #1 1 sheep".pad_end(160)).starts_with("OK bat #1")
  })
}

test "the server stops cleanly when it's told to" {
  with_server(() => {
    since = checkpoint()
    send_sigterm()
    expect since.exit_codes() == [0]
  })
}

test "the pump starts when the sun is up" {
  with_server(speed: 60, () => {
    expect send("STATUS")
      == "OK Tue 05:00 sun 0%, pump off (no sun), well 300cm, tank 2500L, trough 0L, recovery not known yet"
    wait_until("Tue 08:00", speed: 60)
    expect send("STATUS")
      == "OK Tue 08:00 sun 48%, pump on, well 246cm, tank 3017L, trough 0L, recovery not known yet"
  })
}

test "the well lives through the hours that the server was down" {
  with_server(() => {
    cut_power(lasting: 3h)
    expect send("STATUS")
      == "OK Tue 08:00 sun 48%, pump on, well 246cm, tank 3017L, trough 0L, recovery not known yet"
  })
}

test "a well that ran ahead of real time resumes where it was saved" {
  with_server(speed: 60, () => {
    wait_until("Tue 06:05", speed: 60)
    cut_power()
    expect send("STATUS").starts_with("OK Tue 06:00")
  })
}

test "the recovery is measured, and is remembered across a restart" {
  with_server(speed: 600, recovery: 137, () => {
    wait_until("Tue 15:00", speed: 600)
    cut_power()
    expect send("STATUS").ends_with("recovery 137L/h")
  })
}

test "a herd is told when it will be done, and is done then" {
  with_server(speed: 60, () => {
    expect send("HERD bat #1 120 sheep 8 horses in 1h")
      == "OK bat #1 need 880L, ordered 0L, drunk 0L, done about Tue 06:30 if all is ordered"
    send_orders(["FILL bat #2 880"])
    wait_until("Tue 06:29", speed: 60)
    expect send("WHEN bat") == "OK bat need 880L, ordered 880L, drunk 870L, done about Tue 06:30"
    wait_until("Tue 06:30", speed: 60)
    expect send("WHEN bat") == "OK bat need 880L, ordered 880L, drunk 880L, all watered"
  })
}

test "an order that's too big for the well leaves the intake covered and the reserve whole" {
  with_server(speed: 600, recovery: 20, () => {
    expect send("HERD bat #1 4000 sheep")
      .ends_with("no estimate until the well is measured, order before Wed 05:00")
    send_orders(["FILL bat #2 20000"])
    wait_until("Tue 12:50", speed: 600)
    expect send("WHEN bat").ends_with("may take over 6 days")

    // The pump stopped at 60 cm two and a half hours ago, and 50 L have seeped in since.
    expect send("STATUS").contains("pump waiting for the well, well 65cm, tank 500L, trough 0L")
  })
}

test "a herder can ask ahead how many animals the well will water" {
  with_server(() => {
    expect send("WATER")
      == "OK Tue 05:00 1960L to spare: 392 sheep or 490 goats or 65 cattle or 56 horses or 32 camels"
    send_orders(["HERD bat #1 380 sheep"])
    expect send("WATER in 30m")
      == "OK Tue 05:30 60L to spare: 12 sheep or 15 goats or 2 cattle or 1 horse or 1 camel"
  })
}

test "a flood from one address is dropped until it eases" {
  with_server(() => {
    var answered = 0
    for _ in 0..6 {
      answered += tasks.map_index(100, i => send("STATUS", "phone-{i}")).count(reply => reply != "")
    }

    // No time passes until a message goes unanswered, so exactly the burst gets through.
    expect answered == 500
    expect send("STATUS").starts_with("OK")
  })
}

test "replies to the longest names and numbers fit in a text message, for a herd that orders in one fill" {
  with_server(() => {
    name = "a".repeat(32)
    messages = [
      "HERD {name} #{Int.max_value() - 2} 4000 sheep",
      "FILL {name} #{Int.max_value() - 1} 20000",
      "FILL {name} #{Int.max_value()} 20000",
      "LEAVE {name} #{Int.max_value() - 3}",
      "BOOK {"b".repeat(32)} #{Int.max_value()} 4000 sheep",
      "WHEN {name}",
      "WATER in 48h",
      "ASK 4000 sheep in 48h",
      "STATUS",
    ]
    for _ in 0..2 {
      for message in messages { expect 0 < send(message).size < 160 }
      wait(1h)
    }
  })
}

test "the water on offer is still there if a herd in line orders late" {
  with_server(speed: 60, () => {
    wait_until("Tue 07:28", speed: 60)
    send_orders(["HERD bat #1 400 sheep"])
    wait_until("Tue 10:40", speed: 60)
    expect send("WATER in 9h").starts_with("OK Tue 19:40 2460L to spare: 492 sheep")
    wait_until("Tue 19:40", speed: 60)
    expect send("WATER").starts_with("OK Tue 19:40 2460L to spare: 492 sheep")

    send_orders(["FILL bat #2 2000"])
    expect send("HERD tuya #1 492 sheep").contains("done about Tue 22:09")
  })
}

test "until the well is measured, no reply depends on its true recovery" {
  with_server(recovery: each(0, 2000), () => {
    expect send("STATUS").ends_with("recovery not known yet")
    expect send("WATER in 48h").starts_with("OK Thu 05:00 4120L to spare")
    expect send("HERD bat #1 1000 sheep")
      .ends_with("no estimate until the well is measured, order before Wed 05:00")
  })
}

test "an order between two saves counts from when it's made" {
  with_server(() => {
    wait_until("Tue 05:07")
    expect send("HERD bat #1 60 sheep in 10m").contains("done about Tue 05:27")
  })
}

test "water that's left in the trough is on offer again" {
  with_server(() => {
    send_orders(["HERD bat #1 100 sheep", "FILL bat #2 500"])
    wait_until("Tue 05:05")
    send_orders(["LEAVE bat #3"])
    expect send("STATUS").contains("tank 2300L, trough 50L")
    expect send("WATER").starts_with("OK Tue 05:05 1810L to spare")
  })
}

test "the status shows a cloudy day's sunshine" {
  with_server(() => {
    cut_power(lasting: 56h)
    expect send("STATUS").starts_with("OK Thu 13:00 sun 60%")
  })
}

test "a request that's out of range is told why, and doesn't use up its number" {
  with_server(() => {
    expect send("HERD b/t #1 5 sheep") == "NO a name is one short word of letters, digits and -"
    expect send("HERD bat #1 4001 sheep") == "NO a herd takes 1 to 20000L"
    expect send("HERD bat #1 5 sheep in 49h") == "NO ask at most 48h ahead"
    expect send("HERD bat #1 5 sheep").starts_with("OK bat #1")
  })
}

test "a finishing time doesn't count on water that a sunny morning gives to another herd" {
  with_server(speed: 60, recovery: 70, () => {
    wait_until("Tue 22:00", speed: 60)
    send_orders(["HERD bat #1 180 sheep in 11h", "HERD tuya #1 2000 sheep", "FILL tuya #2 10000"])
    estimate = send("FILL bat #2 900")

    wait_until("Thu 00:00", speed: 60)
    expect not send("WHEN bat").ends_with("all watered")
    expect estimate.contains("done about Thu")
  })
}

test "a herder can ask before booking, which changes nothing" {
  with_server(at: after_dusk, () => {
    status = send("STATUS")
    expect send("ASK 300 sheep in 3h")
      == "OK need 1500L, done about Tue 00:50 if booked now, enough to spare at Tue 00:00"
    expect send("ASK 392 sheep")
      == "OK need 1960L, done about Mon 22:06 if booked now, enough to spare at Mon 21:00"
    expect send("ASK 480 sheep")
      == "OK need 2400L, done about Tue 09:57 if booked now, enough to spare at Tue 10:06"
    expect send("ASK 4000 sheep") == "OK need 20000L, no estimate until the well is measured"
    expect send("ASK 4001 sheep") == "NO a herd takes 1 to 20000L"
    expect send("ASK 1 goat in 49h") == "NO ask at most 48h ahead"
    expect send("ASK") == "NO write it like: ASK 120 sheep 8 horses in 3h"
    expect send("STATUS") == status
  })
}

test "asking looks for spare water up to 48 hours from now, and no further" {
  with_server(at: before_dawn + 3h, () => {
    expect send("ASK 1 goat in 48h").ends_with("enough to spare at Thu 08:00")
    wait_until("Wed 08:00")
    send_orders(["BOOK bat #1 800 sheep in 45h"])
    wait_until("Wed 10:32")
    expect send("WATER in 48h").starts_with("OK Fri 10:32 994L to spare")
    expect send("ASK 200 sheep in 44h").ends_with("if booked now")
    wait_until("Wed 10:33")
    expect send("WATER in 48h").contains("to spare: 200 sheep")
    expect send("ASK 200 sheep in 44h").ends_with("enough to spare at Fri 10:33")
  })
}

test "asking tells a herder when the wait or the line is too long" {
  with_server(recovery: 20, () => {
    wait_until("Tue 13:00")
    expect send("ASK 4000 sheep") == "OK need 20000L, may take over 6 days"
    for i in 1..200 { send_orders(["HERD herd-{i} #1 1 goat"]) }
    expect send("ASK 1 goat").starts_with("OK need 4L, done about")
    send_orders(["BOOK bat #1 1 goat"])
    expect send("ASK 1 goat") == "NO too many herds are in line"
  })
}

test "a herd that's offered water beside a booking gets all of it that night" {
  with_server(at: after_dusk, () => {
    send_orders(["BOOK bat #1 300 sheep in 20h"])
    expect send("WATER")
      == "OK Mon 21:00 340L to spare: 68 sheep or 85 goats or 11 cattle or 9 horses or 5 camels"
    expect send("ASK 92 sheep")
      == "OK need 460L, done about Tue 08:41 if booked now, enough to spare at Tue 08:52"
    send_orders(["BOOK tuya #1 68 sheep"])
    wait_until("Mon 21:11")
    expect send("WHEN tuya").contains("drunk 330L")
    wait_until("Mon 21:12")
    expect send("WHEN tuya").ends_with("all watered")
  })
}

test "an offer sets aside 120 L for a booking until its herd is watered" {
  with_server(at: after_dusk, () => {
    send_orders(["BOOK bat #1 100 sheep in 1h"])
    expect send("WATER in 76m").contains(" 1340L to spare")
    expect send("WATER in 77m").contains(" 1460L to spare")
  })
}

test "an offer sets aside 120 L once if any herd is booked, even before its hold begins" {
  with_server(at: after_dusk, () => {
    (orders, liters) = each(
      ("BOOK bat #1 100 sheep in 30h", 1340),
      ("HERD bat #1 100 sheep", 1460),
      ("BOOK bat #1 50 sheep,BOOK tuya #1 50 sheep", 1340),
      ("BOOK bat #1 380 sheep", 0),
    )
    send_orders(orders.split(',').list())
    expect send("WATER").contains(" {liters}L to spare")
  })
}

test "a finishing time allows for a small herd going first if a herd ahead never orders" {
  with_server(at: after_dusk, () => {
    send_orders(["HERD dorj #1 400 sheep in 30h", "BOOK bat #1 200 sheep", "BOOK tuya #1 1 camel"])
    expect send("WHEN bat")
      == "OK bat booked, need 1000L, ordered 1000L, drunk 0L, done about Mon 21:36"
    expect send("WHEN tuya").ends_with("done about Mon 21:36")
    wait_until("Mon 21:35")
    expect not send("WHEN bat").ends_with("all watered")
    wait_until("Mon 21:36")
    expect send("WHEN bat").ends_with("all watered")
  })
}

test "a finishing time allows for a small herd going first if a herd ahead orders as it arrives" {
  with_server(at: after_dusk, () => {
    send_orders(["HERD dorj #1 400 sheep in 35m", "BOOK bat #1 200 sheep", "BOOK tuya #1 20 sheep"])
    expect send("WHEN bat").ends_with("done about Tue 12:07")
    wait_until("Mon 21:35")
    send_orders(["FILL dorj #2 2000L"])

    // Tuesday is clear, so he's watered sooner than he was told.
    wait_until("Tue 08:51")
    expect not send("WHEN bat").ends_with("all watered")
    wait_until("Tue 08:52")
    expect send("WHEN bat").ends_with("all watered")
  })
}

// These two are why README.md puts no bound on how far off a finishing time can be.
test "another herd's order can leave a herd with nothing at its finishing time" {
  with_server(speed: 60, at: after_dusk, () => {
    wait_until("Wed 14:00", speed: 60)
    send_orders(["HERD dorj #1 850 sheep in 28h", "FILL dorj #2 4250L"])
    send_orders(["HERD bat #1 500 sheep in 40h", "FILL bat #2 2500L"])
    send_orders(["HERD nara #1 1050 sheep in 2h"])
    expect send("WHEN bat").ends_with("done about Fri 16:58")
    wait_until("Thu 15:00", speed: 60)
    send_orders(["FILL nara #2 5250L"])
    wait_until("Fri 16:58", speed: 60)
    expect send("WHEN bat").contains("drunk 0L")
  })
}

test "mixed weather alone can leave a herd over 700 L short at its finishing time" {
  with_server(speed: 60, at: after_dusk, () => {
    wait_until("Wed 16:00", speed: 60)
    send_orders(["HERD bat #1 400 sheep in 42h", "FILL bat #2 2000L"])
    send_orders(["HERD nara #1 1550 sheep in 24h", "FILL nara #2 7750L"])
    expect send("WHEN bat").ends_with("done about Fri 17:26")
    wait_until("Fri 17:26", speed: 60)
    expect send("WHEN bat").contains("ordered 2000L, drunk 1277L")
  })
}

test "with no herds, the tank is full by noon, and the well recovers through the afternoon" {
  with_server(at: after_dusk, () => {
    wait_until("Tue 12:00")
    expect send("STATUS")
      == "OK Tue 12:00 sun 97%, pump off (tank full), well 103cm, tank 5000L, trough 0L, recovery 200L/h"
    expect send("WATER")
      == "OK Tue 12:00 4460L to spare: 892 sheep or 1,115 goats or 148 cattle or 127 horses or 74 camels"
    wait_until("Tue 21:00")
    expect send("STATUS")
      == "OK Tue 21:00 sun 0%, pump off (tank full), well 201cm, tank 5000L, trough 0L, recovery 200L/h"
  })
}

test "a reply with the longest name and number and a warning is sent whole, at over 160 bytes" {
  with_server(at: after_dusk, () => {
    name = "a".repeat(32)
    fill = "FILL {name} #9223372036854775807 1000L"
    send_orders(["HERD {name} #9223372036854775806 4000 sheep", fill])
    wait_until("Mon 22:00")
    reply = "SEEN {name} #9223372036854775807 need 20000L, ordered 1000L, drunk 1000L, no estimate until the well is measured, order before Tue 21:33"
    expect reply.size == 162
    expect exchange(fill) == "{reply}\n"
  })
}
