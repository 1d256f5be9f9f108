// When a herd is told that it will be done, and when it really is.
import server/scenarios
import ../main { after_dusk, send, send_orders, wait_until, with_server }

with scenarios

// ## What a finishing time goes by

test "a herd is told when it will be done, and is done then" {
  with_server(speed: 60, () => {
    expect send("HERD bat #1 120 sheep 8 horses in 1h")
      == "OK bat #1 need 880L, ordered 0L, drunk 0L, done about Tue 06:30 if all is ordered"
    send_orders(["FILL bat #2 880"])
    wait_until("Tue 06:29", speed: 60)
    expect send("WHEN bat") == "OK bat need 880L, ordered 880L, drunk 870L, done about Tue 06:30"
    wait_until("Tue 06:30", speed: 60)
    expect send("WHEN bat") == "OK bat need 880L, ordered 880L, drunk 880L, all watered"
  })
}

test "an order between two saves counts from when it's made" {
  with_server(() => {
    wait_until("Tue 05:07")
    expect send("HERD bat #1 60 sheep in 10m").contains("done about Tue 05:27")
  })
}

test "until the well is measured, no reply depends on its true recovery" {
  with_server(recovery: each(0, 2000), () => {
    expect send("STATUS").ends_with("recovery not known yet")
    expect send("WATER in 48h").starts_with("OK Thu 05:00 4120L to spare")
    expect send("HERD bat #1 1000 sheep")
      .ends_with("no estimate until the well is measured, order before Wed 05:00")
  })
}

// ## What it allows for

test "a finishing time doesn't count on water that a sunny morning gives to another herd" {
  with_server(speed: 60, recovery: 70, () => {
    wait_until("Tue 22:00", speed: 60)
    send_orders(["HERD bat #1 180 sheep in 11h", "HERD tuya #1 2000 sheep", "FILL tuya #2 10000"])
    estimate = send("FILL bat #2 900")

    wait_until("Thu 00:00", speed: 60)
    expect not send("WHEN bat").ends_with("all watered")
    expect estimate.contains("done about Thu")
  })
}

test "a finishing time allows for a small herd going first if a herd ahead never orders" {
  with_server(at: after_dusk, () => {
    send_orders(["HERD dorj #1 400 sheep in 30h", "BOOK bat #1 200 sheep", "BOOK tuya #1 1 camel"])
    expect send("WHEN bat")
      == "OK bat booked, need 1000L, ordered 1000L, drunk 0L, done about Mon 21:36"
    expect send("WHEN tuya").ends_with("done about Mon 21:36")
    wait_until("Mon 21:35")
    expect not send("WHEN bat").ends_with("all watered")
    wait_until("Mon 21:36")
    expect send("WHEN bat").ends_with("all watered")
  })
}

test "a finishing time allows for a small herd going first if a herd ahead orders as it arrives" {
  with_server(at: after_dusk, () => {
    send_orders(["HERD dorj #1 400 sheep in 35m", "BOOK bat #1 200 sheep", "BOOK tuya #1 20 sheep"])
    expect send("WHEN bat").ends_with("done about Tue 12:07")
    wait_until("Mon 21:35")
    send_orders(["FILL dorj #2 2000L"])

    // Tuesday is clear, so he's watered sooner than he was told.
    wait_until("Tue 08:51")
    expect not send("WHEN bat").ends_with("all watered")
    wait_until("Tue 08:52")
    expect send("WHEN bat").ends_with("all watered")
  })
}

// ## What it misses
// These are why README.md puts no bound on how far off a finishing time can be.

test "another herd's order can leave a herd with nothing at its finishing time" {
  with_server(speed: 60, at: after_dusk, () => {
    wait_until("Wed 14:00", speed: 60)
    send_orders(["HERD dorj #1 850 sheep in 28h", "FILL dorj #2 4250L"])
    send_orders(["HERD bat #1 500 sheep in 40h", "FILL bat #2 2500L"])
    send_orders(["HERD nara #1 1050 sheep in 2h"])
    expect send("WHEN bat").ends_with("done about Fri 16:58")
    wait_until("Thu 15:00", speed: 60)
    send_orders(["FILL nara #2 5250L"])
    wait_until("Fri 16:58", speed: 60)
    expect send("WHEN bat").contains("drunk 0L")
  })
}

test "mixed weather alone can leave a herd over 700 L short at its finishing time" {
  with_server(speed: 60, at: after_dusk, () => {
    wait_until("Wed 16:00", speed: 60)
    send_orders(["HERD bat #1 400 sheep in 42h", "FILL bat #2 2000L"])
    send_orders(["HERD nara #1 1550 sheep in 24h", "FILL nara #2 7750L"])
    expect send("WHEN bat").ends_with("done about Fri 17:26")
    wait_until("Fri 17:26", speed: 60)
    expect send("WHEN bat").contains("ordered 2000L, drunk 1277L")
  })
}
