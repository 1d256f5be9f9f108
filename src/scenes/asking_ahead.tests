// What WATER and ASK tell a herder who has yet to set out.
import server/scenarios
import ../main { after_dusk, before_dawn, send, send_orders, wait_until, with_server }

with scenarios

// ## WATER

test "a herder can ask ahead how many animals the well will water" {
  with_server(() => {
    expect send("WATER")
      == "OK Tue 05:00 1960L to spare: 392 sheep or 490 goats or 65 cattle or 56 horses or 32 camels"
    send_orders(["HERD bat #1 380 sheep"])
    expect send("WATER in 30m")
      == "OK Tue 05:30 60L to spare: 12 sheep or 15 goats or 2 cattle or 1 horse or 1 camel"
  })
}

test "the water on offer is still there if a herd in line orders late" {
  with_server(speed: 60, () => {
    wait_until("Tue 07:28", speed: 60)
    send_orders(["HERD bat #1 400 sheep"])
    wait_until("Tue 10:40", speed: 60)
    expect send("WATER in 9h").starts_with("OK Tue 19:40 2460L to spare: 492 sheep")
    wait_until("Tue 19:40", speed: 60)
    expect send("WATER").starts_with("OK Tue 19:40 2460L to spare: 492 sheep")

    send_orders(["FILL bat #2 2000"])
    expect send("HERD tuya #1 492 sheep").contains("done about Tue 22:09")
  })
}

test "water that's left in the trough is on offer again" {
  with_server(() => {
    send_orders(["HERD bat #1 100 sheep", "FILL bat #2 500"])
    wait_until("Tue 05:05")
    send_orders(["LEAVE bat #3"])
    expect send("STATUS").contains("tank 2300L, trough 50L")
    expect send("WATER").starts_with("OK Tue 05:05 1810L to spare")
  })
}

// ## WATER beside a booking

test "a herd that's offered water beside a booking gets all of it that night" {
  with_server(at: after_dusk, () => {
    send_orders(["BOOK bat #1 300 sheep in 20h"])
    expect send("WATER")
      == "OK Mon 21:00 340L to spare: 68 sheep or 85 goats or 11 cattle or 9 horses or 5 camels"
    expect send("ASK 92 sheep")
      == "OK need 460L, done about Tue 08:41 if booked now, enough to spare at Tue 08:52"
    send_orders(["BOOK tuya #1 68 sheep"])
    wait_until("Mon 21:11")
    expect send("WHEN tuya").contains("drunk 330L")
    wait_until("Mon 21:12")
    expect send("WHEN tuya").ends_with("all watered")
  })
}

test "an offer sets aside 120 L for a booking until its herd is watered" {
  with_server(at: after_dusk, () => {
    send_orders(["BOOK bat #1 100 sheep in 1h"])
    expect send("WATER in 76m").contains(" 1340L to spare")
    expect send("WATER in 77m").contains(" 1460L to spare")
  })
}

test "an offer sets aside 120 L once if any herd is booked, even before its hold begins" {
  with_server(at: after_dusk, () => {
    (orders, liters) = each(
      ("BOOK bat #1 100 sheep in 30h", 1340),
      ("HERD bat #1 100 sheep", 1460),
      ("BOOK bat #1 50 sheep,BOOK tuya #1 50 sheep", 1340),
      ("BOOK bat #1 380 sheep", 0),
    )
    send_orders(orders.split(',').list())
    expect send("WATER").contains(" {liters}L to spare")
  })
}

// ## ASK

test "a herder can ask before booking, which changes nothing" {
  with_server(at: after_dusk, () => {
    status = send("STATUS")
    expect send("ASK 300 sheep in 3h")
      == "OK need 1500L, done about Tue 00:50 if booked now, enough to spare at Tue 00:00"
    expect send("ASK 392 sheep")
      == "OK need 1960L, done about Mon 22:06 if booked now, enough to spare at Mon 21:00"
    expect send("ASK 480 sheep")
      == "OK need 2400L, done about Tue 09:57 if booked now, enough to spare at Tue 10:06"
    expect send("ASK 4000 sheep") == "OK need 20000L, no estimate until the well is measured"
    expect send("ASK 4001 sheep") == "NO a herd takes 1 to 20000L"
    expect send("ASK 1 goat in 49h") == "NO ask at most 48h ahead"
    expect send("ASK") == "NO write it like: ASK 120 sheep 8 horses in 3h"
    expect send("STATUS") == status
  })
}

test "asking looks for spare water up to 48 hours from now, and no further" {
  with_server(at: before_dawn + 3h, () => {
    expect send("ASK 1 goat in 48h").ends_with("enough to spare at Thu 08:00")
    wait_until("Wed 08:00")
    send_orders(["BOOK bat #1 800 sheep in 45h"])
    wait_until("Wed 10:32")
    expect send("WATER in 48h").starts_with("OK Fri 10:32 994L to spare")
    expect send("ASK 200 sheep in 44h").ends_with("if booked now")
    wait_until("Wed 10:33")
    expect send("WATER in 48h").contains("to spare: 200 sheep")
    expect send("ASK 200 sheep in 44h").ends_with("enough to spare at Fri 10:33")
  })
}

test "asking tells a herder when the wait or the line is too long" {
  with_server(recovery: 20, () => {
    wait_until("Tue 13:00")
    expect send("ASK 4000 sheep") == "OK need 20000L, may take over 6 days"
    for i in 1..200 { send_orders(["HERD herd-{i} #1 1 goat"]) }
    expect send("ASK 1 goat").starts_with("OK need 4L, done about")
    send_orders(["BOOK bat #1 1 goat"])
    expect send("ASK 1 goat") == "NO too many herds are in line"
  })
}
