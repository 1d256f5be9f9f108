// Names and numbers tell one visit from the next, and a herd that stays idle is forgotten.
import tasks
import server/scenarios
import ../main {
  after_dusk, cut_power, expect_delivered, older_than_herd, send, send_orders, wait_until,
  with_server,
}

with scenarios

// ## A name has one herd

test "a herd is announced once, and is remembered after a power cut" {
  with_server(() => {
    expect send("HERD bat #1 100 sheep").starts_with("OK bat #1 need 500L")
    cut_power()
    expect send("HERD bat #1 100 sheep").starts_with("SEEN bat #1 need 500L")
    expect send("HERD bat #1 9 goats") == "NO bat #1 was another message; use a new number next"
    expect send("HERD bat #2 9 goats")
      == "NO bat #2 your herd is already in line; use a new number next"
  })
}

test "a name is the same in either case, and a copy is known by its need and journey" {
  with_server(at: after_dusk, () => {
    send_orders(["BOOK bat #50 100 sheep in 3h"])
    expect send("BOOK Bat #2 20 horses")
      == "NO bat #2 your herd is already in line; use a new number next"
    send_orders(["HERD tuya #1 100 sheep"])
    expect send("FILL tuya #2 500L")
      == "OK tuya #2 need 500L, ordered 500L, drunk 0L, done about Mon 21:17"
    expect send("BOOK BAT #50 125 goats in 180m")
      == "SEEN bat #50 booked, need 500L, ordered 500L, drunk 0L, done about Tue 00:17"
  })
}

// ## Orders from an earlier visit

test "late copies from an earlier visit don't touch the next one" {
  with_server(() => {
    visit = ["HERD bat #1 100 sheep in 1h", "FILL bat #2 90", "LEAVE bat #3"]
    for message in visit { expect send(message).starts_with("OK") }
    expect send("WHEN bat") == "OK bat not in line"

    send_orders(["HERD bat #4 10 sheep"])
    for message in visit { expect send(message).starts_with("SEEN") }
    expect_delivered(0)
  })
}

test "a delayed LEAVE doesn't cancel the next visit, even after a power cut" {
  with_server(at: after_dusk, () => {
    send_orders(["BOOK bat #1 100 sheep"])
    wait_until("Mon 21:30")
    send_orders(["BOOK bat #3 200 sheep in 20h"])
    if each(false, true) { cut_power() }

    expect send("LEAVE bat #2") == older_than_herd
    expect send("WHEN bat")
      == "OK bat booked, need 1000L, ordered 1000L, drunk 0L, done about Tue 18:04"
    expect send("LEAVE bat #4") == "OK bat #4 not in line"
    expect send("LEAVE bat #2") == older_than_herd
  })
}

test "a delayed FILL doesn't land on the next visit, whose own fills may come in any order" {
  with_server(at: after_dusk, () => {
    send_orders(["HERD bat #1 100 sheep", "LEAVE bat #3", "HERD bat #4 200 sheep in 2h"])
    expect send("FILL bat #2 {each(500, 20_000)}L") == older_than_herd
    expect send("LEAVE bat #2") == "NO bat #2 was another message; use a new number next"
    send_orders(["FILL bat #6 600L", "FILL bat #5 400L"])
    expect send("LEAVE bat #3")
      == "SEEN bat #3 need 1000L, ordered 1000L, drunk 0L, done about Mon 23:34"
  })
}

test "a watered herd refuses a lower number too, but its next visit may begin with any" {
  with_server(at: after_dusk, () => {
    send_orders(["BOOK bat #9 1 cow"])
    wait_until("Mon 21:01")
    expect send(each("LEAVE bat #2", "FILL bat #2 1L")) == older_than_herd
    expect send("WHEN bat").ends_with("all watered")
    send_orders(["{each("HERD", "BOOK")} bat #3 1 cow", "LEAVE bat #4"])
    expect send("LEAVE bat #1") == "NO bat #1 announce your herd first; use a new number next"
  })
}

test "whatever fails, a confirmed booking outlives the older orders that arrive with it" {
  with_server(at: after_dusk, () => {
    send_orders(["BOOK bat #1 1 cow"])
    wait_until("Mon 21:01")
    orders = ["BOOK bat #4 200 sheep in 20h", "LEAVE bat #3", "FILL bat #2 30L"]
    replies = simulate(() => tasks.map_index(3, i => send(orders[i], "phone-{i}")))
    cut_power()

    // The reply to this copy depends on which orders got through, and in what order.
    _ = send("LEAVE bat #3")
    if replies[0].starts_with("OK") {
      expect send("WHEN bat").starts_with("OK bat booked, need 1000L, ordered 1000L")
    }
  })
}

test "after announcing with the largest number, a herder waits until his herd is forgotten" {
  with_server(at: after_dusk, () => {
    send_orders(["HERD bat #9223372036854775807 100 sheep"])
    expect send("FILL bat #1 500L")
      == "NO bat #1 that number is older than your herd; use a higher number next"
    wait_until("Tue 21:00")
    send_orders(["HERD bat #2 100 sheep"])
    expect send("FILL bat #3 500L")
      == "OK bat #3 need 500L, ordered 500L, drunk 0L, done about Tue 21:17"
  })
}

// ## Being warned and forgotten

test "a herd that would be forgotten before its turn is told when to order by" {
  with_server(at: after_dusk, () => {
    send_orders(["BOOK bat #1 2000 sheep"])
    expect send("HERD tuya #1 100 sheep")
      == "OK tuya #1 need 500L, ordered 0L, drunk 0L, no estimate until the well is measured, order before Tue 21:00"
    wait_until("Tue 12:00")
    progress = "need 500L, ordered 0L, drunk 0L, done about Thu 13:17 if all is ordered, order before Tue 21:00"
    expect send("WHEN tuya") == "OK tuya {progress}"
    expect send("HERD tuya #1 100 sheep") == "SEEN tuya #1 {progress}"
    expect send("FILL tuya #2 100L")
      == "OK tuya #2 need 500L, ordered 100L, drunk 0L, done about Thu 13:17 if all is ordered"
    wait_until("Tue 21:00")
    expect send("WHEN tuya").starts_with("OK tuya need 500L, ordered 100L")
  })
}

test "a fill in the last minute keeps a herd's place, and a minute later the herd is forgotten" {
  with_server(at: after_dusk, () => {
    send_orders(["BOOK bat #1 2000 sheep", "HERD tuya #1 100 sheep", "HERD dorj #1 100 sheep"])
    wait_until("Tue 20:59")
    expect send("FILL tuya #2 1L").starts_with("OK tuya #2")
    wait_until("Tue 21:00")
    expect send("FILL dorj #2 1L") == "NO dorj #2 announce your herd first; use a new number next"
    expect send("HERD dorj #1 100 sheep") == "SEEN dorj #1 not in line"
    expect send("WHEN tuya")
      == "OK tuya need 500L, ordered 1L, drunk 0L, done about Thu 13:17 if all is ordered"
  })
}

test "a herd that has drunk its order is warned, and forgotten a day later, despite a power cut" {
  with_server(at: after_dusk, () => {
    send_orders(["HERD bat #1 2000 sheep", "FILL bat #2 300L"])
    wait_until("Mon 21:09")
    expect send("WHEN bat")
      == "OK bat need 10000L, ordered 300L, drunk 270L, no estimate until the well is measured"
    wait_until("Mon 21:10")
    cut_power()
    expect send("WHEN bat")
      == "OK bat need 10000L, ordered 300L, drunk 300L, no estimate until the well is measured, order before Tue 21:09"
    wait_until("Tue 21:08")
    expect send("WHEN bat").starts_with("OK bat need 10000L, ordered 300L, drunk 300L")
    wait_until("Tue 21:09")
    expect send("WHEN bat") == "OK bat not in line"
  })
}
