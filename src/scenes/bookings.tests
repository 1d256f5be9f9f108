// A booking orders all of a herd's water, and holds it from the herds behind.
import tasks
import server/scenarios { wait }
import ../main {
  after_dusk, cut_power, expect_delivered, send, send_orders, wait_until, with_server,
}

with scenarios

// ## Making one

test "a booking orders all of a herd's water once, even after a power cut" {
  with_server(at: after_dusk, () => {
    progress = "bat #1 booked, need 1500L, ordered 1500L, drunk 0L, done about Tue 00:50"
    expect send("BOOK bat #1 300 sheep in 3h") == "OK {progress}"
    cut_power()
    expect send("BOOK bat #1 300 sheep in 3h") == "SEEN {progress}"
    expect send("STATUS").ends_with("recovery not known yet, held 1620L")
    expect send("HERD bat #1 300 sheep in 3h")
      == "NO bat #1 was another message; use a new number next"
    expect send("FILL bat #2 1L")
      == "NO bat #2 that's more than your herd still needs; use a new number next"

    wait_until("Tue 02:00")
    expect send("BOOK bat #1 300 sheep in 3h").starts_with("SEEN")
    wait_until("Tue 03:00")
    expect_delivered(1500)
  })
}

test "a booking is refused as a herd is, and lasts for one visit" {
  with_server(() => {
    expect send("BOOK") == "NO write it like: BOOK name #1 120 sheep 8 horses in 3h"
    send_orders(["HERD bat #1 1 cow"])
    refusal = "NO bat #2 your herd is already in line; use a new number next"
    expect send("BOOK bat #2 1 cow") == refusal
    expect send("FILL bat #3 30").starts_with("OK bat #3 need 30L")
    wait_until("Tue 05:01")
    expect send("BOOK bat #2 1 cow") == refusal
    expect send("BOOK bat #4 1 cow").starts_with("OK bat #4 booked, need 30L")
    wait_until("Tue 05:02")
    expect send("HERD bat #5 1 cow").starts_with("OK bat #5 need 30L, ordered 0L")
  })
}

test "whatever fails, copies of a booking that arrive together deliver it once" {
  with_server(() => {
    booking = "BOOK bat #1 3 cows"
    replies = simulate(() => tasks.map_index(3, i => send(booking, "phone-{i}")))
    expect replies.count(reply => reply.starts_with("OK")) <= 1
    was_confirmed = replies.any(reply => reply.starts_with("OK") or reply.starts_with("SEEN"))

    cut_power(lasting: 15m)
    again = send(booking)
    expect again.starts_with("SEEN") or (again.starts_with("OK") and not was_confirmed)
    wait(5m)
    expect_delivered(90)
  })
}

// ## What's held

test "a later caller who comes sooner leaves a booking's water, even after a power cut" {
  with_server(at: after_dusk, () => {
    send_orders(["BOOK bat #1 300 sheep in 3h", "HERD tuya #1 200 sheep", "FILL tuya #2 1000L"])
    wait_until("Mon 21:05")
    if each(false, true) { cut_power() }

    wait_until("Mon 22:00")
    expect send("WHEN tuya")
      == "OK tuya need 1000L, ordered 1000L, drunk 380L, done about Tue 10:18"
    expect send("STATUS").contains("tank 2120L, trough 0L")
    wait_until("Tue 02:00")
    expect send("WHEN bat") == "OK bat booked, need 1500L, ordered 1500L, drunk 1500L, all watered"
    expect send("WHEN tuya").contains("drunk 500L")
    expect send("STATUS").ends_with("recovery not known yet")
  })
}

test "of bookings that arrive together for the same water, the one that's promised it gets it" {
  with_server(at: after_dusk, () => {
    replies = simulate(only: [], () => {
      tasks.map_index(3, i => send("BOOK herd-{i} #1 300 sheep in {i}h", "phone-{i}"))
    })

    // The tank has enough for only one of them tonight.
    times = ["Mon 21:50", "Mon 22:50", "Mon 23:50"]
    told_tonight = List.filled_by(3, i => replies[i].ends_with(times[i]))
    expect told_tonight.count(was_told => was_told) == 1
    wait_until("Tue 00:00")
    for i in 0..3 {
      expect send("WHEN herd-{i}").ends_with("all watered") == told_tonight[i]
    }
  })
}

test "a herd that was in line before a booking drinks first, even if it orders later" {
  with_server(at: after_dusk, () => {
    send_orders(["HERD dorj #1 200 sheep"])
    expect send("BOOK bat #1 300 sheep in 3h").ends_with("done about Tue 10:18")
    send_orders(["FILL dorj #2 1000L"])
    wait_until("Mon 22:00")
    expect send("WHEN dorj").ends_with("all watered")
  })
}

test "a booking also holds the orders of the herds ahead of it" {
  with_server(at: after_dusk, () => {
    send_orders(["HERD dorj #1 200 sheep in 2h", "FILL dorj #2 600L"])
    send_orders(["BOOK bat #1 100 sheep in 3h", "BOOK tuya #1 200 sheep"])
    wait_until("Mon 22:00")
    expect send("WHEN tuya").contains("drunk 780L")
    expect send("STATUS").ends_with("tank 1720L, trough 0L, recovery not known yet, held 1440L")
  })
}

// ## When a hold starts and ends

test "a hold starts a day before its herd arrives, and leaves the pump room to work" {
  with_server(at: after_dusk, () => {
    send_orders(["BOOK bat #1 1000 sheep in 25h"])
    wait_until("Mon 21:59")
    expect send("STATUS").ends_with("recovery not known yet")
    wait_until("Mon 22:00")
    expect send("STATUS").ends_with(", held 4120L")
  })
}

test "a booking that doesn't hold yet is held for only while a holding one is behind it" {
  with_server(at: after_dusk, () => {
    send_orders(["BOOK bat #1 100 sheep in 3h", "BOOK tuya #1 100 sheep in 30h"])
    expect send("STATUS").ends_with("held 620L")
    send_orders(["BOOK dorj #1 1 goat in 5h"])
    expect send("STATUS").ends_with("held 1124L")
    send_orders(["LEAVE dorj #2", "LEAVE bat #2"])
    expect send("STATUS").ends_with("recovery not known yet")
    expect send("WATER").contains(" 1340L to spare")
  })
}

test "leaving cancels a booking, and frees its water" {
  with_server(at: after_dusk, () => {
    send_orders(["BOOK bat #1 300 sheep in 3h", "HERD tuya #1 200 sheep", "FILL tuya #2 1000L"])
    wait_until("Mon 22:00")
    expect send("LEAVE bat #2") == "OK bat #2 not in line"
    expect send("BOOK bat #1 300 sheep in 3h") == "SEEN bat #1 not in line"
    wait_until("Mon 23:00")
    expect send("WHEN tuya").ends_with("all watered")
    expect send("STATUS").contains("tank 1500L")
  })
}
