// A herd that needs at most 100 L drinks first.
import tasks
import server/scenarios
import ../main { after_dusk, cut_power, send, send_orders, wait_until, with_server }

with scenarios

const flock: List<Str> = ["HERD bat #1 300 sheep", "FILL bat #2 1500L"]

// ## Which herds are small

test "a herd is small up to exactly 100 L" {
  with_server(at: after_dusk, () => {
    send_orders(flock)
    expect send("ASK 20 sheep")
      == "OK need 100L, done about Mon 21:04 if booked now, enough to spare at Mon 21:00"
    expect send("ASK 13 sheep 9 goats")
      == "OK need 101L, done about Mon 21:54 if booked now, enough to spare at Mon 21:00"
  })
}

test "a flock can't become small by ordering a little" {
  with_server(at: after_dusk, () => {
    send_orders(flock)
    send_orders(["HERD dorj #1 100 sheep", "FILL dorj #2 50L"])
    wait_until("Mon 21:10")
    expect send("WHEN bat").contains("drunk 300L")
    expect send("WHEN dorj").contains("drunk 0L")
  })
}

// ## Giving way

test "a rider drinks before a flock that has begun, which then carries on" {
  with_server(at: after_dusk, () => {
    send_orders(flock)
    wait_until("Mon 21:10")
    expect send("ASK 2 horses")
      == "OK need 70L, done about Mon 21:13 if booked now, enough to spare at Mon 21:10"
    expect send("BOOK tuya #1 2 horses")
      == "OK tuya #1 booked, need 70L, ordered 70L, drunk 0L, done about Mon 21:13"
    if each(false, true) { cut_power() }

    wait_until("Mon 21:13")
    expect send("WHEN tuya").ends_with("all watered")
    expect send("WHEN bat") == "OK bat need 1500L, ordered 1500L, drunk 300L, done about Mon 21:53"
    wait_until("Mon 21:53")
    expect send("WHEN bat").ends_with("all watered")
    expect send("STATUS").contains("tank 930L, trough 0L")
  })
}

test "a rider on her way gets her water before a flock drinks the tank dry" {
  with_server(at: after_dusk, () => {
    send_orders(["HERD bat #1 480 sheep", "FILL bat #2 2400L", "HERD tuya #1 2 horses in 30m"])
    expect send("FILL tuya #2 70L")
      == "OK tuya #2 need 70L, ordered 70L, drunk 0L, done about Mon 21:33"
    wait_until("Mon 23:00")
    expect send("WHEN tuya").ends_with("all watered")
    expect send("WHEN bat") == "OK bat need 2400L, ordered 2400L, drunk 1930L, done about Tue 10:12"
  })
}

test "small herds drink in the order that they were announced, and each is done when it was told" {
  with_server(at: after_dusk, () => {
    send_orders(flock)
    send_orders(["HERD tuya #1 2 horses", "FILL tuya #2 70L"])
    send_orders(["HERD dorj #1 1 camel", "FILL dorj #2 60L"])
    (name, just_before, done) = each(
      ("tuya", "Mon 21:02", "Mon 21:03"),
      ("dorj", "Mon 21:04", "Mon 21:05"),
      ("bat", "Mon 21:54", "Mon 21:55"),
    )
    expect send("WHEN {name}").ends_with("done about {done}")
    wait_until(just_before)
    expect not send("WHEN {name}").ends_with("all watered")
    wait_until(done)
    expect send("WHEN {name}").ends_with("all watered")
  })
}

test "a flock gives way only for what a small herd has ordered" {
  with_server(at: after_dusk, () => {
    send_orders(flock)
    send_orders(["HERD tuya #1 2 horses", "FILL tuya #2 35L"])
    wait_until("Mon 21:10")
    expect send("WHEN tuya").contains("drunk 35L")
    expect send("WHEN bat").contains("drunk 240L")
  })
}

test "a booked flock gives way too" {
  with_server(at: after_dusk, () => {
    send_orders(["BOOK bat #1 200 sheep"])
    expect send("BOOK tuya #1 1 camel").ends_with("done about Mon 21:02")
    expect send("WHEN bat")
      == "OK bat booked, need 1000L, ordered 1000L, drunk 0L, done about Mon 21:36"
  })
}

// ## What a small herd can't drink

test "a small herd gets none of the reserve" {
  with_server(at: after_dusk, () => {
    send_orders(["HERD bat #1 480 sheep", "FILL bat #2 2400L"])
    wait_until("Mon 23:00")
    expect send("BOOK tuya #1 2 horses")
      == "OK tuya #1 booked, need 70L, ordered 70L, drunk 0L, done about Tue 08:38"
    wait_until("Tue 00:00")
    expect send("WHEN tuya").contains("drunk 0L")
    expect send("STATUS").contains("tank 500L")
  })
}

test "a small herd leaves what's held for a booking ahead of it, and doesn't hold that herd up" {
  with_server(at: after_dusk, () => {
    // Of the 2,000 L above the reserve, 1,970 L are held.
    send_orders(["BOOK bat #1 370 sheep"])
    expect send("BOOK tuya #1 2 horses").ends_with("done about Mon 22:05")
    expect send("WHEN bat").ends_with("done about Mon 22:03")
    wait_until("Mon 22:03")
    expect send("WHEN bat").ends_with("all watered")
    expect send("WHEN tuya").contains("drunk 30L")
    wait_until("Mon 22:05")
    expect send("WHEN tuya").ends_with("all watered")
  })
}

test "riders who call together can't drink a booking's water between them" {
  with_server(at: after_dusk, () => {
    send_orders(["BOOK bat #1 350 sheep in 1h"])
    replies = simulate(only: [], () => {
      tasks.map_index(3, i => send("BOOK rider-{i} #1 20 sheep", "phone-{i}"))
    })

    expect replies.all(reply => reply.starts_with("OK"))
    wait_until("Mon 22:00")
    expect send("STATUS").contains("tank 2370L, trough 0L")
    wait_until("Mon 22:59")
    expect send("WHEN bat").ends_with("all watered")
  })
}
