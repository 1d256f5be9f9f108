// The data that earlier builds saved still opens.
import server/scenarios
import ../main { older_than_herd, send, send_orders, wait_until, with_server }

with scenarios

// The last build without bookings wrote this folder, at 09:10 on Friday 8 January 2027.
const before_bookings = embed "../../test/before-bookings/"

test "data from before bookings opens, with no herd booked and every number remembered" {
  with_server(at: Moment.from_seconds(1_799_370_600), saved: before_bookings, () => {
    progress = "need 1500L, ordered 1500L, drunk 0L, done about Fri 13:00"
    expect send("HERD bat #1 300 sheep in 3h") == "SEEN bat #1 {progress}"
    expect send("FILL bat #2 1500") == "SEEN bat #2 {progress}"
    expect send("BOOK bat #1 300 sheep in 3h").starts_with("NO bat #1 was another message")
    expect send("HERD tuya #1 1 goat") == "NO tuya #1 was another message; use a new number next"
    expect send("HERD dorj #1 5 camels") == "SEEN dorj #1 not in line"
    expect send("LEAVE dorj #2") == "SEEN dorj #2 not in line"
    expect send("STATUS").ends_with("tank 2500L, trough 0L, recovery not known yet")
  })
}

// The last build in which nobody gave way wrote this folder, at 10:36 on Friday 8 January 2027. Bat
// had just booked 1,500 L, and Tuya, who was ten minutes away, had been told 11:29.
const before_small_herds = embed "../../test/before-small-herds/"

test "a small herd in data from an earlier build goes first too" {
  with_server(at: Moment.from_seconds(1_799_375_760), saved: before_small_herds, () => {
    expect send("FILL tuya #2 70L")
      == "SEEN tuya #2 need 70L, ordered 70L, drunk 0L, done about Fri 10:49"
    wait_until("Fri 10:49")
    expect send("WHEN tuya").ends_with("all watered")
    expect send("WHEN bat")
      == "OK bat booked, need 1500L, ordered 1500L, drunk 300L, done about Fri 11:29"
  })
}

// The last build that kept no herd's number wrote this folder, at 13:55 on Friday 8 January 2027.
const before_herd_numbers = embed "../../test/before-herd-numbers/"

test "a herd in data from before its number was kept takes any unused number" {
  with_server(at: Moment.from_seconds(1_799_387_745), saved: before_herd_numbers, () => {
    expect send("HERD bat #10 100 sheep in 1h").starts_with("SEEN bat #10 need 500L")
    expect send("BOOK tuya #10 100 sheep in 2h").starts_with("SEEN tuya #10 booked, need 500L")
    expect send("FILL bat #11 900L")
      == "NO bat #11 that's more than your herd still needs; use a new number next"
    expect send("FILL bat #0 500L").starts_with("OK bat #0 need 500L, ordered 500L")
    expect send("LEAVE tuya #0") == "OK tuya #0 not in line"

    send_orders(["LEAVE bat #1", "HERD bat #12 1 cow"])
    expect send("LEAVE bat #2") == older_than_herd
  })
}
