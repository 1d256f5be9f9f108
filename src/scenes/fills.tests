// A fill is delivered once, however its copies arrive and whatever fails.
import tasks
import server/scenarios { becomes_true, set_disk_fault, wait }
import ../main { cut_power, expect_delivered, send, send_orders, wait_until, with_server }

with scenarios

// ## Copies

test "copies of a fill that arrive together deliver it once" {
  with_server(speed: 60, () => {
    send_orders(["HERD bat #1 100 sheep"])
    replies = simulate(only: [], () => tasks.map_index(3, i => send("FILL bat #2 90", "phone-{i}")))
    expect replies.count(reply => reply.starts_with("OK bat #2")) == 1
    expect replies.count(reply => reply.starts_with("SEEN bat #2")) == 2
    wait_until("Tue 05:15", speed: 60)
    expect_delivered(90)
  })
}

test "a late copy of a refused fill is still refused" {
  with_server(() => {
    refusal = "NO bat #2 announce your herd first; use a new number next"
    expect send("FILL bat #2 90") == refusal
    send_orders(["HERD bat #1 100 sheep"])
    expect send("FILL bat #2 90") == refusal
    expect_delivered(0)
  })
}

// ## Different fills

test "different fills that arrive together can't add up to more than the herd needs" {
  with_server(speed: 60, () => {
    send_orders(["HERD bat #1 40 sheep"])
    replies =
      simulate(only: [], () => tasks.map_index(3, i => send("FILL bat #{i + 2} 90", "phone-{i}")))
    expect replies.count(reply => reply.starts_with("OK")) == 2
    wait_until("Tue 05:15", speed: 60)
    expect_delivered(180)
  })
}

test "fills may arrive out of order, and each caller has their own numbers" {
  with_server(() => {
    for name in ["bat", "tuya"] {
      send_orders(["HERD {name} #1 100 sheep"])
      expect send("FILL {name} #3 30").starts_with("OK {name} #3 need 500L, ordered 30L")
      expect send("FILL {name} #2 20").starts_with("OK {name} #2 need 500L, ordered 50L")
    }
  })
}

// ## Failures

test "whatever fails, a confirmed fill is kept, and a repeated one is delivered once" {
  with_server(() => {
    send_orders(["HERD bat #1 100 sheep"])

    // This phone isn't used again, since the network may leave a second reply waiting for it.
    first = simulate(() => send("FILL bat #2 90", "first phone"))

    // After a crash, a datagram is lost if it comes before the server listens again.
    expect becomes_true(10s, () => send("STATUS").starts_with("OK"))
    second = send("FILL bat #2 90", "another phone")
    expect second.starts_with("SEEN") or (second.starts_with("OK") and not first.starts_with("OK"))

    cut_power(lasting: 15m)
    expect send("FILL bat #2 90").starts_with("SEEN")
    expect_delivered(90)
  })
}

test "a copy isn't confirmed while the original could still be lost" {
  with_server(() => {
    send_orders(["HERD bat #1 100 sheep"])
    replies = simulate(() => tasks.map_index(2, i => send("FILL bat #2 90", "phone-{i}")))
    cut_power()
    if replies.any(reply => reply.starts_with("OK") or reply.starts_with("SEEN")) {
      expect send("WHEN bat").contains("ordered 90L")
    }
  })
}

test "a fill that a power cut interrupts is finished, and its copy adds nothing" {
  with_server(() => {
    send_orders(["HERD bat #1 300 sheep", "FILL bat #2 900"])
    wait_until(each("Tue 05:05", "Tue 05:15"))  // before and after the first save of its progress
    cut_power()
    expect send("FILL bat #2 900").starts_with("SEEN")
    wait(30m)  // as long as 900 L take to drink
    expect_delivered(900)
  })
}

test "with a full disk, orders wait and questions are still answered" {
  with_server(() => {
    send_orders(["HERD bat #1 100 sheep"])
    set_disk_fault(:full)
    expect send("FILL bat #2 90") == "RETRY bat #2 may not be saved; send the same message again"
    expect_delivered(0)

    set_disk_fault(:ok)
    expect send("FILL bat #2 90").starts_with("OK")
  })
}
