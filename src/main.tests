// These tests run the real main on a simulated network, disk and clock.
import server/scenarios { checkpoint, power_loss, send_sigterm, start, udp_connect_to, write_bytes }

with scenarios

fn with_server(scenario: fn()) {
  scenarios.run(main, settings: ["--listen", "127.0.0.1:8090"], scenario)
}

// Returns the reply, which is empty if there wasn't one.
fn send(message: Str, phone: Str = "phone") -> Text {
  udp_connect_to(phone, 8090)
  write_bytes(phone, message, 5s).bytes().utf8_lossy().trim_end()
}

test "a herd is announced once, and is remembered after a power cut" {
  with_server(() => {
    expect send("HERD bat #1 100 sheep") == "OK bat #1"
    power_loss()
    start([])
    expect send("HERD bat #1 100 sheep") == "SEEN bat #1"
    expect send("HERD bat #1 9 goats") == "NO bat #1 was another message; use a new number next"
    expect send("HERD bat #2 9 goats")
      == "NO bat #2 your herd is already in line; use a new number next"
  })
}

test "a mistyped request gets help, and anything else gets no reply" {
  with_server(() => {
    help = send("HERD")
    expect help.starts_with("NO write it like: HERD name #1")
    expect send(help) == ""
    expect send("HERD bat #1 1 sheep".pad_end(161)) == ""
    expect send("HERD bat #1 1 sheep".pad_end(160)).starts_with("OK bat #1")
  })
}

test "the server stops cleanly when it's told to" {
  with_server(() => {
    since = checkpoint()
    send_sigterm()
    expect since.exit_codes() == [0]
  })
}
