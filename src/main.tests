// These tests run the real main on a simulated network, disk and clock.
import server/scenarios {
  checkpoint, move_clock, power_loss, send_sigterm, start, udp_connect_to, wait, write_bytes,
}

with scenarios

// Tuesday 1 June 2027 at 05:00 in Ulaanbaatar, an hour before sunrise.
const before_dawn = Moment.from_seconds(1_811_797_200)

fn with_server(speed: Str = "1", recovery: Str = "200", scenario: fn()) {
  settings = ["--listen", "127.0.0.1:8090", "--speed", speed, "--recovery", recovery]
  scenarios.run(main, autostart: false, settings: settings, () => {
    move_clock(before_dawn - Clock.now())
    start([])
    scenario()
  })
}

// Returns the reply, which is empty if there wasn't one.
fn send(message: Str, phone: Str = "phone") -> Text {
  udp_connect_to(phone, 8090)
  write_bytes(phone, message, 5s).bytes().utf8_lossy().trim_end()
}

test "a herd is announced once, and is remembered after a power cut" {
  with_server(() => {
    expect send("HERD bat #1 100 sheep") == "OK bat #1"
    power_loss()
    start([])
    expect send("HERD bat #1 100 sheep") == "SEEN bat #1"
    expect send("HERD bat #1 9 goats") == "NO bat #1 was another message; use a new number next"
    expect send("HERD bat #2 9 goats")
      == "NO bat #2 your herd is already in line; use a new number next"
  })
}

test "a mistyped request gets help, and anything else gets no reply" {
  with_server(() => {
    help = send("HERD")
    expect help.starts_with("NO write it like: HERD name #1")
    expect send(help) == ""
    expect send("HERD bat #1 1 sheep".pad_end(161)) == ""
    expect send("HERD bat #1 1 sheep".pad_end(160)).starts_with("OK bat #1")
  })
}

test "the server stops cleanly when it's told to" {
  with_server(() => {
    since = checkpoint()
    send_sigterm()
    expect since.exit_codes() == [0]
  })
}

test "the pump starts when the sun is up" {
  with_server(speed: "60", () => {
    expect send("STATUS")
      == "OK Tue 05:00 sun 0%, pump off (no sun), well 300cm, tank 2500L, trough 0L"
    wait(3m)
    expect send("STATUS") == "OK Tue 08:00 sun 48%, pump on, well 246cm, tank 3017L, trough 0L"
  })
}

test "the well lives through the hours that the server was down" {
  with_server(() => {
    power_loss()
    move_clock(3h)
    start([])
    expect send("STATUS") == "OK Tue 08:00 sun 48%, pump on, well 246cm, tank 3017L, trough 0L"
  })
}

test "a well that ran ahead of real time resumes where it was saved" {
  with_server(speed: "60", () => {
    wait(65s)
    power_loss()
    start([])
    expect send("STATUS").starts_with("OK Tue 06:00")
  })
}
