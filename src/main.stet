// The controller of a solar pump on a slow well. README.md lists the messages that it answers.
import cli
import io
import net
import serving
import system
import tasks
import server/saved_state
import ./calendar { Speed }
import ./controller { Controller }
import ./finishing
import ./herds { Line }
import ./state { State, database }
import ./talk
import ./waterworks { Recovery, Waterworks }

// No order gets past the check of its number.
claim never uses Line.announce except [State.submit]
claim never uses Line.order_fill except [State.submit]
claim never uses Line.leave except [State.submit]

// Only a forecast, which works on a copy, orders water that nobody asked for.
claim never uses Line.order_everything except [finishing.finishing_time]
claim never uses Line.order_everything_for except [finishing.finishing_time]
claim never uses Line.book except [State.submit, finishing.finishing_time_if_booked]

// No herd drinks except in its turn, where holds are kept.
claim never uses Waterworks.drink except [Line.water]

// Simulates a solar well, and answers herders' messages over UDP.
data Options is cli.Cli {
  listen: net.Address,       // where messages arrive
  data: cli.File?,           // the folder that holds the saved state (data by default)
  speed: Speed = 1,          // simulated minutes in each real one
  recovery: Recovery = 200,  // liters an hour that seep into the well when it's low
}

fn run(options: Options) -> u8 {
  controller = Controller.start(options.speed, options.recovery)
  _serving = serving.begin()
  socket = net.listen_udp(options.listen.host, options.listen.port)
  Console.line("listening on {options.listen}")
  was_told_to_stop = tasks.cancel_when(
    () => talk.serve(socket, controller),
    () => tasks.cancel_when(() => controller.keep_time(), () => { _ = Signal.wait_for_term() }),
  )
  if was_told_to_stop { 0 } else { io.report(1, "solar-well: the socket failed") }
}

// The exit code is 2 for a bad option, 3 if the data is in use, 4 if it's damaged, and 1 for any
// other failure.
fn main() -> u8 {
  system.private_file_modes()
  options = cli.read<Options>("solar-well")
  folder: Path = options.data?.path() else "data"
  with saved_state.Store = database.open_in(folder) { database.upkeep().run(() => run(options)) }
}
