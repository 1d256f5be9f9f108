// Keeps the saved station in step with the clock.
import tasks
import server/rules
import ./calendar { Speed, WellClock }
import ./protocol { Order }
import ./state { Outcome, database }
import ./station { Station }
import ./waterworks { Recovery }

// The well's true recovery is private, and only drives the simulation.
pub type Controller { clock: WellClock, true_recovery: Recovery }

pub fn Controller.start(speed: Speed, true_recovery: Recovery) -> Controller {
  clock = WellClock.start(database.state().station.now, speed)
  if not database.state().is_installed {
    now = clock.now()
    database.change(rules.no_caller(), (state, _) => state.install(now))
  }

  Controller { clock, true_recovery }
}

// Returns the station as it is now. This saves nothing, so it works with a full disk.
pub fn Controller.look(self) -> Station {
  var station = copy database.state().station
  station.run_until(@clock.now(), @true_recovery)
  station
}

// Returns once the outcome is on disk. If this fails, the order may still have been saved.
pub fn Controller.submit(self, order: Order) -> Outcome {
  now = @clock.now()
  database.change(rules.no_caller(), (state, _) => {
    state.run_until(now, @true_recovery)
    state.submit(order)
  })
}

// Saves the station every ten simulated minutes, so that no request has far to catch up.
pub fn Controller.keep_time(self) {
  loop {
    now = @clock.now()
    database.change(rules.no_caller(), (state, _) => state.run_until(now, @true_recovery)) catch e {
      if not tasks.is_canceled() { Log.line("can't save the station: {e}") }
    }

    if tasks.sleep(10m / @clock.speed) is not :woke { return }
  }
}
