// The well, the pump, the tank and the trough. Water moves only through the methods here, so their
// claims hold whatever is ordered. Amounts are in milliliters, and flows are per minute.
must not panic

import bytes { Bytes }

pub const liter = 1000

// The shaft is one square meter across, so a centimeter of its depth holds ten liters.
pub const centimeter = 10 * liter

pub const rest_level = 300 * centimeter
pub const restart_level = 90 * centimeter
pub const stop_level = 60 * centimeter
pub const intake_level = 50 * centimeter

pub const tank_capacity = 5000 * liter
pub const reserve = 500 * liter
pub const trough_capacity = 400 * liter

const pump_flow = 20 * liter  // in full sun
const valve_flow = 40 * liter
const min_sunshine = 15  // In less, the motor doesn't turn.

pub type Milliliters = Int where 0 <= it <= tank_capacity
pub type Percent = Int where 0 <= it <= 100

// How fast the well refills when it's drawn down to the stop level, in liters an hour.
pub const max_recovery = 2000
pub type Recovery = Int where 0 <= it <= max_recovery

pub type Pump = running | recovering | tank_full | no_sun

pub type Waterworks {
  pub readonly well: Milliliters = rest_level,
  pub readonly tank: Milliliters = tank_capacity / 2,
  pub readonly trough: Milliliters = 0,
  pub readonly is_recovering: Bool = false,
}
  // **Intake.** The intake is always under at least 10 cm of water.
  claim @well >= intake_level + 10 * centimeter
  claim @well <= rest_level and @trough <= trough_capacity

  // **Waiting.** A pump that has stopped for low water waits until the well has recovered.
  claim if @well <= stop_level { @is_recovering }
  claim every method {
    if old @is_recovering {
      @well >= old @well and (@is_recovering or @well >= restart_level)
    }
  }

  // **Reserve.** Water goes to the trough only if it leaves the whole reserve in the tank.
  claim every method {
    if @trough > old @trough { @tank >= reserve }
  }

pub Waterworks is Bytes

pub fn Waterworks.new() -> Waterworks { Waterworks {} }

pub spec fn Waterworks.total(self) -> Int { @well + @tank + @trough }

pub fn Waterworks.pump(self, sunshine: Percent) -> Pump {
  if @is_recovering { return :recovering }
  if @tank == tank_capacity { return :tank_full }
  if sunshine < min_sunshine { :no_sun } else { :running }
}

// Whether there's any water for a herd from which that much is held.
pub fn Waterworks.can_spare_any(self, held: Milliliters) -> Bool {
  @tank + @trough > reserve + held or (held == 0 and @trough > 0)
}

// ## Flows
// Each of these runs for a minute, and returns how much water it moved.

// Groundwater seeps in in proportion to the drawdown, so the level rises ever more slowly.
pub fn Waterworks.seep(edit self, recovery: Recovery) -> Milliliters {
  claim @total() == old @total() + result

  inflow = recovery * liter * (rest_level - @well) / (60 * (rest_level - stop_level))
  @well += inflow
  if @well >= restart_level { @is_recovering = false }
  inflow
}

pub fn Waterworks.run_pump(edit self, sunshine: Percent) -> Milliliters {
  claim @well == old @well - result and @total() == old @total()
  claim (result > 0) == (old @pump(sunshine) is :running)

  if @pump(sunshine) is not :running { return 0 }
  lifted = min(pump_flow * sunshine / 100, min(@well - stop_level, tank_capacity - @tank))
  @well -= lifted
  @tank += lifted
  @is_recovering = @well == stop_level
  lifted
}

// In this and `drink`, `held` is what bookings hold from the herd whose turn it is.
pub fn Waterworks.fill_trough(edit self, wanted: Size, held: Milliliters = 0) -> Milliliters {
  claim @trough == old @trough + result and result <= wanted and @total() == old @total()

  spare = max(@tank - reserve - held, 0)
  sent = min(min(wanted, valve_flow), min(spare, trough_capacity - @trough))
  @tank -= sent
  @trough += sent
  sent
}

// If nothing is held, a herd may empty the trough even while the household is using its reserve.
pub fn Waterworks.drink(edit self, wanted: Size, held: Milliliters = 0) -> Milliliters {
  claim result <= min(wanted, old @trough) and @total() == old @total() - result
  claim result == min(wanted, old @trough) or (held > 0 and @tank + @trough <= reserve + held)

  spare = if held > 0 { max(@tank + @trough - reserve - held, 0) } else { @trough }
  drunk = min(wanted, min(spare, @trough))
  @trough -= drunk
  drunk
}

// Only the household's tap reaches the reserve.
pub fn Waterworks.draw_for_household(edit self, wanted: Size) -> Milliliters {
  claim result == min(wanted, old @tank) and @total() == old @total() - result

  drawn = min(wanted, @tank)
  @tank -= drawn
  drawn
}
