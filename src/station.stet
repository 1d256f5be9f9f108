// The whole watering place, simulated a minute at a time.
import bytes { Bytes }
import ./calendar { Minute, day, hour }
import ./herds { Line, drunk_from_trough }
import ./learning { Learner }
import ./sun { Sky }
import ./waterworks { Recovery, Waterworks, liter, reserve, restart_level }

// The household fetches its water three times a day.
const household_times = [7 * hour, 13 * hour, 19 * hour]
pub const household_draw = 40 * liter

pub type Station {
  pub readonly now: Minute,
  pub readonly works: Waterworks = Waterworks(),
  pub readonly learner: Learner = Learner(),
  pub line: Line = Line(),
}

pub Station is Bytes

pub fn Station.new(now: Minute) -> Station { Station { now } }

// All the water that's in the station or in the animals.
spec fn Station.total(self) -> Int { @works.total() + @line.total_drunk() }

// All the water that has been sent to the herds, whether or not they have drunk it yet.
spec fn Station.sent(self) -> Int { @works.trough + @line.total_drunk() }

// What the ground gave and the household took in one minute, in milliliters.
pub data Flows { seeped: Int, household: Int }

pub fn Station.step(edit self, sky: Sky, recovery: Recovery) -> Flows {
  // **Conservation.** No water appears or vanishes.
  claim @total() == old @total() + result.seeped - result.household
  claim @now == old @now + 1

  // **Reserve.** The herds are sent water only if that leaves the whole reserve in the tank.
  claim if @sent() > old @sent() { @works.tank >= reserve }

  // Only the household's own draws can leave it short.
  claim @works.tank + result.household >= min(old @works.tank, reserve)
  claim 0 <= result.household <= household_draw

  // **Held.** No herd drinks what's held for a booking ahead of it. The household isn't held back.
  claim @line.keeps_holds(old @line, @works, old @now)
  claim if household_times.has((old @now).floor_mod(day)) {
    result.household >= min(household_draw, old @works.tank)
  }

  // **Waiting.** Nothing is taken from a recovering well until it's back at the restart level.
  claim if old @works.is_recovering and old @works.well + result.seeped < restart_level {
    @works.is_recovering and @works.well == old @works.well + result.seeped
  }

  // **Only what's been measured.** The learner is shown the levels and the pump's meter.
  claim before Learner.observe(_, first, second, metered) {
    last Waterworks.run_pump(works, _) returned lifted
      and first == old @works.well
      and second == works.well
      and metered == lifted
  }

  // Time by itself orders nothing, and cancels nothing.
  claim @line.total_ordered() == old @line.total_ordered()
  claim @line.continues(old @line)
  claim @line.total_drunk() == old @line.total_drunk() + drunk_from_trough()
  claim @line.total_owed() == old @line.total_owed() - drunk_from_trough()

  level_before = @works.well
  seeped = @works.seep(recovery)
  pumped = @works.run_pump(sun.shine(@now, sky))
  @learner.observe(level_before, @works.well, pumped)

  is_fetching = household_times.has(@now.floor_mod(day))
  household = if is_fetching { @works.draw_for_household(household_draw) } else { 0 }
  @line.water(edit @works, @now)
  @now += 1
  Flows { seeped, household }
}

// The flows of all the steps so far, during the call that a claim is about.
spec fn all_seeped() -> Int { Station.step.calls.sum(call => call.result?.seeped else 0) }

spec fn all_fetched() -> Int {
  Station.step.calls.sum(call => call.result?.household else 0)
}

// Runs under the real weather and the well's true recovery. Time never goes back.
pub fn Station.run_until(edit self, end: Minute, recovery: Recovery) {
  claim @now == max(old @now, end)

  // **No fill is lost.** What the herds are owed falls only by what they drink from the trough, and
  // no order passes from one herd to another.
  claim @line.total_owed() == old @line.total_owed() - drunk_from_trough()
  claim @line.comes_from(old @line)

  // **Conservation** and the **reserve** hold over any length of time.
  claim @works.total() == old @works.total() + all_seeped() - all_fetched() - drunk_from_trough()
  claim @works.tank + all_fetched() >= min(old @works.tank, reserve)

  while @now < end {
    invariant all_fetched() >= 0 and @works.tank + all_fetched() >= min(old @works.tank, reserve)

    _ = @step(sun.sky(@now), recovery)
    @line.forget_idle(@now)
  }
}
