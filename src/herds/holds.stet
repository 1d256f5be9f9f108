// What bookings hold from the herds behind them.
part of herds

// A hold counts no more orders than this, so that the pump has room to work.
const max_held_orders = 4000 * liter

// A hold also covers a day of the household's draws.
pub const household_margin = 120 * liter

pub fn Herd.has_booking(self) -> Bool { @is_booked and not @is_watered() }

// A booking holds from a day before its herd arrives, until the herd is watered.
fn Herd.is_holding(self, now: Minute) -> Bool {
  @is_booked and @arrives - now <= day and not @is_watered()
}

// What bookings hold from the herd in that place. The herds ahead of a booking may drink before it,
// so their orders are held too.
pub fn Line.held_from(self, place: Size, now: Minute) -> Milliliters {
  claim result == @held_ahead_of(place, now)

  booking = @herds[..place].find_last_where(herd => herd.is_holding(now)) else return 0
  owed = @herds[..booking + 1].sum(herd => herd.ordered - herd.drunk)
  min(owed, max_held_orders) + household_margin
}

// ## Terms for claims
// These give the rules for a hold in their own numbers, apart from the code that they check.

pub spec fn Herd.holds_at(self, now: Minute) -> Bool {
  @is_booked and now >= @arrives - 24 * 60 and @drunk < @need
}

pub spec fn Line.held_for(self, booking: Size) -> Int {
  min(@herds[..booking + 1].sum(herd => herd.ordered - herd.drunk), 4_000_000) + 120_000
}

pub spec fn Line.held_ahead_of(self, place: Size, now: Minute) -> Int {
  booking = @herds[..place].find_last_where(herd => herd.holds_at(now)) else return 0
  @held_for(booking)
}

// If a herd behind a holding booking has drunk since `before`, that booking's water is still there.
pub spec fn Line.keeps_holds(self, before: Line, works: Waterworks, now: Minute) -> Bool {
  every i in 0..before.herds.size {
    every booking in 0..i {
      if before.herds[booking].holds_at(now) and @herds[i].drunk > before.herds[i].drunk {
        works.tank + works.trough >= reserve + before.held_for(booking)
      }
    }
  }
}

// No less is held from a herd than from one that's ahead of it.
proof fn holds_grow(line: Line, ahead: Size, behind: Size, now: Minute) {
  require ahead <= behind <= line.herds.size
  claim 0 <= line.held_ahead_of(ahead, now) <= line.held_ahead_of(behind, now)
}
