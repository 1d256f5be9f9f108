// One minute at the trough.
part of herds

// What the animals that fit around the trough drink in a minute.
pub const drinking_flow = 30 * liter

// The water that this herd is waiting at the trough for.
fn Herd.due(self, now: Minute) -> Int {
  if now < @arrives { 0 } else { @ordered - @drunk }
}

// Adds up what's due from that place on, but stops once that would fill the trough.
fn Line.due_from(self, first: Size, now: Minute) -> Int {
  spec all_due = @herds[first..].sum(herd => herd.due(now))
  claim min(all_due, trough_capacity) <= result <= all_due

  var due = 0
  for herd in @herds[first..] {
    due += herd.due(now)
    if due >= trough_capacity { break }
  }

  due
}

// Runs the trough for a minute, in which the herd whose turn it is drinks what isn't held from it.
// The trough is filled only as far as the orders of the herds that are here.
pub fn Line.water(edit self, edit works: Waterworks, now: Minute) {
  // The herds gain just what leaves the trough, and no order changes.
  claim works.total() + @total_drunk() == old works.total() + old @total_drunk()
  claim @total_ordered() == old @total_ordered()
  claim @continues(old self)
  claim @total_drunk() == old @total_drunk() + drunk_from_trough()
  claim @total_owed() == old @total_owed() - drunk_from_trough()

  // **Reserve.** By whatever tap, the herds get nothing from the reserve, or straight from the
  // well.
  claim if works.tank < old works.tank { works.tank >= reserve }
  claim works.well == old works.well

  // **Only on order.** The tank sends no more than is owed to the herds that are here.
  claim if works.tank < old works.tank {
    works.trough
      <= @herds.sum(herd => if herd.arrives <= now { herd.ordered - herd.drunk } else { 0 })
  }

  // **In turn.** The herd whose turn it is drinks, and no other does.
  claim every i, herd in old @herds {
    (@herds[i].drunk > herd.drunk) == (old self).has_turn(i, old works, now)
  }

  // **Never from behind.** A herd that needs over 100 L doesn't drink while one ahead of it waits.
  claim every i, herd in old @herds {
    if @herds[i].drunk > herd.drunk and herd.need > 100_000 {
      not (old @herds)[..i].any(ahead => ahead.is_waiting(now))
    }
  }

  // **No minute is lost.** A herd that could drink waits only while another really does.
  claim every i in 0..@herds.size {
    if (old self).can_drink(i, old works, now) { @total_drunk() > old @total_drunk() }
  }

  // One herd drinks at a time.
  claim every i, herd in old @herds {
    if @herds[i].drunk > herd.drunk {
      @herds[i].drunk - herd.drunk == @total_drunk() - old @total_drunk()
    }
  }

  // **Held.** A herd that drinks leaves the reserve, and what's held for each booking ahead of it.
  claim @keeps_holds(old self, works, now)

  // **No more is held.** Only a booking that's ahead of a herd makes it drink any less.
  claim every i, herd in old @herds {
    if @herds[i].drunk > herd.drunk {
      @herds[i].drunk - herd.drunk == min(
        min(herd.ordered - herd.drunk, 30_000),
        within_reach(old works, (old self).held_from(i, now)),
      )
    }
  }

  first = @herds.find_where(herd => herd.due(now) > 0) else return
  turn = @turn(first, works, now)
  held = @held_from(turn, now)
  due = @due_from(first, now)

  // For "In turn": the trough is sent enough for the herd whose turn it is.
  prove due >= min(@herds[turn].due(now), trough_capacity)

  // For "Only on order": what's due from `first` on is part of what's owed to the herds here.
  prove @herds[..first].sum(herd => herd.due(now)) >= 0
  prove due <= @herds.sum(herd => herd.due(now))
  prove due <= @herds.sum(herd => if herd.arrives <= now { herd.ordered - herd.drunk } else { 0 })

  // For "Held": the last hold that's ahead of the drinker covers each earlier one.
  prove every booking in 0..turn {
    if @herds[booking].holds_at(now) { held > 0 and held >= @held_for(booking) }
  } by {
    holds_grow(self, booking + 1, turn, now)
  }

  _ = works.fill_trough(max(due - works.trough, 0), held)
  edit drinker = @herds[turn]
  drinker.drunk += works.drink(min(drinker.due(now), drinking_flow), held)
  drinker.idle_since = now
}

// ## Terms for claims

// What has been drunk from the trough so far, during the call that a claim is about.
pub spec fn drunk_from_trough() -> Int { Waterworks.drink.calls.sum(call => call.result else 0) }
