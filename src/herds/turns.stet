// Whose turn it is at the trough.
part of herds

// A herd whose whole need is no more than this drinks before the larger ones.
const max_small_need = 100 * liter

pub fn Herd.is_small(self) -> Bool { @need <= max_small_need }

// Whether the herd in one place drinks after the herd in another, when both can drink.
pub fn Line.gives_way(self, place: Size, to: Size) -> Bool {
  is_other_small = @herds[to].is_small()
  if @herds[place].is_small() == is_other_small { place > to } else { is_other_small }
}

// Returns the place of the herd whose turn it is, given that of the first with water due. Nobody
// gives way to a small herd that can't drink, or it could wait for ever on a booking that's waiting
// for it.
fn Line.turn(self, first: Size, works: Waterworks, now: Minute) -> Size {
  proved require first < @herds.size and @herds[first].is_waiting(now)
  proved require every i in 0..first { not @herds[i].is_waiting(now) }
  claim first <= result < @herds.size and @herds[result].is_waiting(now)
  claim result == first or @herds[result].need <= 100_000
  claim every i in 0..@herds.size {
    @has_turn(i, works, now) == (i == result and @can_drink(result, works, now))
  }

  claim every i in 0..@herds.size {
    if @can_drink(i, works, now) { @can_drink(result, works, now) }
  }

  // No less is held further back, so if the first herd can't drink, no herd can.
  prove every i in first..@herds.size {
    0 <= @held_ahead_of(first, now) <= @held_ahead_of(i, now)
  } by {
    holds_grow(self, first, i, now)
  }

  behind =
    @herds[first..].find_where(herd => herd.is_small() and herd.due(now) > 0) else return first
  small = first + behind

  // Likewise, if the first small herd can't drink, no small herd can, so only that one is tried.
  prove every i in small..@herds.size {
    0 <= @held_ahead_of(small, now) <= @held_ahead_of(i, now)
  } by {
    holds_grow(self, small, i, now)
  }

  if works.can_spare_any(@held_from(small, now)) { small } else { first }
}

// ## Terms for claims
// These give the rules for a turn in their own numbers, apart from the code that they check.

spec fn Herd.is_waiting(self, now: Minute) -> Bool { @arrives <= now and @drunk < @ordered }

// The water that a herd could get, if that much is held from it.
spec fn within_reach(works: Waterworks, held: Int) -> Int {
  if held == 0 { return works.trough + max(works.tank - reserve, 0) }
  works.trough + works.tank - reserve - held
}

spec fn Line.can_drink(self, place: Size, works: Waterworks, now: Minute) -> Bool {
  @herds[place].is_waiting(now) and within_reach(works, @held_ahead_of(place, now)) > 0
}

// The turn is the first small herd's that's waiting, if it can drink. If no small herd can, it's
// the first herd's that's waiting.
spec fn Line.has_turn(self, place: Size, works: Waterworks, now: Minute) -> Bool {
  if not @can_drink(place, works, now) { return false }
  if @herds[place].need <= 100_000 {
    return not @herds[..place].any(ahead => ahead.need <= 100_000 and ahead.is_waiting(now))
  }

  not @herds[..place].any(ahead => ahead.is_waiting(now))
    and every i in 0..@herds.size { @herds[i].need > 100_000 or not @can_drink(i, works, now) }
}
