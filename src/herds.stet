// The herds in the order that they were announced, and whose turn it is at the trough.
import bytes { Bytes }
import ./calendar { Minute, day }
import ./waterworks { Milliliters, Waterworks, liter, reserve, trough_capacity }

// These quotas are far more than one well can serve.
pub const max_herds = 200
pub const max_liters = 20_000

// What the animals that fit around the trough drink in a minute.
pub const drinking_flow = 30 * liter

// A herd whose whole need is no more than this drinks before the larger ones.
const max_small_need = 100 * liter

// A hold counts no more orders than this, so that the pump has room to work.
const max_held_orders = 4000 * liter

// A hold also covers a day of the household's draws.
pub const household_margin = 120 * liter

pub type Name = Text where 1 <= it.size <= 32
pub type Liters = Int where 1 <= it <= max_liters

pub type Refusal = already_announced | line_full | no_herd | more_than_needed | older_than_herd

// Amounts are in milliliters.
pub type Herd {
  pub readonly name: Name,
  pub readonly arrives: Minute,
  pub readonly need: Int,
  pub readonly ordered: Int = 0,
  pub readonly drunk: Int = 0,
  pub readonly is_booked: Bool = false,
  pub readonly number: Int = 0,  // of its HERD or BOOK, or 0 in data from before that was kept
  idle_since: Minute,            // when it arrived, or last drank
}
  // **No more than ordered.** A herd drinks only what was ordered for it.
  claim 0 <= @drunk <= @ordered <= @need <= max_liters * liter

pub type Line { pub readonly herds: List<Herd> = [] }
  // No name is in line twice.
  // allow(slow-guard): a line has at most max_herds herds.
  claim every herd in @herds { @herds.count(other => other.name == herd.name) == 1 }

pub Herd is Bytes
pub Line is Bytes

pub fn Herd.is_watered(self) -> Bool { @drunk == @need }

pub fn Herd.unordered(self) -> Int { @need - @ordered }

pub fn Herd.has_booking(self) -> Bool { @is_booked and not @is_watered() }

pub fn Herd.is_small(self) -> Bool { @need <= max_small_need }

// When the herd will be forgotten unless it orders more, or none while it has water on order.
pub fn Herd.forgotten_at(self) -> Minute? {
  if @drunk < @ordered { none } else { @idle_since + day }
}

// The water that this herd is waiting at the trough for.
fn Herd.due(self, now: Minute) -> Int {
  if now < @arrives { 0 } else { @ordered - @drunk }
}

// A booking holds from a day before its herd arrives, until the herd is watered.
fn Herd.is_holding(self, now: Minute) -> Bool {
  @is_booked and @arrives - now <= day and not @is_watered()
}

spec fn Herd.is_waiting(self, now: Minute) -> Bool { @arrives <= now and @drunk < @ordered }

pub fn Line.new() -> Line { Line {} }

pub fn Line.herd(self, name: Str) -> read Herd? { @herds.first_where(herd => herd.name == name) }

// What the herds have yet to drink, including those that are still on their way.
pub fn Line.thirst(self) -> Int { @herds.sum(herd => herd.need - herd.drunk) }

// These three give the rules for a hold in their own numbers, apart from the code that they check.
pub spec fn Herd.holds_at(self, now: Minute) -> Bool {
  @is_booked and now >= @arrives - 24 * 60 and @drunk < @need
}

pub spec fn Line.held_for(self, booking: Size) -> Int {
  min(@herds[..booking + 1].sum(herd => herd.ordered - herd.drunk), 4_000_000) + 120_000
}

pub spec fn Line.held_ahead_of(self, place: Size, now: Minute) -> Int {
  booking = @herds[..place].find_last_where(herd => herd.holds_at(now)) else return 0
  @held_for(booking)
}

// No less is held from a herd than from one that's ahead of it.
proof fn holds_grow(line: Line, ahead: Size, behind: Size, now: Minute) {
  require ahead <= behind <= line.herds.size
  claim 0 <= line.held_ahead_of(ahead, now) <= line.held_ahead_of(behind, now)
}

// What bookings hold from the herd in that place. The herds ahead of a booking may drink before it,
// so their orders are held too.
pub fn Line.held_from(self, place: Size, now: Minute) -> Milliliters {
  // It's the largest hold of the bookings that are ahead in line, or nothing if none of them holds.
  claim every i in 0..place {
    if @herds[i].holds_at(now) { result >= @held_for(i) }
  }

  claim (result > 0) == @herds[..place].any(herd => herd.holds_at(now))
  claim result == 0 or any i in 0..place { @herds[i].holds_at(now) and result == @held_for(i) }
  claim result == @held_ahead_of(place, now)

  booking = @herds[..place].find_last_where(herd => herd.is_holding(now)) else return 0
  owed = @herds[..booking + 1].sum(herd => herd.ordered - herd.drunk)
  min(owed, max_held_orders) + household_margin
}

pub spec fn Line.total_ordered(self) -> Int { @herds.sum(herd => herd.ordered) }
pub spec fn Line.total_unordered(self) -> Int { @herds.sum(herd => herd.need - herd.ordered) }
pub spec fn Line.total_drunk(self) -> Int { @herds.sum(herd => herd.drunk) }

// What has been ordered, and not yet drunk.
pub spec fn Line.total_owed(self) -> Int { @herds.sum(herd => herd.ordered - herd.drunk) }

// What has been drunk from the trough so far, during the call that a claim is about.
pub spec fn drunk_from_trough() -> Int { Waterworks.drink.calls.sum(call => call.result else 0) }

// The same visit with the same orders, of which it may have drunk more.
pub spec fn Herd.continues(self, before: Herd) -> Bool {
  @name == before.name
    and @number == before.number
    and @arrives == before.arrives
    and @need == before.need
    and @is_booked == before.is_booked
    and @ordered == before.ordered
    and @drunk >= before.drunk
}

// The same herds, in the same order.
pub spec fn Line.continues(self, before: Line) -> Bool {
  @herds.size == before.herds.size
    and every i in 0..@herds.size { @herds[i].continues(before.herds[i]) }
}

// Some herds may have gone, but none is new or has different orders.
pub spec fn Line.comes_from(self, before: Line) -> Bool {
  every herd in @herds {
    any earlier in before.herds { herd.continues(earlier) }
  }
}

spec fn Line.keeps_others(self, before: Line, name: Name) -> Bool {
  every herd in before.herds { herd.name == name or @herds.has(herd) }
}

pub spec fn Line.without(self, name: Name) -> [Herd] { @herds.filter(herd => herd.name != name) }

pub spec fn Line.has_room_for(self, name: Name) -> Bool {
  @without(name).size < 200 and @herds.all(herd => herd.name != name or herd.drunk == herd.need)
}

// A herd that has been watered may come again, and then joins the end of the line.
fn Line.join(edit self, take newcomer: Herd) fails Refusal {
  if @herd(newcomer.name) is some(herd) and not herd.is_watered() { fail :already_announced }
  if @herds.count(herd => herd.name != newcomer.name) >= max_herds { fail :line_full }
  @herds.retain(herd => herd.name != newcomer.name)
  @herds.push(newcomer)
}

pub fn Line.announce(edit self, name: Name, need: Liters, arrives: Minute, number: Int = 0)
    fails Refusal {
  claim every herd in old @herds { herd.is_watered() or @herds.has(herd) }
  claim @total_owed() <= old @total_owed()

  @join(Herd { name, arrives, need: need * liter, number, idle_since: arrives })
}

// Announces a herd and orders all its water, in one step.
pub fn Line.book(edit self, name: Name, liters: Liters, arrives: Minute, number: Int = 0)
    fails Refusal {
  need = liters * liter
  @join(Herd { name, arrives, need, ordered: need, is_booked: true, number, idle_since: arrives })
}

pub fn Line.order_fill(edit self, name: Name, liters: Liters) fails Refusal {
  claim if succeeds { @total_ordered() == old @total_ordered() + liters * liter }
  claim if fails { self == old self }
  claim @keeps_others(old self, name)

  edit herd = @herds.first_where(each => each.name == name) else fail :no_herd
  if liters * liter > herd.need - herd.ordered { fail :more_than_needed }
  herd.ordered += liters * liter
}

// These two are for forecasts, which assume that every herd will drink its fill.
pub fn Line.order_everything(edit self) {
  for edit herd in @herds { herd.ordered = herd.need }
}

pub fn Line.order_everything_for(edit self, places: [Int]) {
  for place in places {
    edit herd = @herds[place]
    herd.ordered = herd.need
  }
}

// Cancels the herd's orders. What's already in the trough goes toward the next herd's.
pub fn Line.leave(edit self, name: Name) fails Refusal {
  claim @keeps_others(old self, name)
  claim @total_owed() <= old @total_owed()

  if @herd(name) is none { fail :no_herd }
  @herds.retain(herd => herd.name != name)
}

// Forgets the herds that have had nothing on order for a day, whether they drank or never came.
pub fn Line.forget_idle(edit self, now: Minute) {
  // **No fill is dropped.** A herd that's still owed water stays, however long it takes.
  claim every herd in old @herds {
    if herd.drunk < herd.ordered { @herds.has(herd) }
  }

  claim @total_owed() == old @total_owed()
  claim every herd in @herds { (old @herds).has(herd) }

  @herds.retain(herd => not (herd.forgotten_at() is some(at) and at <= now))
}

// The water that a herd could get, if that much is held from it.
spec fn within_reach(works: Waterworks, held: Int) -> Int {
  if held == 0 { return works.trough + max(works.tank - reserve, 0) }
  works.trough + works.tank - reserve - held
}

spec fn Line.can_drink(self, place: Size, works: Waterworks, now: Minute) -> Bool {
  @herds[place].is_waiting(now) and within_reach(works, @held_ahead_of(place, now)) > 0
}

// The turn is the first small herd's that's waiting, if it can drink. If no small herd can, it's
// the first herd's that's waiting.
spec fn Line.has_turn(self, place: Size, works: Waterworks, now: Minute) -> Bool {
  if not @can_drink(place, works, now) { return false }
  if @herds[place].need <= 100_000 {
    return not @herds[..place].any(ahead => ahead.need <= 100_000 and ahead.is_waiting(now))
  }

  not @herds[..place].any(ahead => ahead.is_waiting(now))
    and every i in 0..@herds.size { @herds[i].need > 100_000 or not @can_drink(i, works, now) }
}

// If a herd behind a holding booking has drunk since `before`, that booking's water is still there.
pub spec fn Line.keeps_holds(self, before: Line, works: Waterworks, now: Minute) -> Bool {
  every i in 0..before.herds.size {
    every booking in 0..i {
      if before.herds[booking].holds_at(now) and @herds[i].drunk > before.herds[i].drunk {
        works.tank + works.trough >= reserve + before.held_for(booking)
      }
    }
  }
}

// Whether the herd in one place drinks after the herd in another, when both can drink.
pub fn Line.gives_way(self, place: Size, to: Size) -> Bool {
  is_other_small = @herds[to].is_small()
  if @herds[place].is_small() == is_other_small { place > to } else { is_other_small }
}

// Returns the place of the herd whose turn it is, given that of the first with water due. Nobody
// gives way to a small herd that can't drink, or it could wait for ever on a booking that's waiting
// for it. No less is held from the small herds behind it, so they can't drink either.
fn Line.turn(self, first: Size, works: Waterworks, now: Minute) -> Size {
  proved require first < @herds.size and @herds[first].is_waiting(now)
  proved require every i in 0..first { not @herds[i].is_waiting(now) }
  claim first <= result < @herds.size and @herds[result].is_waiting(now)
  claim result == first or @herds[result].need <= 100_000
  claim every i in 0..@herds.size {
    @has_turn(i, works, now) == (i == result and @can_drink(result, works, now))
  }

  claim every i in 0..@herds.size {
    if @can_drink(i, works, now) { @can_drink(result, works, now) }
  }

  prove every i in first..@herds.size {
    0 <= @held_ahead_of(first, now) <= @held_ahead_of(i, now)
  } by {
    holds_grow(self, first, i, now)
  }

  behind =
    @herds[first..].find_where(herd => herd.is_small() and herd.due(now) > 0) else return first
  small = first + behind
  prove every i in small..@herds.size {
    0 <= @held_ahead_of(small, now) <= @held_ahead_of(i, now)
  } by {
    holds_grow(self, small, i, now)
  }

  if works.can_spare_any(@held_from(small, now)) { small } else { first }
}

// Adds up what's due from that place on, but stops once that would fill the trough.
fn Line.due_from(self, first: Size, now: Minute) -> Int {
  spec all_due = @herds[first..].sum(herd => herd.due(now))
  claim min(all_due, trough_capacity) <= result <= all_due

  var due = 0
  for herd in @herds[first..] {
    due += herd.due(now)
    if due >= trough_capacity { break }
  }

  due
}

// Runs the trough for a minute, in which the herd whose turn it is drinks what isn't held from it.
// The trough is filled only as far as the orders of the herds that are here.
pub fn Line.water(edit self, edit works: Waterworks, now: Minute) {
  claim works.total() + @total_drunk() == old works.total() + old @total_drunk()
  claim @total_ordered() == old @total_ordered()
  claim @continues(old self)
  claim @total_drunk() == old @total_drunk() + drunk_from_trough()
  claim @total_owed() == old @total_owed() - drunk_from_trough()

  // **Reserve.** By whatever tap, the herds get nothing from the reserve, or straight from the
  // well.
  claim if works.tank < old works.tank { works.tank >= reserve }
  claim works.well == old works.well

  // **Only on order.** The tank sends nothing that the orders don't call for.
  claim if works.tank < old works.tank { works.trough + @total_drunk() <= @total_ordered() }
  claim if works.tank < old works.tank {
    works.trough
      <= @herds.sum(herd => if herd.arrives <= now { herd.ordered - herd.drunk } else { 0 })
  }

  // **In turn.** The herd whose turn it is drinks, and no other does.
  claim every i, herd in old @herds {
    (@herds[i].drunk > herd.drunk) == (old self).has_turn(i, old works, now)
  }

  // **Never from behind.** A herd that needs over 100 L doesn't drink while one ahead of it waits.
  claim every i, herd in old @herds {
    if @herds[i].drunk > herd.drunk and herd.need > 100_000 {
      not (old @herds)[..i].any(ahead => ahead.is_waiting(now))
    }
  }

  // **No minute is lost.** A herd that could drink waits only while another really does.
  claim every i in 0..@herds.size {
    if (old self).can_drink(i, old works, now) { @total_drunk() > old @total_drunk() }
  }

  // One herd drinks at a time.
  claim every i, herd in old @herds {
    if @herds[i].drunk > herd.drunk {
      @herds[i].drunk - herd.drunk == @total_drunk() - old @total_drunk()
    }
  }

  // **Held.** A herd that drinks leaves the reserve, and what's held for each booking ahead of it.
  claim @keeps_holds(old self, works, now)

  // **No more is held.** Only a booking that's ahead of a herd makes it drink any less.
  claim every i, herd in old @herds {
    if @herds[i].drunk > herd.drunk {
      @herds[i].drunk - herd.drunk == min(
        min(herd.ordered - herd.drunk, 30_000),
        within_reach(old works, (old self).held_from(i, now)),
      )
    }
  }

  first = @herds.find_where(herd => herd.due(now) > 0) else return
  turn = @turn(first, works, now)
  held = @held_from(turn, now)
  due = @due_from(first, now)
  prove due <= @herds[first..].sum(herd => herd.ordered - herd.drunk) <= @total_owed()
  prove @total_owed() == @total_ordered() - @total_drunk()
  prove due >= min(@herds[turn].due(now), trough_capacity)
  prove @herds[..first].sum(herd => herd.due(now)) >= 0
  prove due <= @herds.sum(herd => herd.due(now))
  prove due <= @herds.sum(herd => if herd.arrives <= now { herd.ordered - herd.drunk } else { 0 })
  prove every booking in 0..turn {
    if @herds[booking].holds_at(now) { held > 0 and held >= @held_for(booking) }
  }

  _ = works.fill_trough(max(due - works.trough, 0), held)
  edit drinker = @herds[turn]
  drinker.drunk += works.drink(min(drinker.due(now), drinking_flow), held)
  drinker.idle_since = now
  prove every i, herd in old @herds { i == turn or @herds[i].drunk == herd.drunk }
}
