// The herds in the order that they were announced, and how they join, order and leave.
part herds/holds, herds/turns, herds/trough

import bytes { Bytes }
import ./calendar { Minute, day }
import ./waterworks { Milliliters, Waterworks, liter, reserve, trough_capacity }

// These quotas are far more than one well can serve.
pub const max_herds = 200
pub const max_liters = 20_000

pub type Name = Text where 1 <= it.size <= 32
pub type Liters = Int where 1 <= it <= max_liters

pub type Refusal = already_announced | line_full | no_herd | more_than_needed | older_than_herd

// Amounts are in milliliters.
pub type Herd {
  pub readonly name: Name,
  pub readonly arrives: Minute,
  pub readonly need: Int,
  pub readonly ordered: Int = 0,
  pub readonly drunk: Int = 0,
  pub readonly is_booked: Bool = false,
  pub readonly number: Int = 0,  // of its HERD or BOOK, or 0 in data from before that was kept
  idle_since: Minute,            // when it arrived, or last drank
}
  // **No more than ordered.** A herd drinks only what was ordered for it.
  claim 0 <= @drunk <= @ordered <= @need <= max_liters * liter

pub type Line { pub readonly herds: List<Herd> = [] }
  // No name is in line twice.
  // allow(slow-guard): a line has at most max_herds herds.
  claim every herd in @herds { @herds.count(other => other.name == herd.name) == 1 }

pub Herd is Bytes
pub Line is Bytes

pub fn Herd.is_watered(self) -> Bool { @drunk == @need }

pub fn Herd.unordered(self) -> Int { @need - @ordered }

pub fn Line.new() -> Line { Line {} }

pub fn Line.herd(self, name: Str) -> read Herd? { @herds.first_where(herd => herd.name == name) }

// What the herds have yet to drink, including those that are still on their way.
pub fn Line.thirst(self) -> Int { @herds.sum(herd => herd.need - herd.drunk) }

// ## Joining

// A herd that has been watered may come again, and then joins the end of the line.
fn Line.join(edit self, take newcomer: Herd) fails Refusal {
  if @herd(newcomer.name) is some(herd) and not herd.is_watered() { fail :already_announced }
  if @herds.count(herd => herd.name != newcomer.name) >= max_herds { fail :line_full }
  @herds.retain(herd => herd.name != newcomer.name)
  @herds.push(newcomer)
}

// In this and `book`, `number` is that of the herder's message.
pub fn Line.announce(edit self, name: Name, need: Liters, arrives: Minute, number: Int)
    fails Refusal {
  claim every herd in old @herds { herd.is_watered() or @herds.has(herd) }
  claim @total_owed() <= old @total_owed()

  @join(Herd { name, arrives, need: need * liter, number, idle_since: arrives })
}

// Announces a herd and orders all its water, in one step.
pub fn Line.book(edit self, name: Name, liters: Liters, arrives: Minute, number: Int)
    fails Refusal {
  need = liters * liter
  @join(Herd { name, arrives, need, ordered: need, is_booked: true, number, idle_since: arrives })
}

// ## Ordering

pub fn Line.order_fill(edit self, name: Name, liters: Liters) fails Refusal {
  claim if succeeds { @total_ordered() == old @total_ordered() + liters * liter }
  claim if fails { self == old self }
  claim @keeps_others(old self, name)

  edit herd = @herds.first_where(each => each.name == name) else fail :no_herd
  if liters * liter > herd.need - herd.ordered { fail :more_than_needed }
  herd.ordered += liters * liter
}

// These two order the rest of a herd's need unasked, so they're only for a forecast's copy of the
// line. src/ordering.stet says which herds a forecast takes to order, and when.
pub fn Line.order_everything(edit self) {
  for edit herd in @herds { herd.ordered = herd.need }
}

pub fn Line.order_everything_for(edit self, places: [Int]) {
  for place in places {
    edit herd = @herds[place]
    herd.ordered = herd.need
  }
}

// ## Leaving

// Cancels the herd's orders. What's already in the trough goes toward the next herd's.
pub fn Line.leave(edit self, name: Name) fails Refusal {
  claim @keeps_others(old self, name)
  claim @total_owed() <= old @total_owed()

  if @herd(name) is none { fail :no_herd }
  @herds.retain(herd => herd.name != name)
}

// When the herd will be forgotten unless it orders more, or none while it has water on order.
pub fn Herd.forgotten_at(self) -> Minute? {
  if @drunk < @ordered { none } else { @idle_since + day }
}

// Forgets the herds that have had nothing on order for a day, whether they drank or never came.
pub fn Line.forget_idle(edit self, now: Minute) {
  // **No fill is dropped.** A herd that's still owed water stays, however long it takes.
  claim every herd in old @herds {
    if herd.drunk < herd.ordered { @herds.has(herd) }
  }

  claim @total_owed() == old @total_owed()
  claim every herd in @herds { (old @herds).has(herd) }

  @herds.retain(herd => not (herd.forgotten_at() is some(at) and at <= now))
}

// ## Terms for claims

pub spec fn Line.total_ordered(self) -> Int { @herds.sum(herd => herd.ordered) }
pub spec fn Line.total_unordered(self) -> Int { @herds.sum(herd => herd.need - herd.ordered) }
pub spec fn Line.total_drunk(self) -> Int { @herds.sum(herd => herd.drunk) }

// What has been ordered, and not yet drunk.
pub spec fn Line.total_owed(self) -> Int { @herds.sum(herd => herd.ordered - herd.drunk) }

// The same visit with the same orders, of which it may have drunk more.
pub spec fn Herd.continues(self, before: Herd) -> Bool {
  @name == before.name
    and @number == before.number
    and @arrives == before.arrives
    and @need == before.need
    and @is_booked == before.is_booked
    and @ordered == before.ordered
    and @drunk >= before.drunk
}

// The same herds, in the same order.
pub spec fn Line.continues(self, before: Line) -> Bool {
  @herds.size == before.herds.size
    and every i in 0..@herds.size { @herds[i].continues(before.herds[i]) }
}

// Some herds may have gone, but none is new or has different orders.
pub spec fn Line.comes_from(self, before: Line) -> Bool {
  every herd in @herds {
    any earlier in before.herds { herd.continues(earlier) }
  }
}

spec fn Line.keeps_others(self, before: Line, name: Name) -> Bool {
  every herd in before.herds { herd.name == name or @herds.has(herd) }
}

pub spec fn Line.without(self, name: Name) -> [Herd] { @herds.filter(herd => herd.name != name) }

pub spec fn Line.has_room_for(self, name: Name) -> Bool {
  @without(name).size < 200 and @herds.all(herd => herd.name != name or herd.drunk == herd.need)
}
