// What's saved, and the one place where orders are carried out.
import server/saved_state
import server/store
import ./calendar { Minute }
import ./herds { Herd, Line, Liters, Name, Refusal }
import ./protocol { Action, Order }
import ./station { Station }
import ./waterworks { Recovery }

// What an order asked for, and how it was answered. A refusal is kept too, or a late copy of an
// order could be carried out after its sender was told that it wouldn't be.
data Receipt { action: Action, refusal: Refusal? }

pub type State {
  pub readonly is_installed: Bool = false,
  pub readonly station: Station = Station(0),
  receipts: store.Table<(Name, Int), Receipt> = store.Table(),
}

pub State is store.Tables

pub const database = saved_state.Database<State>.new()

pub State is saved_state.Stored {
  fn rules(before: State, after: State, edit tx: saved_state.Tx) {
    receipts_are_fixed = after.receipts.all_old_rows(before.receipts, _ => false)
    kept = tx.keeps_rule("a receipt is never changed or removed", receipts_are_fixed)
    proved require kept
  }
}

// On the first run, the station's history begins now.
pub fn State.install(edit self, now: Minute) {
  claim if old @is_installed { @station == old @station }
  claim @is_installed

  if @is_installed { return }
  @station = Station(now)
  @is_installed = true
}

pub fn State.run_until(edit self, end: Minute, recovery: Recovery) {
  claim @station.line.total_owed() == old @station.line.total_owed() - herds.drunk_from_trough()
  claim @station.line.comes_from(old @station.line)

  @station.run_until(end, recovery)
}

pub type Outcome = accepted | refused(Refusal) | already_accepted | number_used

spec fn State.has_accepted(self, order: Order) -> Bool {
  @receipts.get((order.name, order.number)) is some(receipt)
    and receipt.action == order.action
    and receipt.refusal is none
}

// The fill is no older than the herd, which has that much left to order.
spec fn takes_fill(herd: Herd, number: Int, liters: Liters) -> Bool {
  number >= herd.number and herd.ordered + liters * 1000 <= herd.need
}

spec fn is_new_booking(herd: Herd, name: Name, liters: Liters, arrives: Minute) -> Bool {
  herd.name == name
    and herd.is_booked
    and herd.arrives == arrives
    and herd.need == liters * 1000
    and herd.ordered == herd.need
    and herd.drunk == 0
}

pub fn State.submit(edit self, order: Order) -> Outcome {
  spec was_seen = (old @receipts).has((order.name, order.number))
  spec old_herd = (old @station.line).herd(order.name)

  // ## Copies
  // **Only once.** Every order leaves a receipt, and one that has a receipt changes nothing.
  claim @receipts.has((order.name, order.number))
  claim if was_seen { @station == old @station and result is not :accepted }

  // **A true answer.** A copy is told that it was accepted before just when that very order was.
  claim if not was_seen { @has_accepted(order) == (result is :accepted) }
  claim (result is :already_accepted) == old @has_accepted(order)

  // ## Any order
  // A refused one does nothing.
  claim result is :accepted or @station == old @station

  // No order moves any water, or touches another herd or its place in line.
  claim @station.works == old @station.works
  claim @station.line.without(order.name) == (old @station.line).without(order.name)

  // Nothing but a fill or a booking orders water.
  claim order.action is :fill(_) | :book(_, _)
    or @station.line.total_owed() <= old @station.line.total_owed()

  // **No fill is lost.** A herd that's owed water keeps its orders, unless it leaves.
  claim every herd in old @station.line.herds {
    if herd.drunk < herd.ordered and not (order.action is :leave and order.name == herd.name) {
      any kept in @station.line.herds {
        kept.name == herd.name and kept.ordered >= herd.ordered and kept.drunk == herd.drunk
      }
    }
  }

  // ## A herd's number
  // **One visit at a time.** A herd has the number of the order that put it in line, and no fill or
  // leaving with a lower one changes anything.
  claim if @station.line.herd(order.name) is some(herd) {
    if result is :accepted and order.action is :announce(_, _) | :book(_, _) {
      herd.number == order.number
    } else {
      old_herd?.number == herd.number
    }
  }

  claim if order.action is :fill(_) | :leave {
    every herd in old @station.line.herds {
      if herd.name == order.name and order.number < herd.number { @station == old @station }
    }
  }

  // ## Fills
  // A new one is accepted just when its herd takes it. It orders exactly its liters, for that herd.
  claim if not was_seen and order.action is :fill(liters) {
    if old_herd is some(herd) and takes_fill(herd, order.number, liters) {
      result is :accepted
        and @station.line.herd(order.name)?.ordered == herd.ordered + liters * 1000
    } else {
      result is :refused(_)
    }
  }

  claim if result is :accepted and order.action is :fill(liters) {
    @station.line.total_ordered() == old @station.line.total_ordered() + liters * 1000
  }

  // ## Bookings
  // A new one is accepted just when there's room for its herd, and its name is free.
  claim if not was_seen and order.action is :book(_, _) {
    (result is :accepted) == (old @station.line).has_room_for(order.name)
  }

  // It joins the end of the line, and orders exactly its liters.
  claim if result is :accepted and order.action is :book(liters, journey) {
    @station.line.herds.last() is some(herd)
      and is_new_booking(herd, order.name, liters, @station.now + journey)
  }

  // ## Leavings
  // A new one is accepted just when it's no older than its herd.
  claim if not was_seen and order.action is :leave {
    (result is :accepted) == (old_herd is some(herd) and order.number >= herd.number)
  }

  if @receipts.get((order.name, order.number)) is some(receipt) {
    if receipt.action != order.action { return :number_used }
    return if receipt.refusal is some(reason) { :refused(reason) } else { :already_accepted }
  }

  refusal = carry_out(edit @station.line, order, @station.now)
  @receipts.insert((order.name, order.number), Receipt { action: order.action, refusal })
  if refusal is some(reason) { :refused(reason) } else { :accepted }
}

// Herders count upward, so an order that's numbered below their announcement was sent before it.
fn is_for_earlier_visit(order: Order, line: Line) -> Bool {
  order.action is :fill(_) | :leave
    and line.herd(order.name) is some(herd)
    and order.number < herd.number
}

fn carry_out(edit line: Line, order: Order, now: Minute) -> Refusal? {
  claim line.without(order.name) == (old line).without(order.name)

  if is_for_earlier_visit(order, line) { return :older_than_herd }

  {
    match order.action {
      :announce(need, journey) => line.announce(order.name, need, now + journey, order.number)
      :book(need, journey) => line.book(order.name, need, now + journey, order.number)
      :fill(liters) => line.order_fill(order.name, liters)
      :leave => line.leave(order.name)
    }
  } catch reason {
    return reason
  }

  none
}
