// What's saved, and the one place where orders are carried out.
import server/saved_state
import server/store
import ./calendar { Minute }
import ./herds { Line, Name, Refusal }
import ./protocol { Action, Order }
import ./station { Station }
import ./waterworks { Recovery }

// What an order asked for, and how it was answered. A refusal is kept too, or a late copy of an
// order could be carried out after its sender was told that it wouldn't be.
data Receipt { action: Action, refusal: Refusal? }

pub type State {
  pub readonly is_installed: Bool = false,
  pub readonly station: Station = Station(0),
  receipts: store.Table<(Name, Int), Receipt> = store.Table(),
}

pub State is store.Tables

pub const database = saved_state.Database<State>.new()

pub State is saved_state.Stored {
  fn rules(before: State, after: State, edit tx: saved_state.Tx) {
    receipts_are_fixed = after.receipts.all_old_rows(before.receipts, _ => false)
    kept = tx.keeps_rule("a receipt is never changed or removed", receipts_are_fixed)
    proved require kept
  }
}

// On the first run, the station's history begins now.
pub fn State.install(edit self, now: Minute) {
  @station = Station(now)
  @is_installed = true
}

pub fn State.run_until(edit self, end: Minute, recovery: Recovery) {
  @station.run_until(end, recovery)
}

pub type Outcome = accepted | refused(Refusal) | already_accepted | number_used

pub fn State.submit(edit self, order: Order) -> Outcome {
  spec was_seen = (old @receipts).has((order.name, order.number))

  // **Only once.** Every order leaves a receipt, and one that has a receipt changes nothing.
  claim @receipts.has((order.name, order.number))
  claim if was_seen { @station == old @station and result is not :accepted }

  // An accepted fill orders exactly its liters, and a refused order does nothing.
  claim if result is :accepted and order.action is :fill(liters) {
    @station.line.total_ordered() == old @station.line.total_ordered() + liters * 1000
  }

  claim result is :accepted or @station == old @station

  if @receipts.get((order.name, order.number)) is some(receipt) {
    if receipt.action != order.action { return :number_used }
    return if receipt.refusal is some(reason) { :refused(reason) } else { :already_accepted }
  }

  refusal = carry_out(edit @station.line, order, @station.now)
  @receipts.insert((order.name, order.number), Receipt { action: order.action, refusal })
  if refusal is some(reason) { :refused(reason) } else { :accepted }
}

fn carry_out(edit line: Line, order: Order, now: Minute) -> Refusal? {
  {
    match order.action {
      :announce(need, journey) => line.announce(order.name, need, now + journey)
      :fill(liters) => line.order_fill(order.name, liters)
      :leave => line.leave(order.name)
    }
  } catch reason {
    return reason
  }

  none
}
