// Answers each datagram with at most one. An order is answered only once it's on disk.
import net
import tasks
import server/rate
import ./controller { Controller }
import ./protocol { Order }
import ./replies

// The size of a text message. A longer datagram is dropped.
const max_message_size = 160

// This keeps one address from crowding out the others, and keeps forged requests from turning the
// server's replies into a flood.
const messages_per_address = rate.Rate { name: "messages", n: 10, per: 1s, burst: 500 }

data Datagram { sender: net.Peer, bytes: List<u8> }

// Returns true if it was canceled, and false if the socket failed.
pub fn serve(socket: net.Socket, controller: Controller) -> Bool {
  tasks.workers<Datagram>(
    limits: tasks.request_limits,
    () => next_datagram(socket),
    datagram => answer(socket, controller, datagram),
  )
  tasks.is_canceled()
}

fn next_datagram(socket: net.Socket) -> tasks.Next<Datagram> {
  var bytes = List<u8>()
  match Udp.receive(socket, edit bytes, max_message_size) {
    :ok(_, sender) => :ok(Datagram { sender, bytes })
    :refused | :timed_out => :not_yet
    :closed | :canceled | :malformed => :done
  }
}

fn answer(socket: net.Socket, controller: Controller, datagram: Datagram) {
  sender = datagram.sender.endpoint() else panic("a UDP sender has an address")
  if not rate.spend(messages_per_address, "{sender.address}", 1) { return }
  reply = respond(controller, datagram.bytes) else return

  // If the reply is lost, the caller asks again.
  _ = Udp.reply(socket, datagram.sender, "{reply}\n")
}

fn respond(controller: Controller, message: [u8]) -> Text? {
  request = protocol.parse(message) catch problem { return replies.unreadable(problem) }
  match request {
    :order(order) => submit(controller, order)
    :when(name) => replies.when(controller.look(), name)
    :water(journey) => replies.water(controller.look(), journey)
    :ask(need, journey) => replies.ask(controller.look(), need, journey)
    :status => replies.status(controller.look())
  }
}

fn submit(controller: Controller, order: Order) -> Text {
  outcome = controller.submit(order) catch e {
    Log.line("can't save an order: {e}")
    return replies.unconfirmed(order)
  }

  replies.order(controller.look(), order, outcome)
}
