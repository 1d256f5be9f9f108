// Answers each datagram with at most one. An order is answered only once it's on disk.
import net
import tasks
import ./controller { Controller }
import ./protocol { Order }
import ./replies

// The size of a text message. A longer datagram is dropped.
pub const max_message_size = 160

data Datagram { sender: net.Peer, bytes: List<u8> }

// Returns true if it was canceled, and false if the socket failed.
pub fn serve(socket: net.Socket, controller: Controller) -> Bool {
  tasks.workers<Datagram>(
    limits: tasks.request_limits,
    () => next_datagram(socket),
    datagram => {
      // If the reply is lost, the caller asks again.
      if respond(controller, datagram.bytes) is some(reply) {
        _ = Udp.reply(socket, datagram.sender, "{reply}\n")
      }
    },
  )
  tasks.is_canceled()
}

fn next_datagram(socket: net.Socket) -> tasks.Next<Datagram> {
  var bytes = List<u8>()
  match Udp.receive(socket, edit bytes, max_message_size) {
    :ok(_, sender) => :ok(Datagram { sender, bytes })
    :refused | :timed_out => :not_yet
    :closed | :canceled | :malformed => :done
  }
}

fn respond(controller: Controller, message: [u8]) -> Text? {
  request = protocol.parse(message) catch problem { return replies.unreadable(problem) }
  match request {
    :order(order) => submit(controller, order)
    :when(name) => replies.when(controller.look(), name)
    :water(journey) => replies.water(controller.look(), journey)
    :status => replies.status(controller.look())
  }
}

fn submit(controller: Controller, order: Order) -> Text {
  outcome = controller.submit(order) catch e {
    Log.line("can't save an order: {e}")
    return replies.unconfirmed(order)
  }

  replies.order(controller.look(), order, outcome)
}
