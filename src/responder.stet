// The server's loop, which answers each probe as it arrives.
import net
import tasks
import ./probe

const max_datagram_size = 65_535

pub data SocketFailed {}

SocketFailed is Shown {
  fn text(self) -> LogLine { "the socket failed" }
}

// Serves until it's canceled.
pub fn serve(socket: net.Socket) {
  var datagram = List<u8>()
  datagram.reserve(max_datagram_size + 1)
  while not tasks.is_canceled() {
    datagram.clear()
    match Udp.receive(socket, edit datagram, max_datagram_size) {
      :ok(_, sender) => answer(socket, sender, datagram)
      :refused | :timed_out | :canceled => {}
      :closed | :malformed => fail SocketFailed {}
    }
  }
}

fn answer(socket: net.Socket, sender: net.Peer, datagram: [u8]) {
  // Only probes get a reply. Two servers that answered each other's errors would never stop.
  request = probe.parse(datagram) else return
  id = if request.id is some(given) { " id={given}" } else { "" }

  // With no checks to go by, the host is down. A prober whose reply is lost asks again.
  _ = Udp.reply(socket, sender, "down weight=0{id}\n")
}
