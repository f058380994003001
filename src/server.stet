// Answers each datagram as it arrives.
import net
import ./accuracy { Reading }
import ./answer { Service }
import ./packet

const max_datagram_size = 65_535

// Returns when it's canceled, or if the socket fails.
pub fn answer_requests(socket: net.Socket, service: Service, read_clock: fn() -> Reading) {
  var datagram = List<u8>()
  datagram.reserve(max_datagram_size + 1)
  loop {
    datagram.clear()
    sender = match Udp.receive(socket, edit datagram, max_datagram_size) {
      :ok(_, from) => from
      :refused | :timed_out => continue
      :closed | :canceled | :malformed => return
    }

    request = packet.parse_request(datagram) else continue

    // A reply that can't be sent is like one that was lost: the client asks again.
    _ = Udp.reply(socket, sender, service.time_reply(request, read_clock()))
  }
}
