// Answers each datagram as it arrives.
import net
import ./answer { Service }
import ./local_clock { LocalClock }
import ./packet

const max_datagram_size = 65_535

// Returns when it's canceled, or if the socket fails.
pub fn serve(socket: net.Socket, service: Service, clock: LocalClock) {
  var datagram = List<u8>()
  datagram.reserve(max_datagram_size + 1)
  loop {
    datagram.clear()
    sender = match Udp.receive(socket, edit datagram, max_datagram_size) {
      :ok(_, from) => from
      :refused | :timed_out => continue
      :closed | :canceled | :malformed => return
    }

    request = packet.parse_request(datagram) else continue
    reading = clock.read(service.schedule, local_clock.sample())

    // A reply that can't be sent is like one that was lost: the client asks again.
    _ = Udp.reply(socket, sender, service.time_reply(request, reading))
  }
}
