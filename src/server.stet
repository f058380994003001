// Answers each datagram as it arrives.
import net
import ./local_clock { LocalClock }
import ./packet
import ./smear { Schedule }

const max_datagram_size = 65_535

// Returns when it's canceled, or if the socket fails.
pub fn serve(socket: net.Socket, schedule: Schedule, clock: LocalClock) {
  var datagram = List<u8>()
  datagram.reserve(max_datagram_size + 1)
  loop {
    datagram.clear()
    sender = match Udp.receive(socket, edit datagram, max_datagram_size) {
      :ok(_, from) => from
      :refused | :timed_out => continue
      :closed | :canceled | :malformed => return
    }

    request = packet.parse_request(datagram) else continue
    time = schedule.smeared(clock.time(schedule, local_clock.sample()))

    // A reply that can't be sent is like one that was lost: the client asks again.
    _ = Udp.reply(socket, sender, request.time_reply(time))
  }
}
