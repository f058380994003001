// Answers each datagram as it arrives.
import net
import ./accuracy { Reading }
import ./answer { Service }
import ./in_force { InForce }
import ./packet
import ./throttle { Throttle }

// Returns when it's canceled, or if the socket fails.
pub fn answer_requests(socket: net.Socket, read_clock: fn() -> Reading) {
  // Nothing that arrives, from anyone, can crash the server.
  claim never panics

  // All that's ever sent is a reply to the request that just came, and it goes to its sender.
  claim before Udp.reply(_, to, _) {
    last Udp.receive(_, _, _) returned :ok(_, sender) and to == sender
  } except [read_clock]

  claim before Udp.reply(_, _, bytes) {
    last packet.parse_request(_) returned some(request) and packet.is_reply_to(bytes, request)
  } except [read_clock]

  // Each request gets one reply before the next is read, and never a second.
  claim before Udp.receive(_, _, _) {
    Udp.reply.calls.size == packet.parse_request.calls.count(call => call.result is some(some(_)))
  } except [read_clock]

  claim before Udp.reply(_, _, _) {
    Udp.reply.calls.size < packet.parse_request.calls.count(call => call.result is some(some(_)))
  } except [read_clock]

  // A request counts against its own sender's address, and is only refused if that's over its pace.
  claim before Throttle.allows(_, client, _) {
    last Udp.receive(_, _, _) returned :ok(_, sender) and sender.endpoint()?.address == client
  } except [read_clock]

  claim before Udp.reply(_, _, bytes) {
    if last Throttle.allows(_, _, _) returned true {
      last Service.time_reply(_, _, _) returned reply and reply == bytes
    } else {
      last packet.Request.rate_kiss(_, _) returned kiss and kiss == bytes
    }
  } except [read_clock]

  var throttle = Throttle(InForce.service().pace)
  var datagram = List<u8>()
  datagram.reserve(packet.max_size + 1)
  loop {
    datagram.clear()
    sender = match Udp.receive(socket, edit datagram, packet.max_size) {
      :ok(_, from) => from
      :refused | :timed_out => continue
      :closed | :canceled | :malformed => return
    }

    // A datagram that's forged to come from [::]:0 has no sender to answer.
    client = sender.endpoint()?.address else continue
    request = packet.parse_request(datagram) else continue
    reply = if throttle.allows(client, Clock.monotonic()) {
      InForce.service().time_reply(request, read_clock())
    } else {
      request.rate_kiss(throttle.poll_exponent)
    }

    // A reply that can't be sent is like one that was lost: the client asks again.
    _ = Udp.reply(socket, sender, reply)
  }
}
