// Which datagrams are answered, and what every reply holds.
import server/scenarios
import /src/client { Reply, request }
import ./helpers/any_server { ask, exchange }
import ./helpers/local_server { offset, with_local_clock }

with scenarios

test "a client is told the time" {
  with_local_clock(() => {
    reply = ask()
    expect offset() == 0s and reply.receive == reply.transmit
    expect (reply.version, reply.mode, reply.poll) == (4, 4, 6)
    expect (reply.precision, reply.root_delay) == (-19, 0)
  })
}

test "a reply has the request's version, and the mode that answers it" {
  with_local_clock(() => {
    expect client.decode(exchange(request(first_byte: 0xdb))) is Reply { version: 3, mode: 4, .. }
    expect client.decode(exchange(request(first_byte: 0x19))) is Reply { version: 3, mode: 2, .. }
  })
}

test "the transmit timestamp is echoed bit for bit" {
  with_local_clock(() => {
    for transmit in [u64(0), 1, 0x01234567_89abcdef, u64.max_value()] {
      expect client.decode(exchange(request(transmit))).origin == transmit
    }
  })
}

test "a long request gets a plain reply, and what isn't a request gets none" {
  with_local_clock(() => {
    reply = exchange(request(7) + List.filled(1000, u8(0xff)))
    expect client.decode(reply).origin == 7
    expect exchange(reply).is_empty()
    expect exchange(request()[..47]).is_empty()
    expect exchange(request(first_byte: 0x17)).is_empty()  // the mode of ntpd's monlist
    expect ask().origin == 1
  })
}
