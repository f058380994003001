// These tests run the real main on a simulated network and clock.
import server/scenarios { checkpoint, send_sigterm, udp_connect_to, write_bytes }
import ./client { Reply, request }

with scenarios

fn with_server(scenario: fn()) {
  scenarios.run(main, settings: ["--listen", "127.0.0.1:8090"], scenario)
}

// Sends a datagram, and returns the one that comes back, which is empty if none does.
fn exchange(datagram: [u8], name: Str = "client") -> List<u8> {
  udp_connect_to(name, 8090)
  write_bytes(name, datagram, 100ms).bytes()
}

fn ask() -> Reply { client.decode(exchange(request())) }

test "a client is told the time" {
  with_server(() => {
    asked_at = Clock.now()
    reply = ask()
    expect reply.time() == asked_at and reply.receive == reply.transmit
    expect (reply.version, reply.mode, reply.poll) == (4, 4, 6)
  })
}

test "a reply has the request's version, and the mode that answers it" {
  with_server(() => {
    expect client.decode(exchange(request(first_byte: 0xdb))) is Reply { version: 3, mode: 4, .. }
    expect client.decode(exchange(request(first_byte: 0x19))) is Reply { version: 3, mode: 2, .. }
  })
}

test "the transmit timestamp is echoed bit for bit" {
  with_server(() => {
    for transmit in [u64(0), 1, 0x01234567_89abcdef, u64.max_value()] {
      expect client.decode(exchange(request(transmit))).origin == transmit
    }
  })
}

test "a long request gets a plain reply, and what isn't a request gets none" {
  with_server(() => {
    reply = exchange(request(7) + List.filled(1000, u8(0xff)))
    expect client.decode(reply).origin == 7
    expect exchange(reply).is_empty()
    expect exchange(request()[..47]).is_empty()
    expect exchange(request(first_byte: 0x17)).is_empty()  // the mode of ntpd's monlist
    expect ask().origin == 1
  })
}

test "SIGTERM stops the server cleanly" {
  with_server(() => {
    since = checkpoint()
    send_sigterm()
    expect since.exit_codes() == [0]
  })
}
