// Every client of a scene is at one address, so these tests run the loop alone, with several.
import fake_net
import sockets { Datagrams }
import tasks
import ./accuracy { Policy }
import ./client
import ./in_force { Current }
import ./smear { AtomicTime, Schedule }
import ./throttle { Pace }

with fake_net

fn with_server(burst: throttle.Burst, clients: concurrent fn()) {
  serve_on(net.listen_udp("127.0.0.1", 123), burst, clients)
}

fn serve_on(socket: net.Socket, burst: throttle.Burst, clients: concurrent fn()) {
  service = Service {
    schedule: Schedule([], 2),
    policy: Policy { base_error: 10ms, drift: 15, max_error: 1s },
    pace: Pace { interval: 1h, burst },
  }

  now = AtomicTime { since_1970: 0s }
  with InForce = Current(service) {
    tasks.cancel_when(() => answer_requests(socket, () => Reading { now, confirmed: now }), clients)
  }
}

// Sends one request from a new port, and returns whether it got the time and not a kiss.
fn is_served(address: Str, transmit: u64 = 1) -> Bool {
  fake_net.at(address)
  :ok(socket) = Udp.connect("127.0.0.1", 123) else panic("there's no socket")
  _ = Udp.write(socket, client.request(transmit))
  var bytes = List<u8>()
  _ = tasks.limit_waits(10s, () => Udp.receive(socket, edit bytes, 1024))
  reply = client.decode(bytes)
  expect reply.origin == transmit
  reply.reference_id == "LOCL"
}

test "an eager client gets no other address refused" {
  with_server(1, () => {
    expect is_served("192.0.2.1")
    for other in ["192.0.2.2", "192.0.3.1", "198.51.100.1"] {
      expect not is_served("192.0.2.1")
      expect is_served(other)
    }
  })
}

test "addresses that poll at the same time each get their own burst" {
  simulate(only: [], () => with_server(2, () => {
    served = tasks.map_index(9, i => is_served("192.0.2.{i / 3 + 1}", u64(i)))
    for of_one_address in served.chunks(3) { expect of_one_address.count(is_it => is_it) == 2 }
  }))
}

test "an error left by a client that has gone doesn't stop the server" {
  Udp.receive.answer_next(:refused)
  with_server(1, () => {
    _ = tasks.sleep(1s)
    expect is_served("192.0.2.1")
  })
}

// That's how the runtime reports a datagram from [::]:0, which anyone can forge. The simulated
// network can't forge one, but a Unix socket's senders look just the same.
test "a request from no address doesn't stop the server" {
  path = net.socket_at("ntp.sock")
  :ok(socket) = Datagrams.open(:local) else panic("there's no socket")
  :ok(stranger) = Datagrams.open(:local) else panic("there's no socket")
  expect Datagrams.bind(socket, path, 0) is :done
  serve_on(socket, 1, () => {
    expect Datagrams.send_path(stranger, path, client.request()) is :sent
    expect tasks.sleep(1s) is :woke
  })

  expect Udp.receive.calls.size == 2 and Udp.reply never called
}
