// Telling a client that polls too often to back off.
import tasks
import server/scenarios { move_clock, wait, write_file }
import /src/client { request }
import /src/sample_lists { june_inserted, june_unknown }
import ./helpers/any_server { ask, exchange, lists_taken }
import ./helpers/local_server { confirm, with_local_clock }

with scenarios

test "a client that polls too often is told to back off, and is served again once it does" {
  with_local_clock(() => {
    confirm()
    for _ in 0..8 { expect ask().is_synchronized() }
    for (asked, told) in [(u8(0), u8(3)), (6, 6), (0xfe, 3)] {
      kiss = client.decode(exchange(request(0xdead_beef, poll: asked)))
      expect kiss.is_kiss() and kiss.poll == told
      expect [kiss.origin, kiss.receive, kiss.transmit] == [0xdead_beef; 3]
    }

    for _ in 0..20 {
      wait(8s)
      expect ask().is_synchronized()
    }
  })
}

test "the burst and the interval follow the options, and their defaults" {
  (options, burst, interval, poll) =
    each(("", 8, 8s, u8(3)), ("--burst 2 --min-interval 1m", 2, 1m, u8(6)))
  with_local_clock(options: options, () => {
    began = Clock.monotonic()
    for _ in 0..burst { expect not ask().is_kiss() }
    wait(began + interval - 500ms - Clock.monotonic())
    expect ask().is_kiss()
    wait(500ms)
    expect not ask().is_kiss() and ask().is_kiss()
    expect client.decode(exchange(request(poll: 0))).poll == poll
  })
}

test "moving the date earns a client no more requests" {
  with_local_clock(options: "--burst 1", () => {
    expect not ask().is_kiss()
    move_clock(1h)
    expect ask().is_kiss()
  })
}

test "a new list earns a client no more requests" {
  with_local_clock("2027-03-01T00:00:00Z", "--min-interval 60s", june_unknown, () => {
    for _ in 0..8 { expect not ask().is_kiss() }
    write_file("leaps", june_inserted)
    wait(10s)
    expect lists_taken() == 1 and ask().is_kiss()
  })
}

test "clients at one address share its burst, and each gets its own timestamp back" {
  with_local_clock(options: "--burst 3", () => {
    replies = simulate(only: [], () => tasks.map_index(5, i => {
      client.decode(exchange(request(u64(i)), "client-{i}"))
    }))

    expect replies.map(reply => reply.origin) == [0, 1, 2, 3, 4]
    expect replies.count(reply => reply.is_kiss()) == 2
  })
}
