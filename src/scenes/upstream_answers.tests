// Which of the upstream's datagrams count as a good answer.
import server/scenarios
import /src/fake_upstream { Response, World }
import ./helpers/any_server { times_logged }
import ./helpers/following_server { Setup, ask_at, wait_until, with_upstream }

with scenarios, World = fake_upstream.new_world()

const moved = Response { ahead: 100ms }

test "what isn't a good answer leaves the time and the error on their course" {
  (response, why) = each(
    (Response { ..moved, is_echo_wrong: true }, "none came"),
    (Response { ..moved, size: 47 }, "none came"),
    (Response { ..moved, first_byte: 0x25 }, "none came"),
    (Response { ..moved, is_from_another_port: true }, "none came"),
    (Response { ..moved, way_back: 1.1s }, "none came"),
    (Response { ..moved, first_byte: 0xe4 }, "leap indicator"),
    (Response { ..moved, stratum: 15 }, "stratum"),
    (Response { ..moved, is_transmit_zero: true }, "zero"),
    (Response { ..moved, hold: -1ms }, "hold"),
    (Response { ..moved, root_dispersion: 65_536 }, "--max-error"),
    (Response { ..moved, root_delay: u32.max_value() }, "--max-error"),
  )
  with_upstream(() => {
    wait_until(1s)
    World.respond_with([response])
    expect ask_at(66s).has(0s, 11ms)
    told = ask_at(1000s)
    expect told.has(0s, 25ms) and told.is_synchronized()
    expect times_logged("no good answer") == 1 and times_logged(why) == 1
  })
}

test "the answer is the first datagram that echoes the request, however long it is" {
  with_upstream(() => {
    wait_until(1s)
    World.respond_with([
      Response { ahead: 1h, is_echo_wrong: true },
      Response { ..moved, size: each(48, 65_507) },
      Response { ahead: 1h },
    ])
    expect ask_at(65s).has(0.5ms, 109.5ms)
  })
}

test "a good datagram doesn't count if it follows an answer that isn't" {
  with_upstream(Setup { responses: [Response { stratum: 15 }, Response {}] }, () => {
    expect ask_at(2s).reply.is_unconfirmed()
  })
}

test "an answer may take nearly a second, and clients don't wait for it" {
  with_upstream(Setup { responses: [Response { hold: 999ms }] }, () => {
    expect ask_at(500ms).reply.is_unconfirmed()
    expect ask_at(1s).has(0s, 10ms)
  })
}

test "each run of requests with no good answer is logged once, though its reason changes" {
  with_upstream(Setup { responses: [] }, () => {
    for index, (stratum, runs) in [(u8(15), 1), (2, 1), (15, 2), (16, 2)] {
      wait_until(index * 64s + 2s)
      World.respond_with([Response { stratum }])
      wait_until((index + 1) * 64s + 2s)
      expect times_logged("no good answer") == runs
    }
  })
}
