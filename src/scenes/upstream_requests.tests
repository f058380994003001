// When the upstream is asked, and which of its kisses are obeyed.
import server/scenarios { wait }
import /src/client { Reply }
import /src/fake_upstream { Response, World, kiss }
import ./helpers/any_server { times_logged }
import ./helpers/following_server {
  Setup, ask_at, is_about, request_times, wait_until, with_upstream,
}

with scenarios, World = fake_upstream.new_world()

test "a request goes out at the start and at each interval, whether it's answered or not" {
  (options, interval) =
    each(("", 64s), ("--upstream-interval 1s", 1s), ("--upstream-interval 1024s", 1024s))
  responses = each<List<Response>>([], [Response { way_back: 300ms }])
  with_upstream(Setup { options, responses }, () => {
    wait_until(interval * 3 + 500ms)
    expect request_times() == [0s, interval, interval * 2, interval * 3]
    sent = World.requests().map(one => client.decode(one.bytes))
    expect sent.all(one => one is Reply { version: 4, mode: 3, .. })
    expect Set.of(sent.map(one => one.transmit)).size == 4
  })
}

test "every bit of a request's transmit timestamp varies" {
  with_upstream(Setup { options: "--upstream-interval 1s" }, () => {
    wait_until(99.5s)
    transmits = World.requests().map(sent => client.decode(sent.bytes).transmit)
    expect transmits.size == 100
    for bit in 0..64 {
      expect 0 < transmits.count(transmit => (transmit >> bit) & 1 == 1) < 100
    }
  })
}

test "with no upstream listening, clients are answered, and the next request after it starts counts" {
  with_upstream(Setup { upstream_starts: 100s }, () => {
    for at in [1ms, 65s, 127s] {
      told = ask_at(at)
      expect told.reply.is_unconfirmed() and is_about(told.ahead, 0s)
    }

    expect ask_at(129s).is_synchronized()
  })
}

test "each RATE kiss doubles the interval for the rest of the run, up to 1024 s" {
  with_upstream(() => {
    wait_until(1s)
    World.respond_with([kiss("RATE")])
    wait_until(65s)
    World.respond_with([Response {}])
    wait_until(193s)
    expect times_logged("RATE") == 1
    World.respond_with([kiss("RATE")])
    wait_until(3137s)
    expect request_times() == [0s, 64s, 192s, 320s, 576s, 1088s, 2112s, 3136s]
    expect times_logged("RATE") == 6
  })
}

test "an interval that isn't a power of two also stops at 1024 s" {
  with_upstream(Setup { options: "--upstream-interval 600s", responses: [kiss("RATE")] }, () => {
    wait_until(1025s)
    expect request_times() == [0s, 1024s]
  })
}

test "DENY or RSTR stops the asking, and the last answer lasts until its error passes the limit" {
  code = each("DENY", "RSTR")
  with_upstream(() => {
    wait_until(1s)
    World.respond_with([Response { ..kiss(code), is_echo_wrong: true }])
    wait_until(65s)
    expect times_logged(code) == 0
    World.respond_with([kiss(code)])
    wait_until(129s)
    World.respond_with([Response {}])
    wait(65_990s - World.elapsed())
    expect ask_at(65_990s).is_synchronized() and ask_at(66_010s).reply.is_unsynchronized()
    expect request_times() == [0s, 64s, 128s] and times_logged(code) == 1
  })
}

test "another kiss, a forged one, or a kiss's code at another stratum doesn't change the asking" {
  (response, is_good) = each(
    (kiss("INIT"), false),
    (Response { ..kiss("RATE"), is_echo_wrong: true }, false),
    (Response { ..kiss("DENY"), stratum: 16 }, false),
    (Response { reference_id: "DENY" }, true),
  )
  with_upstream(Setup { responses: [response] }, () => {
    expect ask_at(129s).is_synchronized() == is_good
    expect request_times() == [0s, 64s, 128s]
  })
}
