import ./accuracy { Upstream }
import ./client { Reply, utc }
import ./smear { AtomicTime }

const policy = Policy { base_error: 10ms, drift: 15, max_error: 25ms }

fn reply_at(age: Duration?, upstream: Upstream? = none) -> Reply {
  now = AtomicTime { since_1970: utc("2020-06-01T00:00:00Z") - Moment.epoch() }
  request = packet.parse_request(client.request()) else panic("that's a request")
  reading = Reading { now, confirmed: age.map(elapsed => now.plus(-elapsed)), upstream }
  service = Service { schedule: Schedule([], 2), policy, pace: Pace { interval: 8s, burst: 8 } }
  client.decode(service.time_reply(request, reading))
}

test "the error is stated in 65,536ths of a second, rounded up" {
  expect reply_at(0s).root_dispersion == 656
  expect reply_at(1000s).root_dispersion == 1639
  expect reply_at(24h).root_dispersion == 85_591
  expect reply_at(24h * 365 * 200).root_dispersion == u32.max_value()
}

test "the limit itself is synchronized, and anything past it isn't" {
  expect reply_at(1000s) is Reply { leap_indicator: 0, stratum: 1, .. }
  expect reply_at(1000s + 1us) is Reply { leap_indicator: 3, stratum: 16, .. }
}

test "the reference timestamp is the time of the confirmation" {
  expect client.moment_of(reply_at(1h).reference) == utc("2020-05-31T23:00:00Z")
  expect reply_at(none).reference == 0
}

test "with no confirmation, or one from the future, the error is as large as it can be" {
  reply = reply_at(each(none, some(-1us)))
  expect reply is Reply { leap_indicator: 3, stratum: 16, root_dispersion: 0xffff_ffff, .. }
}

fn answered(age: Duration) -> Upstream {
  taken_at = AtomicTime { since_1970: utc("2020-05-31T23:59:00Z") - Moment.epoch() }
  Upstream { address: 0x41424344, stratum: 14, age, taken_at }
}

test "a reply names its upstream, and ages by the steady clock, whatever time the upstream gave" {
  reply = reply_at(each(1h, -1h), answered(1000s))
  expect reply is Reply { leap_indicator: 0, stratum: 15, root_delay: 0, root_dispersion: 1639, .. }
  expect reply.reference_id == "ABCD"
  expect client.moment_of(reply.reference) == utc("2020-05-31T23:59:00Z")
}

test "an unsynchronized reply doesn't name the upstream" {
  reply = reply_at(0s, answered(1000s + 1us))
  expect reply is Reply { leap_indicator: 3, stratum: 16, .. } and reply.reference_id == "LOCL"
}
