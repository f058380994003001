type Small = Int where 0 <= it <= 3

// The plain rule: a request is too soon if, with it, some stretch of time would hold more served
// requests than the burst and one for each interval.
test "a client is refused just when it has polled too often" (polls: List<(Small, Small)>) {
  var throttle = Throttle(Pace { interval: 4s, burst: 2 })
  var served = Map<Int, List<Duration>>()
  var uptime = 0s
  for (client, pause) in polls {
    uptime += pause * 500ms
    edit times = served.get_or_insert(client, [])
    var is_too_soon = false
    for i, time in times {
      if times.size - i + 1 > 2 + (uptime - time) / 4s { is_too_soon = true }
    }

    is_allowed = throttle.allows(:v4(u32(client)), MonotonicTime.distant_past() + uptime)
    expect is_allowed == not is_too_soon
    if is_allowed { times.push(uptime) }
  }
}

test "a flood of addresses neither grows the table nor gets a newcomer refused" {
  var throttle = Throttle(Pace { interval: 8s, burst: 1 }, capacity: 10)
  now = MonotonicTime.distant_past()
  expect throttle.allows(:v6(1, 1), now)
  for n in 0..1000 {
    expect throttle.allows(:v4(u32(n)), now)
    expect not throttle.allows(:v6(1, 1), now)
  }

  expect throttle.clients.size() == 10
}

expect Throttle(Pace { interval: 8s, burst: 1 }).clients.max_entries == 250_000
expect Throttle(Pace { interval: 1ms, burst: 1 }).poll_exponent == 0
expect Throttle(Pace { interval: 8s, burst: 1 }).poll_exponent == 3
expect Throttle(Pace { interval: 8.5s, burst: 1 }).poll_exponent == 4
expect Throttle(Pace { interval: 131_072s, burst: 1 }).poll_exponent == 17
