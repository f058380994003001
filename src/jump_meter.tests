import ./clocks { sample_at }
import ./sample_lists { end_of_2016 }
import ./smear { Kind }

test "a leap excuses only a step of about a second in its own direction, and once it's due" {
  (kind, elapsed, step, jump) = each(
    (Kind.inserted, 30s, -1s, -1s),
    (Kind.inserted, 60s, -1s, 0s),
    (Kind.inserted, 90s, 0s, 0s),
    (Kind.inserted, 90s, -900ms, 100ms),
    (Kind.inserted, 90s, -899ms, -899ms),
    (Kind.inserted, 90s, -1100ms, -100ms),
    (Kind.inserted, 90s, -1101ms, -1101ms),
    (Kind.inserted, 90s, -3s, -3s),
    (Kind.inserted, 90s, 1s, 1s),
    (Kind.deleted, 59s, 1s, 0s),
    (Kind.deleted, 90s, -1s, -1s),
  )
  schedule = end_of_2016(kind)
  start = sample_at("2016-12-31T23:59:00Z", 0s)
  now = Sample { date: start.date + elapsed + step, steady: start.steady + elapsed }
  expect JumpMeter(start).jump(schedule, now) == jump
}

test "after a sleep, a leap is due by the date that was shown before its step" {
  schedule = end_of_2016(:inserted)
  var meter = JumpMeter(sample_at("2016-12-31T23:59:50Z", 0s))
  meter.observe(schedule, sample_at("2016-12-31T23:59:59Z", 0s))
  expect meter.jump(schedule, sample_at("2016-12-31T23:59:58Z", 0s)) == 9s
}

test "a leap from before the anchor excuses nothing" {
  meter = JumpMeter(sample_at("2017-01-01T00:01:00Z", 0s))
  expect meter.jump(end_of_2016(:inserted), sample_at("2017-01-01T00:01:09Z", 10s)) == -1s
}
