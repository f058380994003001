import ./client { utc }
import ./smear { Leap }

fn leap_of_2016() -> Schedule {
  Schedule([Leap { midnight: utc("2017-01-01T00:00:00Z"), kind: :inserted }], 3600)
}

fn sample_at(date: Str, uptime: Duration) -> Sample {
  Sample { date: utc(date), steady: MonotonicTime.distant_past() + uptime }
}

test "a confirmation counts only if it's past, and no leap has come near it or since" {
  (confirmed, now, outcome) = each(
    ("2016-12-31T23:00:00Z", "2016-12-31T23:00:00Z", Outcome.accepted),
    ("2016-12-31T23:00:00.000001Z", "2016-12-31T23:00:00Z", Outcome.in_future),
    ("2016-12-31T23:00:00Z", "2016-12-31T23:59:58Z", Outcome.accepted),
    ("2016-12-31T23:00:00Z", "2016-12-31T23:59:59.5Z", Outcome.across_leap),
    ("2016-12-31T23:00:00Z", "2017-01-01T01:00:00Z", Outcome.across_leap),
    ("2017-01-01T00:00:01Z", "2017-01-01T01:00:00Z", Outcome.across_leap),
    ("2017-01-01T00:00:02Z", "2017-01-01T01:00:00Z", Outcome.accepted),
  )
  var clock = LocalClock(sample_at(now, 0s))
  expect clock.confirm(leap_of_2016(), utc(confirmed), sample_at(now, 0s)) == outcome
}

// The date steps back at midnight, as a kernel's does, and the operator confirms it all the while.
test "confirming through a leap never turns the time back" {
  schedule = leap_of_2016()
  start = sample_at("2016-12-31T23:59:50Z", 0s)
  var clock = LocalClock(start), previous = 0
  for tenths in 0..200 {
    elapsed = tenths * 100ms
    date = start.date + elapsed - if elapsed >= 10s { 1s } else { 0s }
    now = Sample { date, steady: start.steady + elapsed }
    _ = clock.confirm(schedule, date, now)
    served = schedule.smeared(clock.read(schedule, now).now)
    expect served > previous
    previous = served
  }
}
