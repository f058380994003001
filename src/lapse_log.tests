import ./client { utc }

// The list expired on 2026-06-28, so it may lack a leap at the end of June, or of December.
fn expired() -> Schedule { Schedule([], 2, utc("2026-06-28T00:00:00Z")) }

// A clock's reading, this long after it was confirmed.
fn reading(confirmed: Str, age: Duration) -> Reading {
  time = expired().atomic(utc(confirmed))
  Reading { now: time.plus(age), confirmed: time }
}

test "each confirmation's lapse is noted once, and an unconfirmed clock has none" {
  var log = LapseLog()
  unconfirmed = Reading { ..reading("2026-07-01T00:00:00Z", 0s), confirmed: none }
  expect log.note(expired(), unconfirmed) is none
  for confirmed in ["2026-07-01T00:00:02Z", "2027-01-17T00:00:04Z"] {
    log.start_over()
    expect log.note(expired(), reading(confirmed, 0s)) is none
    expect log.note(expired(), reading(confirmed, 24h * 200)) == :expired
    expect log.note(expired(), reading(confirmed, 24h * 200)) is none
  }
}

test "a lapse that a new list ended is noted again if it comes back" {
  renewed = Schedule([], 2, utc("2026-12-28T00:00:00Z"))
  late = reading("2026-06-30T23:00:00Z", 2h)
  var log = LapseLog()
  for _ in 0..2 {
    expect log.note(expired(), late) == :expired
    expect log.note(expired(), late) is none
    expect log.note(renewed, late) is none
  }
}
