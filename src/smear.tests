import ./client { utc }

const day = 86_400

fn leap(date: Str, kind: Kind) -> Leap { Leap { midnight: utc("{date}T00:00:00Z"), kind } }

// What's served when `elapsed` has really passed since noon before the only leap.
fn served_after_noon(kind: Kind, elapsed: Duration) -> Int {
  noon = AtomicTime { since_1970: utc("2016-12-31T12:00:00Z") - Moment.epoch() }
  Schedule([leap("2017-01-01", kind)], day).smeared(noon.plus(elapsed))
}

test "an inserted second is spread from noon to noon" {
  expect served_after_noon(:inserted, -1h) == utc("2016-12-31T11:00:00Z").micros()
  expect served_after_noon(:inserted, 0s) == utc("2016-12-31T12:00:00Z").micros()
  expect served_after_noon(:inserted, 6h + 250ms) == utc("2016-12-31T18:00:00Z").micros()
  expect served_after_noon(:inserted, 12h + 500ms) == utc("2017-01-01T00:00:00Z").micros()
  expect served_after_noon(:inserted, 24h + 1s) == utc("2017-01-01T12:00:00Z").micros()
  expect served_after_noon(:inserted, 25h + 1s) == utc("2017-01-01T13:00:00Z").micros()
}

test "a deleted second is spread the other way" {
  expect served_after_noon(:deleted, 6h - 250ms) == utc("2016-12-31T18:00:00Z").micros()
  expect served_after_noon(:deleted, 12h - 500ms) == utc("2017-01-01T00:00:00Z").micros()
  expect served_after_noon(:deleted, 25h - 1s) == utc("2017-01-01T13:00:00Z").micros()
}

test "no second of a day's smear is more than 12 microseconds off" {
  kind = each(Kind.all)
  for n in -5..day + 5 by 7 {
    length = served_after_noon(kind, (n + 1) * 1s) - served_after_noon(kind, n * 1s)
    expect (length - 1_000_000).abs() <= 12
  }
}

test "windows may touch, but not overlap or come out of order" {
  leaps = [leap("2017-01-01", :inserted), leap("2017-01-02", :deleted)]
  expect Schedule(leaps, day).leaps.size == 2
  expect Schedule(leaps, day + 1) fails :overlap(_)
  expect Schedule(leaps.reversed(), 2) fails :overlap(_)
}

test "UTC is served between leaps, however many have passed" {
  schedule = Schedule(
    [leap("2012-07-01", :inserted), leap("2015-07-01", :inserted), leap("2030-01-01", :deleted)],
    day,
  )
  (text, ahead) = each(
    ("1999-01-01T00:00:00Z", 0s),
    ("2015-06-30T12:00:00Z", 1s),
    ("2015-07-01T12:00:00Z", 2s),
    ("2031-01-01T00:00:00Z", 1s),
  )
  time = schedule.atomic(utc(text))
  expect Moment.epoch() + time.since_1970 == utc(text) + ahead
  expect schedule.smeared(time) == utc(text).micros()
}
