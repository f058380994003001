import ./client { utc }
import ./sample_lists { end_of_2016 }
import ./smear { AtomicTime, Kind }

fn at(date: Str) -> AtomicTime { AtomicTime { since_1970: utc(date) - Moment.epoch() } }

test "the clock follows each event from its time on" {
  script = parse(
    """
      # A comment.
      0s set 2020-01-01T00:00:00Z
      10s speed 60  # a minute each second
      20s confirm
      30s speed 0

      1m set 1999-01-01T00:00:00Z
      1m speed 1
      """,
    Schedule([], 2),
  )
  confirmed = at("2020-01-01T00:10:10Z")
  expect script.read(5s) == Reading { now: at("2020-01-01T00:00:05Z"), confirmed: none }
  expect script.read(11s) == Reading { now: at("2020-01-01T00:01:10Z"), confirmed: none }
  expect script.read(20s) == Reading { now: confirmed, confirmed }
  expect script.read(59s) == Reading { now: at("2020-01-01T00:20:10Z"), confirmed }
  expect script.read(61s) == Reading { now: at("1999-01-01T00:00:01Z"), confirmed: none }
}

test "a time that's set is UTC, whatever leaps came before it" {
  schedule = end_of_2016(:inserted, window: 2)
  script = parse("0s set 2020-01-01T00:00:00Z\n1s set 2021-01-01T00:00:00Z", schedule)
  expect schedule.smeared(script.read(0s).now) == utc("2020-01-01T00:00:00Z").micros()
  expect schedule.smeared(script.read(1s).now) == utc("2021-01-01T00:00:00Z").micros()
}

test "the clock can be set to the leap second itself" {
  schedule = end_of_2016(:inserted, window: 86_400)
  script = parse("0s set 2016-12-31T23:59:60.5Z", schedule)
  expect schedule.smeared(script.read(0s).now) == utc("2017-01-01T00:00:00Z").micros()
}

test "setting the clock to what UTC shows never moves it, all the way through a leap" {
  (kind, shown) = each(
    (
      Kind.inserted,
      "2016-12-31T23:59:58 2016-12-31T23:59:59 2016-12-31T23:59:60 2017-01-01T00:00:00",
    ),
    (
      Kind.deleted,
      "2016-12-31T23:59:57 2016-12-31T23:59:58 2017-01-01T00:00:00 2017-01-01T00:00:01",
    ),
  )
  schedule = end_of_2016(kind, window: 2)
  seconds = shown.words().list()
  running = parse("0s set {seconds[0]}Z", schedule)
  (fraction, into_second) = each(("", 0s), (".5", 500ms), (".999999", 999_999us))
  for n, second in seconds {
    pacific = second.replace("T23", "T15").replace("2017-01-01T00", "2016-12-31T16")
    for written in ["{second}{fraction}Z", "{pacific}{fraction}-08:00"] {
      expect parse("0s set {written}", schedule).read(0s) == running.read(n * 1s + into_second)
    }
  }
}

test "a bad line is refused with its number" {
  (text, problem) = each(
    ("\n0s confirm", Problem.no_start),
    ("\n1s set 2020-01-01T00:00:00Z", Problem.no_start),
    ("\n0s set tomorrow", Problem.bad_event),
    ("\nsoon confirm", Problem.bad_event),
    ("\n0s speed -1", Problem.bad_event),
    ("0s set 2020-01-01T00:00:00Z\n-1s confirm", Problem.out_of_order),
  )
  expect parse(text, Schedule([], 2)) fails BadScript { line_number: 2, problem: found }
    and found == problem
}

expect parse("", Schedule([], 2)) fails BadScript { problem: :no_start, .. }
