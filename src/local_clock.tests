import ./client { utc }
import ./clocks { sample_at }
import ./sample_lists { end_of_2016 }
import ./smear { Kind }

fn started_at(now: Sample) -> LocalClock { LocalClock(Start(now.steady, now), left_over: none) }

fn Sample.plus(self, elapsed: Duration) -> Sample {
  Sample { date: @date + elapsed, steady: @steady + elapsed }
}

test "a confirmation counts only if it's past, and no leap has come near it or since" {
  (confirmed, now, outcome) = each(
    ("2016-12-31T23:00:00Z", "2016-12-31T23:00:00Z", Outcome.accepted),
    ("2016-12-31T23:00:00.000001Z", "2016-12-31T23:00:00Z", Outcome.in_future),
    ("2016-12-31T23:00:00Z", "2016-12-31T23:59:58Z", Outcome.accepted),
    ("2016-12-31T23:00:00Z", "2016-12-31T23:59:59.5Z", Outcome.touches_listed_leap),
    ("2016-12-31T23:00:00Z", "2017-01-01T01:00:00Z", Outcome.touches_listed_leap),
    ("2017-01-01T00:00:01Z", "2017-01-01T01:00:00Z", Outcome.touches_listed_leap),
    ("2017-01-01T00:00:02Z", "2017-01-01T01:00:00Z", Outcome.accepted),
  )
  var clock = started_at(sample_at(now, 3h).plus(-3h))
  expect clock.confirm(end_of_2016(:inserted), utc(confirmed), sample_at(now, 3h)) == outcome
}

test "a confirmation may be as old as the server, and no older" {
  (age, outcome) = each((10m, Outcome.accepted), (10m + 1us, Outcome.before_start))
  var clock = started_at(sample_at("2020-06-01T00:00:00Z", 0s))
  now = sample_at("2020-06-01T00:10:00Z", 10m)
  expect clock.confirm(end_of_2016(:inserted), now.date - age, now) == outcome
}

// The date steps back at midnight, as a kernel's does, and the operator confirms it all the while.
test "confirming through a leap never turns the time back" {
  schedule = end_of_2016(:inserted)
  start = sample_at("2016-12-31T23:59:50Z", 0s)
  var clock = started_at(start), previous = 0
  for tenths in 0..200 {
    elapsed = tenths * 100ms
    date = start.date + elapsed - if elapsed >= 10s { 1s } else { 0s }
    now = Sample { date, steady: start.steady + elapsed }
    _ = clock.confirm(schedule, date, now)
    served = schedule.smeared(clock.read(schedule, now).now)
    expect served > previous
    previous = served
  }
}

test "a leap excuses one step, and none once the date has been confirmed after it" {
  schedule = end_of_2016(:inserted)
  var clock = started_at(sample_at("2016-12-31T23:59:00Z", 0s))
  clock.observe(schedule, sample_at("2016-12-31T23:59:59Z", 60s))
  expect clock.read(schedule, sample_at("2017-01-01T00:00:08Z", 70s)).jump == -1s
  now = sample_at("2017-01-01T00:00:59Z", 120s)
  expect clock.confirm(schedule, now.date, now) == :accepted
  expect clock.read(schedule, now).jump == 0s
  expect clock.read(schedule, sample_at("2017-01-01T00:01:08Z", 130s)).jump == -1s
}

// Here the machine only steps its date some time after the leap, as one that wasn't warned does.
test "confirming a date that missed the leap never turns the time back" {
  schedule = end_of_2016(:inserted)
  start = sample_at("2016-12-31T23:59:50Z", 0s)
  var clock = started_at(start)
  for seconds in 0..60 {
    elapsed = seconds * 1s
    date = start.date + elapsed - if elapsed >= 40s { 1s } else { 0s }
    now = Sample { date, steady: start.steady + elapsed }
    clock.observe(schedule, now)
    outcome = clock.confirm(schedule, date, now)
    expect clock.read(schedule, now).now == schedule.atomic(start.date).plus(elapsed)
    if elapsed >= 12s { expect outcome.is_accepted == (elapsed > 40s) }

    // The date that's shown a second after the step is also one that it had reached before it.
    expect (outcome == :accepted_near_jump) == (elapsed == 41s)
  }
}

test "a date has missed a leap if it's within half a second of having run straight through" {
  kind = each(Kind.all)
  (step, outcome) = each(
    (0s, Outcome.missed_leap),
    (2us, Outcome.missed_leap),
    (200ms, Outcome.missed_leap),
    (500ms - 1us, Outcome.missed_leap),
    (500ms, Outcome.accepted),
    (1s, Outcome.accepted),
    (1h, Outcome.accepted),
  )
  schedule = end_of_2016(kind)
  start = sample_at("2016-12-31T23:00:00Z", 0s)
  var clock = started_at(start)
  expect clock.confirm(schedule, start.date, start) == :accepted
  now = Sample { date: start.date + 3h + step * each(1, -1), steady: start.steady + 3h }
  clock.observe(schedule, now.plus(-1m))
  expect clock.confirm(schedule, now.date, now) == outcome
}

test "a date that ran straight through has only missed the leap if a list that waits has one too" {
  (listed, waiting) = (each(Kind.all), each<Kind?>(none, some(:inserted), some(:deleted)))
  start = sample_at("2016-12-31T23:00:00Z", 0s)
  var clock = started_at(start)
  expect clock.confirm(end_of_2016(listed), start.date, start) == :accepted
  schedule = end_of_2016(listed).with_waiting(Frozen.of(end_of_2016(waiting)))
  now = start.plus(3h)
  expect clock.confirm(schedule, now.date, now)
    == if waiting is none { Outcome.accepted } else { Outcome.missed_leap }
}

type Milliseconds = Int where -1500 <= it <= 1500

test "once the date has stepped for a leap, it can be confirmed however it was corrected" (
  kind: Kind,
  before: Milliseconds,
  after: Milliseconds,
) {
  schedule = end_of_2016(kind)
  var now = sample_at("2016-12-31T23:58:00Z", 0s)
  var clock = started_at(now)
  expect clock.confirm(schedule, now.date, now) == :accepted
  for jump in [before * 1ms, -kind.seconds * 1s, after * 1ms, 0s] {
    now = now.plus(1m)
    now.date += jump
    clock.observe(schedule, now)
  }

  expect clock.confirm(schedule, now.date, now) == :accepted
}

// Setting the date hides that it missed the leap, so it's confirmed with the second still in it.
test "a late step for a leap never turns the time back, even if the date was also set" {
  schedule = end_of_2016(:inserted)
  start = sample_at("2016-12-31T23:00:00Z", 0s)
  set_by = each(200ms, -200ms, 700ms, -700ms, 5s, 1h)
  var clock = started_at(start), previous = 0
  expect clock.confirm(schedule, start.date, start) == :accepted
  for tenths in 0..200 {
    elapsed = 2h + tenths * 100ms
    date = start.date + elapsed + set_by - if tenths >= 100 { 1s } else { 0s }
    now = Sample { date, steady: start.steady + elapsed }
    if tenths % 100 == 0 { _ = clock.confirm(schedule, date, now) }
    served = schedule.smeared(clock.read(schedule, now).now)
    expect served >= previous
    if tenths >= 120 { expect served == date.micros() }
    previous = served
  }
}

test "time stands still for a date that's up to two seconds behind, and follows one that's more" {
  (behind, held_for) =
    each((1us, 1us), (200ms, 200ms), (1s, 1s), (2s, 2s), (2s + 1us, 0s), (-1s, 0s))
  schedule = end_of_2016(:inserted)
  start = sample_at("2020-06-01T00:00:00Z", 0s)
  var clock = started_at(start)
  expect clock.confirm(schedule, start.date, start) == :accepted
  now = Sample { date: start.date + 1m - behind, steady: start.steady + 1m }
  clock.observe(schedule, now.plus(-30s))
  expect clock.confirm(schedule, now.date, now) == :accepted
  for elapsed in [0s, 500ms, 2s, 3s] {
    reading = clock.read(schedule, now.plus(elapsed))
    expect reading.now == schedule.atomic(now.date).plus(max(elapsed, held_for))
    expect reading.doubt == max(held_for - elapsed, 0s)
  }
}

test "a confirmation from before a jump leaves it unserved, and in the error" {
  schedule = end_of_2016(:inserted)
  start = sample_at("2020-06-01T00:00:00Z", 0s)
  var clock = started_at(start)
  expect clock.confirm(schedule, start.date, start) == :accepted
  now = sample_at("2020-06-01T01:10:00Z", 10m)
  confirmed = each("2020-05-31T23:59:00Z", "2020-06-01T00:09:00Z")
  expect clock.confirm(schedule, utc(confirmed), now) == :before_jump
  expect clock.read(schedule, now) == Reading {
    now: schedule.atomic(start.date).plus(10m),
    confirmed: schedule.atomic(start.date),
    jump: 1h,
  }
}

test "a server that started in the repeated second can be confirmed, and moves forward" {
  var clock = started_at(sample_at("2016-12-31T23:59:59.5Z", 0s))
  now = sample_at("2017-01-01T00:00:09.5Z", 10s)
  unconfirmed = clock.read(end_of_2016(:inserted), now).now
  expect clock.confirm(end_of_2016(:inserted), now.date, now) == :accepted
  expect clock.read(end_of_2016(:inserted), now).now == unconfirmed.plus(1s)
}

table Mistake | size: Duration {
  nothing     | 0s
  slight      | 200ms
  most        | 700ms
  second      | 1s
  seconds     | 3s
  hour        | 1h
}

type Step =
  | pass(Pause)
  | set_ahead(Mistake)  // the date is set to the right one, and this much more
  | set_behind(Mistake)
  | check        // the operator notes the date, if it's right
  | write(Note)  // the file gets that note, counting back from the newest

type Pause = Int where 1 <= it <= 12
type Note = Int where 0 <= it <= 2

// This knows the true time, which the clock doesn't. The leap comes 20 seconds in.
test "whatever is done to the date, the time is within its error of the truth" (
  first_mistake: Mistake,
  steps_for_leap: Bool,
  steps: List<Step>,
) {
  schedule = end_of_2016(:inserted)
  start = sample_at("2016-12-31T23:59:40Z", 0s)
  var now = Sample { ..start, date: start.date - first_mistake.size }
  var clock = started_at(now), notes = List<Sample>()
  var previous = clock.read(schedule, now).now.since_1970
  for step in steps {
    elapsed = now.steady - start.steady
    right_date = start.date + elapsed - if elapsed >= 20s { 1s } else { 0s }
    var may_go_back = false
    match step {
      :pass(seconds) => for _ in 0..seconds {
        now = now.plus(1s)
        if steps_for_leap and now.steady - start.steady == 20s { now.date -= 1s }
        clock.observe(schedule, now)
      }
      :set_ahead(mistake) | :set_behind(mistake) => {
        now.date = right_date + mistake.size * if step is :set_ahead(_) { 1 } else { -1 }
        clock.observe(schedule, now)
      }
      :check => if now.date == right_date { notes.push(now) }
      :write(back) => if notes.get(notes.size - 1 - back) is some(note) {
        // NOTES.md: a time that's close to the present date is taken to be a recent one.
        if now.date - note.date <= 10s and now.steady - note.steady > 10s { continue }
        may_go_back = previous - schedule.atomic(now.date).since_1970 > 2s
        _ = clock.confirm(schedule, note.date, now)
      }
    }

    reading = clock.read(schedule, now)
    expect reading.now.since_1970 >= previous or may_go_back
    previous = reading.now.since_1970
    if reading.confirmed is not none {
      truth = (start.date - Moment.epoch()) + (now.steady - start.steady)
      expect (reading.now.since_1970 - truth).abs() <= reading.jump.abs() + reading.doubt
    }
  }
}

// A sleep of about a second is left out, since no server could tell it from a deleted leap's step.
type Nap = Int where 1 <= it <= 40 and not 9 <= it <= 11
type Event = pass(Pause) | sleep(tenths: Nap) | step_if_due

// The date is always right, but for the leap, which it steps for at any time or never. So the
// clock is behind by just what the machine has slept.
test "each sleep is in the error, and the step for a leap never is" (
  kind: Kind,
  events: List<Event>,
) {
  schedule = end_of_2016(kind)
  var now = sample_at("2016-12-31T23:59:50Z", 0s)
  var clock = started_at(now), slept = 0s, has_stepped = false
  expect clock.confirm(schedule, now.date, now) == :accepted
  for event in events {
    match event {
      :pass(seconds) => now = now.plus(seconds * 1s)
      :sleep(tenths) => {
        now.date += tenths * 100ms
        slept += tenths * 100ms
      }
      :step_if_due => if not has_stepped and now.date >= utc("2016-12-31T23:59:59Z") {
        now.date -= kind.seconds * 1s
        has_stepped = true
      }
    }

    expect clock.read(schedule, now).jump == slept
    clock.observe(schedule, now)
    expect clock.read(schedule, now).jump == slept
  }
}

test "a clock that ran ahead to a possible leap can be set back and confirmed, unless it's held there" {
  (date, outcome) = each(
    ("2026-12-31T23:59:55Z", Outcome.accepted),
    ("2026-12-31T23:59:57Z", Outcome.touches_possible_leap),
  )
  schedule = Schedule([], 2, utc("2026-06-28T00:00:00Z"))
  var clock = started_at(sample_at("2026-12-31T23:58:58Z", 0s))
  now = sample_at(date, 1m)
  clock.observe(schedule, now.plus(-30s))
  expect clock.confirm(schedule, now.date, now) == outcome
}

test "a new list may only move the time forward, and to plain UTC" {
  (listed, next, is_taken) = each<(Kind?, Kind?, [Bool; 3])>(
    (none, some(:inserted), [true, false, false]),
    (none, some(:deleted), [true, false, true]),
    (some(:inserted), none, [true, true, true]),
    (some(:deleted), none, [true, false, false]),
    (some(:inserted), some(:inserted), [true, true, true]),
  )
  start = sample_at("2016-12-31T23:00:00Z", 0s)
  for index, elapsed in [30m, 45m, 2h] {
    var clock = started_at(start)
    expect clock.change_list(end_of_2016(listed), end_of_2016(next), start.plus(elapsed))
      == is_taken[index]
  }
}

test "time that stands still keeps to its course under a list with other past leaps" {
  schedule = end_of_2016(each<Kind?>(none, some(:inserted), some(:deleted)))
  next = end_of_2016(each<Kind?>(none, some(:inserted), some(:deleted)))
  var clock = started_at(sample_at("2020-06-01T00:00:00Z", 0s))
  now = sample_at("2020-06-01T00:00:59Z", 1m)
  clock.observe(schedule, now.plus(-30s))
  expect clock.confirm(schedule, now.date, now) == :accepted
  expect clock.change_list(schedule, next, now)
  for elapsed in [0s, 500ms, 3s] {
    reading = clock.read(next, now.plus(elapsed))
    expect next.smeared(reading.now) == (now.date + max(elapsed, 1s)).micros()
    expect reading.doubt == max(1s - elapsed, 0s)
  }
}

test "a step of the date is only excused while its leap is listed" {
  (kind, jump) = each<(Kind?, Duration)>((some(:inserted), 0s), (none, -1s))
  var clock = started_at(sample_at("2016-12-31T23:59:00Z", 0s))
  now = sample_at("2017-01-01T00:00:59Z", 2m)
  clock.observe(end_of_2016(:inserted), now)
  expect clock.change_list(end_of_2016(:inserted), end_of_2016(kind), now)
  expect clock.read(end_of_2016(kind), now).jump == jump
}
