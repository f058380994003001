import ./client { utc }
import ./smear { Kind, Leap }

// A machine, its clock, and an upstream that answers at once with no error of its own.
type Rig { schedule: Schedule, clock: UpstreamClock, now: Sample, true_time: AtomicTime }

fn Rig.new() -> Rig {
  schedule = Schedule([], 2)
  now = Sample { date: utc("2020-06-01T00:00:00Z"), steady: MonotonicTime.distant_past() }
  true_time = schedule.atomic(now.date)
  Rig { schedule, clock: UpstreamClock(1, Start(now.steady, now)), now, true_time }
}

fn Rig.wait(edit self, elapsed: Duration) {
  @now = Sample { date: @now.date + elapsed, steady: @now.steady + elapsed }
  @true_time = @true_time.plus(elapsed)
}

fn Rig.answer(edit self, ahead: Duration) -> Change {
  time = @true_time.plus(ahead)
  date = Moment.epoch() + time.since_1970
  answer = Measurement { sent: @now, round_trip: 0s, date, time, error: 0s, stratum: 2 }
  @clock.follow(@schedule, answer, @now)
}

fn Rig.read(self) -> Reading { @clock.read(@schedule, @now) }

// How far the clock is ahead of the true time.
fn Rig.offset(self) -> Duration { @read().now.since_1970 - @true_time.since_1970 }

test "until the first good answer, the clock is unconfirmed and doesn't follow the date" {
  var rig = Rig()
  rig.wait(1m)
  rig.now.date += 1h
  expect rig.read() == Reading { now: rig.true_time, confirmed: none }
}

test "the first answer sets the time, which stands still if that's up to two seconds behind" {
  (ahead, held_for) = each((1h, 0s), (1us, 0s), (-1us, 1us), (-2s, 2s), (-2s - 1us, 0s), (-1h, 0s))
  elapsed = each(0s, 500ms, 3s)
  var rig = Rig()
  expect rig.answer(ahead) == :set(ahead)
  taken_at = rig.read().now
  rig.wait(elapsed)
  left = max(held_for - elapsed, 0s)
  expect rig.offset() == ahead + left and rig.read().doubt == left
  expect rig.read().upstream?.taken_at == taken_at
}

test "an answer that comes while time stands still neither moves it nor makes it wait longer" {
  var rig = Rig()
  _ = rig.answer(-2s)
  held = rig.read().now
  rig.wait(1s)
  expect rig.answer(-2.5s) == :kept
  expect rig.read().now == held and rig.read().doubt == 1.5s
  rig.wait(2s)
  expect rig.offset() == -2s - 1ms and rig.read().doubt == 499ms
}

test "a gap of up to two seconds is closed at 500 microseconds a second, and no further" {
  sign = each(1, -1)
  (gap, elapsed, closed) = each(
    (100ms, 0s, 0s),
    (100ms, 1s, 500us),
    (100ms, 200s, 100ms),
    (100ms, 24h * 365, 100ms),
    (2s, 4000s, 2s),
    (2s + 1us, 4000s, 0s),
  )
  var rig = Rig()
  _ = rig.answer(0s)
  expect rig.answer(gap * sign) == :kept
  rig.wait(elapsed)
  expect rig.offset() == closed * sign and rig.read().doubt == gap - closed
}

test "a later answer turns a slew around, and a large gap stops it" {
  (ahead, offset) = each((0s, 5ms), (1h, 10ms))
  var rig = Rig()
  _ = rig.answer(0s)
  _ = rig.answer(100ms)
  rig.wait(20s)
  _ = rig.answer(ahead)
  rig.wait(10s)
  expect rig.offset() == offset
}

test "a jump of the date counts from when the request was sent, even during the round trip" {
  var rig = Rig()
  rig.now.date += 1h
  answer = Measurement {
    sent: rig.now,
    round_trip: 1s,
    date: rig.now.date - 1h,
    time: rig.true_time,
    error: 500ms,
    stratum: 2,
  }

  rig.wait(1s)
  rig.now.date += 1m
  _ = rig.clock.follow(rig.schedule, answer, rig.now)
  expect rig.read().jump == 1m and rig.read().upstream?.age == 1s
  _ = rig.answer(0s)
  expect rig.read().jump == 0s
}

test "the time steps to the third of three large gaps in a row that are within a second" {
  (answers, steps) = each<(List<Duration>, List<Int>)>(
    ([1h, 1h, 1h], [2]),
    ([-3s, -4s, -3.5s], [2]),
    ([3s, 4s + 1us, 3.5s], []),
    ([3s, 3.75s, 4.5s, 4s], [3]),
    ([1h, -1h, 1h], []),
    ([1h, 2h, 3h], []),
    ([2s + 1us, 2s + 1us, 2s + 1us], [2]),
    ([2.5s, 2.5s, 2s], []),
    ([1h, 1h, 0s, 1h, 1h], []),
    ([1h, 1h, 1h, 2h, 2h, 2h], [2, 5]),
  )
  var rig = Rig()
  _ = rig.answer(0s)
  for index, ahead in answers {
    rig.wait(64s)
    before = rig.offset()
    change = rig.answer(ahead)
    if steps.has(index) {
      expect change == :stepped(ahead - before) and rig.offset() == ahead and rig.read().doubt == 0s
    } else {
      expect change == :kept and rig.offset() == before
    }
  }
}

test "the answer that set the time isn't one of the three" {
  var rig = Rig()
  expect rig.answer(1h) == :set(1h)
  expect [rig.answer(2h), rig.answer(2h), rig.answer(2h)] == [:kept, :kept, :stepped(1h)]
}

test "a step back isn't held up by the time at which the clock was first set" {
  var rig = Rig()
  _ = rig.answer(-1s)
  rig.wait(1m)
  for _ in 0..3 { _ = rig.answer(-1h) }
  expect rig.offset() == -1h
}

// Offers a list with just this leap.
fn Rig.list_leap(edit self, midnight: Str, kind: Kind) -> Bool {
  next = Schedule([Leap { midnight: utc(midnight), kind }], 2)
  if not @clock.change_list(@schedule, next, @now) { return false }
  @schedule = next
  true
}

// The served time, the reference timestamp and the doubt.
fn Rig.told(self) -> (Int, Int?, Duration) {
  reading = @read()
  taken_at = reading.upstream.map(upstream => Int(@schedule.smeared(upstream.taken_at)))
  (@schedule.smeared(reading.now), taken_at, reading.doubt)
}

test "a list with another past leap leaves a wait, a slew or a large gap on its course" {
  var rig = Rig()
  for ahead in each<List<Duration>>([], [-2s], [0s, 100ms], [0s, -2s], [0s, 1h]) {
    _ = rig.answer(ahead)
  }

  var unchanged = copy rig
  expect rig.list_leap("2017-01-01T00:00:00Z", each(Kind.all))
  for elapsed in [0s, 1s, 1m, 2h] {
    rig.wait(elapsed)
    unchanged.wait(elapsed)
    expect rig.told() == unchanged.told()
  }
}

test "a list that would move the time either way is refused" {
  (elapsed, is_taken) = each((24h - 1s, true), (24h - 999ms, false), (48h, false))
  var rig = Rig()
  _ = rig.answer(0s)
  rig.wait(elapsed)
  before = rig.told()
  expect rig.list_leap("2020-06-02T00:00:00Z", each(Kind.all)) == is_taken
  expect rig.told() == before
}

test "a leap that the machine slept through is added to the gap" {
  kind = each(Kind.all)
  var rig = Rig()
  _ = rig.answer(0s)
  _ = rig.answer(48h)
  expect rig.list_leap("2020-06-02T00:00:00Z", kind)
  expect rig.offset() == 0s and rig.read().doubt == 48h + kind.seconds * 1s
}
