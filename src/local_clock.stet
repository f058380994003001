// Keeps time from this machine's clocks.
//
// The date repeats a second at a leap, so it only sets an anchor, at the start and at each
// confirmation. From there the time is counted on the steady clock, which knows nothing of leaps.
import tasks
import ./accuracy { Reading }
import ./date_history { DateHistory }
import ./smear { AtomicTime, Leap, Schedule }

// This close to a leap, the date doesn't tell which second it is.
const leap_margin = 2s

// A confirmation that would turn time back by up to this much makes it stand still instead. That
// covers a date that's stepped for a leap however late, along with a small correction.
const max_hold = 2s

pub shared port Machine = LocalClock { read, observe, confirm }

// Both of the machine's clocks, read together.
pub data Sample { date: Moment, steady: MonotonicTime }

pub fn sample() -> Sample { Sample { steady: Clock.monotonic(), date: Clock.now() } }

pub type LocalClock {
  anchor: Sample,
  history: DateHistory,
  confirmed: Moment? = none,
  unchecked_jump: Duration = 0s,  // how far the date may have jumped between that and the anchor
  last_seen: Moment? = none,      // the latest confirmation, even if it was ignored
  held_at: AtomicTime? = none,    // time stands still here until the count catches up
}
  claim @unchecked_jump >= 0s

fn LocalClock.new(now: Sample) -> LocalClock {
  LocalClock { anchor: now, history: DateHistory(now) }
}

// Returns none near a leap. A clock that began in the repeated second would take it for the one
// before, and be behind the replies that were sent before a restart.
fn LocalClock.start_at(schedule: Schedule, now: Sample) -> LocalClock? {
  claim (result is not none) == every leap in schedule.leaps {
    (now.date.micros() - leap.midnight.micros()).abs() >= 2_000_000
  }

  if schedule.leaps.any(leap => is_during(leap, now.date, now.date)) { return none }
  LocalClock(now)
}

// Waits until the date tells which second it is. Returns none if it's canceled first.
pub fn start(schedule: Schedule) -> LocalClock? {
  claim if result is some(clock) {
    last LocalClock.start_at(_, _) returned started and started == clock
  }

  loop {
    if LocalClock.start_at(schedule, sample()) is some(clock) { return clock }
    if tasks.sleep(100ms) is not :woke { return none }
  }
}

fn LocalClock.counted(self, schedule: Schedule, now: Sample) -> AtomicTime {
  schedule.atomic(@anchor.date).plus(now.steady - @anchor.steady)
}

fn LocalClock.time(self, schedule: Schedule, now: Sample) -> AtomicTime {
  counted = @counted(schedule, now)
  if @held_at is some(held) and held.since_1970 > counted.since_1970 { held } else { counted }
}

pub fn LocalClock.read(self, schedule: Schedule, now: Sample) -> Reading {
  claim result.confirmed == @confirmed.map(date => schedule.atomic(date))

  // The error has all that parts the time from the confirmed date, counted on by the steady clock.
  claim if @is_in_range(now) {
    elapsed = (now.steady - @anchor.steady).micros()
    held =
      result.now.since_1970.micros() - schedule.atomic(@anchor.date).since_1970.micros() - elapsed
    doubt = held + @unchecked_jump.micros()
    held >= 0 and min(result.doubt.micros(), 1 << 59) == min(doubt, 1 << 59)
  }

  // It also has all that the date has jumped since, but for a second in the direction of each leap.
  claim if @is_in_range(now) {
    moved = now.date.micros() - @anchor.date.micros() - (now.steady - @anchor.steady).micros()
    back = 1_000_000 * leaps_since(schedule.leaps, :inserted, @anchor, now)
    ahead = 1_000_000 * leaps_since(schedule.leaps, :deleted, @anchor, now)
    result.jump.micros().abs() == max(max(-back - moved, moved - ahead), 0)
  }

  time = @time(schedule, now)
  Reading {
    now: time,
    confirmed: @confirmed.map(date => schedule.atomic(date)),
    jump: @jump(schedule, now),
    doubt: time.since_1970 - @counted(schedule, now).since_1970 + @unchecked_jump,
  }
}

// Arithmetic on times is clamped, so the claims above are for dates within 4,000 years of 1970.
spec fn LocalClock.is_in_range(self, now: Sample) -> Bool {
  @anchor.date.micros().abs() <= 1 << 57
    and now.date.micros().abs() <= 1 << 57
    and 0 <= (now.steady - @anchor.steady).micros() <= 1 << 57
}

// The leaps that have come by the steady clock, or are less than two seconds away.
spec fn leaps_since(leaps: [Leap], kind: smear.Kind, anchor: Sample, now: Sample) -> Int {
  elapsed = (now.steady - anchor.steady).micros()
  leaps.count(
    leap => leap.kind == kind
      and -2_000_000 < leap.midnight.micros() - anchor.date.micros() < elapsed + 2_000_000
  )
}

// What the date would be if nothing had stepped it since the anchor.
fn LocalClock.expected_date(self, now: Sample) -> Moment {
  @anchor.date + (now.steady - @anchor.steady)
}

// The two clocks part when the date is set, or when the machine sleeps and the steady clock stops.
// Either could be the wrong one, so the gap counts as error. A listed leap excuses up to a second
// in its own direction, since a machine may step its date for it or ignore it.
fn LocalClock.jump(self, schedule: Schedule, now: Sample) -> Duration {
  expected = @expected_date(now)
  var earliest = expected, latest = expected
  for at, leap in schedule.leaps {
    invariant if @is_in_range(now) {
      done = schedule.leaps[..at]
      earliest.micros()
          == expected.micros() - 1_000_000 * leaps_since(done, :inserted, @anchor, now)
        and latest.micros()
          == expected.micros() + 1_000_000 * leaps_since(done, :deleted, @anchor, now)
    }

    if not is_during(leap, @anchor.date, expected) { continue }
    match leap.kind {
      :inserted => earliest -= 1s
      :deleted => latest += 1s
    }
  }

  if now.date < earliest { now.date - earliest } else { max(now.date - latest, 0s) }
}

// Has to be called every second or so, to learn when the date jumps.
pub fn LocalClock.observe(edit self, now: Sample) {
  claim identical(self, LocalClock { ..old self, history: @history })
  claim @history.continues(old @history, now)

  @history.observe(now)
}

pub table Outcome    | is_accepted: Bool {
  accepted           | true
  accepted_near_jump | true
  seen_before        | false
  in_future          | false
  across_leap        | false
  missed_leap        | false
  before_jump        | false
}

// Takes the operator's word that the date was right at `confirmed`. It's still right now, apart
// from any jump since.
pub fn LocalClock.confirm(
  edit self,
  schedule: Schedule,
  confirmed: Moment,
  now: Sample,
) -> Outcome {
  claim if result.is_accepted {
    @anchor == now and @confirmed == confirmed
  } else {
    identical(self, LocalClock { ..old self, history: @history, last_seen: @last_seen })
  }

  // The second that a leap repeats or skips never becomes the anchor.
  claim if result.is_accepted {
    every leap in schedule.leaps { (now.date - leap.midnight).abs() > 1s }
  }

  // No jump of the date since the operator's check is dropped from the error.
  claim @history.continues(old @history, now) or identical(@history, old @history)
  claim if result.is_accepted {
    @history.latest == now and @history.covers(confirmed, @unchecked_jump)
  }

  // Time only goes back for a date that's further behind than a leap could have left it.
  claim (old self).time(schedule, now).since_1970 <= @time(schedule, now).since_1970
    or is_set_back(old self, schedule, now)

  // Reading the file again says nothing new about a date that may have been changed since.
  if @last_seen == confirmed { return :seen_before }
  @last_seen = confirmed
  if confirmed > now.date { return :in_future }

  // A date that was right before a leap is a second off if the machine ignored it.
  if schedule.leaps.any(leap => is_during(leap, confirmed, now.date)) { return :across_leap }
  if @has_missed_leap(schedule, now) { return :missed_leap }
  @history.observe(now)
  @unchecked_jump = @history.jump_since(confirmed) else return :before_jump
  time = @time(schedule, now)
  behind = time.since_1970 - schedule.atomic(now.date).since_1970
  @held_at = if behind <= max_hold { time } else { none }
  @anchor = now
  @confirmed = confirmed
  if @unchecked_jump > date_history.resolution { :accepted_near_jump } else { :accepted }
}

spec fn is_set_back(clock: LocalClock, schedule: Schedule, now: Sample) -> Bool {
  clock.time(schedule, now).since_1970.micros() - schedule.atomic(now.date).since_1970.micros()
    > 2_000_000
}

// Whether a leap has passed since a confirmed anchor, and the date is nearer to having run straight
// through it than to having stepped. Taking that date would add the second all at once.
fn LocalClock.has_missed_leap(self, schedule: Schedule, now: Sample) -> Bool {
  leap_step = schedule.atomic(now.date).since_1970 - @counted(schedule, now).since_1970
  @confirmed is not none
    and (now.date - @expected_date(now)).abs() < 500ms
    and leap_step.abs() > 500ms
}

fn is_during(leap: Leap, from: Moment, to: Moment) -> Bool {
  from - leap.midnight < leap_margin and leap.midnight - to < leap_margin
}

// Served time doesn't run backward between two samples, whatever the date does between them.
pub proof fn never_runs_backward(
  clock: LocalClock,
  schedule: Schedule,
  first: Sample,
  next: Sample,
) {
  require first.steady <= next.steady
  claim schedule.smeared(clock.read(schedule, first).now)
    <= schedule.smeared(clock.read(schedule, next).now)

  smear.never_runs_backward(schedule, clock.time(schedule, first), clock.time(schedule, next))
}

// Nor does it run backward across a confirmation, unless that's of a date over two seconds behind.
pub fn never_runs_backward_when_confirmed(
  clock: LocalClock,
  schedule: Schedule,
  confirmed: Moment,
  first: Sample,
  now: Sample,
  next: Sample,
) -> ProofOnly<Bool> {
  claim if first.steady <= now.steady <= next.steady and not is_set_back(clock, schedule, now) {
    result
  }

  var after = copy clock
  _ = after.confirm(schedule, confirmed, now)
  earlier = clock.read(schedule, first).now
  later = after.read(schedule, next).now
  prove if earlier.since_1970 <= later.since_1970 {
    schedule.smeared(earlier) <= schedule.smeared(later)
  } by {
    smear.never_runs_backward(schedule, earlier, later)
  }

  proof_only(schedule.smeared(earlier) <= schedule.smeared(later))
}

// Nor across a restart, if the machine steps its date at each leap and the last reply wasn't ahead
// of the true time.
pub proof fn never_runs_backward_when_restarted(
  schedule: Schedule,
  last_reply: AtomicTime,
  true_time: AtomicTime,
  now: Sample,
  next: Sample,
) {
  require is_date_at(schedule, now.date, true_time)
  require last_reply.since_1970 <= true_time.since_1970, now.steady <= next.steady
  claim if LocalClock.start_at(schedule, now) is some(clock) {
    schedule.smeared(last_reply) <= schedule.smeared(clock.read(schedule, next).now)
  }

  if LocalClock.start_at(schedule, now) is some(clock) {
    smear.never_runs_backward(schedule, last_reply, clock.time(schedule, next))
  }
}

// A machine shows the last second before an inserted leap twice.
spec fn is_date_at(schedule: Schedule, date: Moment, time: AtomicTime) -> Bool {
  is_repeated = any leap in schedule.leaps {
    leap.kind is :inserted and 0 < leap.midnight.micros() - date.micros() <= 1_000_000
  }

  time == schedule.atomic(date) or (is_repeated and time == schedule.atomic(date).plus(1s))
}
