// Keeps time from this machine's clocks.
//
// The date repeats a second at a leap, so it only sets an anchor, at the start and at each
// confirmation. From there the time is counted on the steady clock, which knows nothing of leaps.
import ./accuracy { Reading }
import ./smear { AtomicTime, Leap, Schedule }

// This close to a leap, the date doesn't tell which second it is.
const leap_margin = 2s

pub shared port Machine = LocalClock { read, confirm }

// Both of the machine's clocks, read together.
pub data Sample { date: Moment, steady: MonotonicTime }

pub fn sample() -> Sample { Sample { steady: Clock.monotonic(), date: Clock.now() } }

pub type LocalClock {
  anchor: Sample,
  confirmed: Moment? = none,
  last_seen: Moment? = none,  // the latest confirmation, even if it was ignored
}

pub fn LocalClock.new(now: Sample) -> LocalClock { LocalClock { anchor: now } }

fn LocalClock.time(self, schedule: Schedule, now: Sample) -> AtomicTime {
  schedule.atomic(@anchor.date).plus(now.steady - @anchor.steady)
}

pub fn LocalClock.read(self, schedule: Schedule, now: Sample) -> Reading {
  Reading {
    now: @time(schedule, now),
    confirmed: @confirmed.map(date => schedule.atomic(date)),
    jump: @jump(schedule, now),
  }
}

// What the date would be if nothing had stepped it since the anchor.
fn LocalClock.expected_date(self, now: Sample) -> Moment {
  @anchor.date + (now.steady - @anchor.steady)
}

// The two clocks part when the date is set, or when the machine sleeps and the steady clock stops.
// Either could be the wrong one, so the gap counts as error. A listed leap excuses up to a second
// in its own direction, since a machine may step its date for it or ignore it.
fn LocalClock.jump(self, schedule: Schedule, now: Sample) -> Duration {
  expected = @expected_date(now)
  var earliest = expected, latest = expected
  for leap in schedule.leaps {
    if not is_during(leap, @anchor.date, expected) { continue }
    match leap.kind {
      :inserted => earliest -= 1s
      :deleted => latest += 1s
    }
  }

  if now.date < earliest { now.date - earliest } else { max(now.date - latest, 0s) }
}

pub type Outcome = accepted | seen_before | in_future | across_leap | missed_leap

// Takes the operator's word that the date was right at `confirmed`, and so is right now.
pub fn LocalClock.confirm(
  edit self,
  schedule: Schedule,
  confirmed: Moment,
  now: Sample,
) -> Outcome {
  claim if result is :accepted {
    @anchor == now and @confirmed == confirmed
  } else {
    @anchor == old @anchor and @confirmed == old @confirmed
  }

  // The second that a leap repeats or skips never becomes the anchor.
  claim if result is :accepted {
    every leap in schedule.leaps { (now.date - leap.midnight).abs() > 1s }
  }

  // Reading the file again says nothing new about a date that may have been changed since.
  if @last_seen == confirmed { return :seen_before }
  @last_seen = confirmed
  if confirmed > now.date { return :in_future }

  // A date that was right before a leap is a second off if the machine ignored it.
  if schedule.leaps.any(leap => is_during(leap, confirmed, now.date)) { return :across_leap }
  if @has_missed_leap(schedule, now) { return :missed_leap }
  @anchor = now
  @confirmed = confirmed
  :accepted
}

// Whether a leap has passed since a confirmed anchor, and the date is nearer to having run straight
// through it than to having stepped. Taking that date would add the second all at once.
fn LocalClock.has_missed_leap(self, schedule: Schedule, now: Sample) -> Bool {
  leap_step = schedule.atomic(now.date).since_1970 - @time(schedule, now).since_1970
  @confirmed is not none
    and (now.date - @expected_date(now)).abs() < 500ms
    and leap_step.abs() > 500ms
}

fn is_during(leap: Leap, from: Moment, to: Moment) -> Bool {
  from - leap.midnight < leap_margin and leap.midnight - to < leap_margin
}

// Served time doesn't run backward between two samples, whatever the date does between them.
pub proof fn never_runs_backward(
  clock: LocalClock,
  schedule: Schedule,
  first: Sample,
  next: Sample,
) {
  require first.steady <= next.steady
  claim schedule.smeared(clock.read(schedule, first).now)
    <= schedule.smeared(clock.read(schedule, next).now)

  smear.never_runs_backward(schedule, clock.time(schedule, first), clock.time(schedule, next))
}
