// Keeps time from an upstream's good answers.
//
// The server's own clock is counted on the steady clock, and so is the upstream's time, from its
// last good answer. The gap between the two is in the error until it has been closed.
import ./accuracy { Policy, Reading, Upstream }
import ./clocks { Sample }
import ./count { Count }
import ./exchange { Measurement }
import ./jump_meter { JumpMeter }
import ./near_leap
import ./smear { AtomicTime, Schedule }
import ./standstill { Standstill, not_held }
import ./startup { Start }

// A larger gap than this isn't slewed.
const max_slewed_gap = 2s

// It takes this many microseconds to close one of the gap, so 500 are closed in a second.
const slew_ratio = 2000

// The time only steps if this many answers in a row show large gaps, which differ by at most this.
const answers_to_step = 3
const max_disagreement = 1s

pub shared port Followed = UpstreamClock { read, observe, follow, change_list }

// How the clock runs from one good answer until the next.
type Course {
  answer: Measurement,
  began: MonotonicTime,
  start: AtomicTime,  // the count when it began
  standstill: Standstill,
}

// How far the count was ahead of the upstream's time when the answer was taken.
fn Course.gap(self) -> Duration { @start.since_1970 - @answer.time_at(@began).since_1970 }

fn Course.is_slewed(self) -> Bool { @gap().abs() <= max_slewed_gap }

fn Course.counted(self, steady: MonotonicTime) -> AtomicTime {
  elapsed = steady - @began
  reach = if @is_slewed() { elapsed / slew_ratio } else { 0s }
  @start.plus(elapsed - max(-reach, min(@gap(), reach)))
}

fn Course.time(self, steady: MonotonicTime) -> AtomicTime { @standstill.time(@counted(steady)) }

// The same course under `next`. Returns none if that would move the time.
fn Course.carried_over(self, schedule: Schedule, next: Schedule, now: Sample) -> Course? {
  // After a sleep, a leap may lie between the count and the answer, so each has its own shift.
  shift = schedule.shift_to(next, @start)
  answer_shift = next.atomic(@answer.date).since_1970 - schedule.atomic(@answer.date).since_1970
  carried = Course {
    ..self,
    answer: Measurement { ..@answer, time: @answer.time.plus(answer_shift) },
    start: @start.plus(shift),
    standstill: @standstill.plus(shift),
  }

  if next.smeared(carried.time(now.steady)) != schedule.smeared(@time(now.steady)) { return none }
  carried
}

// The time is counted from the machine's date, until the first good answer sets it.
type Timekeeper = counting(Count) | following(Course)

pub type UpstreamClock {
  address: u32,
  keeper: Timekeeper,
  jumps: JumpMeter,                 // since the start, or the last good answer's request
  large_gaps: List<Duration> = [],  // those of the latest answers, since a small gap or a step
}

pub fn UpstreamClock.new(address: u32, start: Start) -> UpstreamClock {
  UpstreamClock { address, keeper: :counting(Count(start.anchor)), jumps: start.jumps }
}

pub fn UpstreamClock.read(self, schedule: Schedule, now: Sample) -> Reading {
  claim result.confirmed
    == if @keeper is :following(course) { some(course.answer.time) } else { none }

  // An answer from close to a leap doesn't count under a list that has it, whenever that list came.
  claim result.touches_listed_leap
    == (@keeper is :following(course) and any leap in schedule.leaps {
      (leap.midnight.micros() - course.answer.date.micros()).abs() < 2_000_000
    })

  course = match @keeper {
    :counting(count) => return Reading { now: count.time(schedule, now), confirmed: none }
    :following(course) => course
  }

  date = course.answer.date
  time = course.time(now.steady)
  gap = time.since_1970 - course.answer.time_at(now.steady).since_1970
  Reading {
    now: time,
    confirmed: course.answer.time,
    jump: @jumps.jump(schedule, now),
    doubt: course.answer.error + gap.abs(),
    upstream: Upstream {
      address: @address,
      stratum: course.answer.stratum,
      age: now.steady - course.answer.sent.steady,
      taken_at: course.time(course.began),
    },
    touches_listed_leap: near_leap.touches_listed_leap(schedule, date, date),
  }
}

// Has to be called every second or so, to learn when the date steps for a leap.
pub fn UpstreamClock.observe(edit self, schedule: Schedule, now: Sample) {
  @jumps.observe(schedule, now)
}

// What an answer did to the time. A duration is how far ahead the upstream was.
pub type Change = set(Duration) | stepped(Duration) | kept

// Takes a good answer in place of the last.
pub fn UpstreamClock.follow(
  edit self,
  schedule: Schedule,
  answer: Measurement,
  now: Sample,
) -> Change {
  claim never panics
  claim @keeper is :following(course) and course.answer == answer and course.began == now.steady
  claim (result is :set(_)) == (old @keeper is :counting(_))

  // Once the time is set, an answer only moves it if the caller is told of a step.
  claim if result is :kept {
    @read(schedule, now).now == (old self).read(schedule, now).now
  }

  // The first answer sets the time, but leaves it standing if it's up to two seconds behind.
  claim if result is :set(_) {
    served = (old self).read(schedule, now).now
    behind = served.since_1970 - answer.time_at(now.steady).since_1970
    @read(schedule, now).now == if 0s < behind <= 2s { served } else { answer.time_at(now.steady) }
  }

  // A step takes three answers in a row whose gaps are large and agree, and goes to the third.
  claim if (old @keeper) is :following(last) {
    gap = last.counted(now.steady).since_1970 - answer.time_at(now.steady).since_1970
    gaps = (old @large_gaps).last_items(2) + [gap]
    is_step = gap.abs() > 2s and gaps.size == 3 and every one in gaps {
      every other in gaps { one - other <= 1s }
    }

    (result is :stepped(_)) == is_step
      and @large_gaps == if is_step or gap.abs() <= 2s { [] } else { gaps }
  }

  claim if result is :stepped(_) { @read(schedule, now).now == answer.time_at(now.steady) }

  time = @read(schedule, now).now
  @jumps = JumpMeter(answer.sent)
  level = Course {
    answer,
    began: now.steady,
    start: answer.time_at(now.steady),
    standstill: not_held,
  }

  ahead = level.start.since_1970 - time.since_1970
  :following(last) = @keeper else {
    @keeper = :following(Course { ..level, standstill: Standstill(time, level.start) })
    return :set(ahead)
  }

  kept = Course { ..level, start: last.counted(now.steady), standstill: last.standstill }
  @large_gaps = if kept.is_slewed() {
    []
  } else {
    @large_gaps.last_items(answers_to_step - 1) + [kept.gap()]
  }

  if @large_gaps.size == answers_to_step and agree(@large_gaps) {
    @keeper = :following(level)
    @large_gaps = []
    return :stepped(ahead)
  }

  @keeper = :following(kept)
  :kept
}

fn agree(gaps: [Duration]) -> Bool {
  gaps.all(one => gaps.all(other => one - other <= max_disagreement))
}

// Carries the clock over from `schedule` to `next`. Returns false if that would move a time that an
// answer has set, or before then, if the count would refuse.
pub fn UpstreamClock.change_list(
  edit self,
  schedule: Schedule,
  next: Schedule,
  now: Sample,
) -> Bool {
  claim if not result { identical(self, old self) }

  // A new list never turns the time back, and doesn't move it at all once it has been set.
  claim if result {
    before = schedule.smeared((old self).read(schedule, now).now)
    after = next.smeared(@read(next, now).now)
    if @keeper is :counting(_) { after >= before } else { after == before }
  }

  claim if next.leaps == schedule.leaps and next.window == schedule.window { result }

  // It's never a confirmation: the last answer keeps its age and its error.
  claim (@keeper is :counting(_)) == (old @keeper is :counting(_))
    and @large_gaps == old @large_gaps
  claim if @keeper is :following(kept) and (old @keeper) is :following(last) {
    kept.began == last.began
      and kept.answer == Measurement { ..last.answer, time: kept.answer.time }
  }

  @keeper = match @keeper {
    :counting(count) => :counting(count.carried_over(schedule, next, now) else return false)
    :following(course) => :following(course.carried_over(schedule, next, now) else return false)
  }

  @jumps.forget_unlisted_steps(next)
  true
}

// Arithmetic on times is clamped, so the claims below are for times within 4,000 years of 1970.
spec fn Course.is_in_range(self, steady: MonotonicTime) -> Bool {
  @start.since_1970.micros().abs() <= 1 << 57
    and @answer.time.since_1970.micros().abs() <= 1 << 57
    and (@standstill.at else @start).since_1970.micros().abs() <= 1 << 57
    and @answer.error.micros().abs() <= 1 << 57
    and @answer.sent.steady <= @began <= steady
    and (steady - @answer.sent.steady).micros() <= 1 << 57
}

// Between two answers, served time doesn't run backward, whatever the date does.
pub proof fn never_runs_backward(
  clock: UpstreamClock,
  schedule: Schedule,
  first: Sample,
  next: Sample,
) {
  require first.steady <= next.steady
  require if clock.keeper is :following(course) { course.began <= first.steady }
  claim schedule.smeared(clock.read(schedule, first).now)
    <= schedule.smeared(clock.read(schedule, next).now)

  smear.never_runs_backward(
    schedule,
    clock.read(schedule, first).now,
    clock.read(schedule, next).now,
  )
}

// Once it's moving, it neither jumps nor stops: it keeps within 500 microseconds a second of the
// steady clock.
pub proof fn runs_evenly(clock: UpstreamClock, schedule: Schedule, first: Sample, next: Sample) {
  require clock.keeper is :following(course)
    and course.is_in_range(next.steady)
    and course.began <= first.steady <= next.steady
    and clock.read(schedule, first).now != course.standstill.at
  claim {
    elapsed = (next.steady - first.steady).micros()
    served = clock.read(schedule, next).now.since_1970 - clock.read(schedule, first).now.since_1970
    (served.micros() - elapsed).abs() <= (elapsed * 500).ceil_div(1_000_000)
  }
}

// A gap of up to two seconds shrinks at just that rate until it's gone, and a larger one stays.
pub proof fn closes_small_gaps(clock: UpstreamClock, schedule: Schedule, now: Sample) {
  claim if clock.keeper is :following(course) and course.is_in_range(now.steady) {
    time = clock.read(schedule, now).now
    gap = course.gap().micros()
    left = (time.since_1970 - course.answer.time_at(now.steady).since_1970).micros()
    closed = if gap.abs() <= 2_000_000 {
      (now.steady - course.began).micros() * 500 / 1_000_000
    } else {
      0
    }

    time == course.standstill.at
      or left == if gap > 0 { max(gap - closed, 0) } else { min(gap + closed, 0) }
  }
}

// If the last good answer was true, and the steady clock has kept within the drift since it was
// asked for, the time is within its error of the truth. `asked`, `answered` and `truth` are the
// true times at which the request left, at which its answer arrived, and now.
pub proof fn is_within_its_error(
  clock: UpstreamClock,
  schedule: Schedule,
  policy: Policy,
  now: Sample,
  asked: Int,
  answered: Int,
  truth: Int,
) {
  claim if clock.keeper is :following(course)
      and course.is_in_range(now.steady)
      and course.answer.is_true_of(asked, answered) {
    since_asked = (now.steady - course.answer.sent.steady).micros()
    since_answered = since_asked - course.answer.round_trip.micros()
    reading = clock.read(schedule, now)
    if since_answered >= 0
        and is_within_drift(policy, since_asked, truth - asked)
        and is_within_drift(policy, since_answered, truth - answered) {
      (reading.now.since_1970.micros() - truth).abs() * 1_000_000 <= policy.exact_error(reading)
    }
  }
}

spec fn is_within_drift(policy: Policy, counted: Int, real: Int) -> Bool {
  (real - counted).abs() * 1_000_000 <= counted * policy.drift
}
