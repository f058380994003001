// Keeps time from an upstream's good answers.
//
// The server's own clock is counted on the steady clock, and so is the upstream's time, from its
// last good answer. The gap between the two is in the error until it has been closed.
import ./accuracy { Reading, Upstream }
import ./exchange { Measurement }
import ./local_clock { LocalClock, Sample }
import ./smear { AtomicTime, Schedule }

// A larger gap than this isn't slewed.
const max_slewed_gap = 2s

// It takes this many microseconds to close one of the gap, so 500 are closed in a second.
const slew_ratio = 2000

// The time only steps if this many answers in a row show large gaps, which differ by at most this.
const answers_to_step = 3
const max_disagreement = 1s

pub shared port Followed = UpstreamClock { read, observe, follow }

// How the clock runs from one good answer until the next.
type Course {
  answer: Measurement,
  began: MonotonicTime,
  start: AtomicTime,     // the count when it began
  held_at: AtomicTime?,  // time stands still here until the count catches up
}

// How far the count was ahead of the upstream's time when the answer was taken.
fn Course.gap(self) -> Duration { @start.since_1970 - @answer.time_at(@began).since_1970 }

fn Course.is_slewed(self) -> Bool { @gap().abs() <= max_slewed_gap }

fn Course.counted(self, steady: MonotonicTime) -> AtomicTime {
  elapsed = steady - @began
  reach = if @is_slewed() { elapsed / slew_ratio } else { 0s }
  @start.plus(elapsed - max(-reach, min(@gap(), reach)))
}

fn Course.time(self, steady: MonotonicTime) -> AtomicTime {
  counted = @counted(steady)
  if @held_at is some(held) and held.since_1970 > counted.since_1970 { held } else { counted }
}

pub type UpstreamClock {
  address: u32,
  // This is never confirmed. It keeps the time until the first good answer, and from then on it
  // only measures the jumps of the date, since the request that got the last one.
  machine: LocalClock,
  course: Course? = none,
  large_gaps: List<Duration> = [],  // those of the latest answers, since a small gap or a step
}

pub fn UpstreamClock.new(address: u32, take machine: LocalClock) -> UpstreamClock {
  UpstreamClock { address, machine }
}

pub fn UpstreamClock.read(self, schedule: Schedule, now: Sample) -> Reading {
  course = @course else return Reading { now: @machine.time(schedule, now), confirmed: none }
  time = course.time(now.steady)
  gap = time.since_1970 - course.answer.time_at(now.steady).since_1970
  Reading {
    now: time,
    confirmed: course.answer.time,
    jump: @machine.jump(schedule, now),
    doubt: course.answer.error + gap.abs(),
    upstream: Upstream {
      address: @address,
      stratum: course.answer.stratum,
      age: now.steady - course.answer.sent.steady,
      taken_at: course.time(course.began),
    },
  }
}

// Has to be called every second or so, to learn when the date steps for a leap.
pub fn UpstreamClock.observe(edit self, schedule: Schedule, now: Sample) {
  @machine.observe(schedule, now)
}

// What an answer did to the time. A duration is how far ahead the upstream was.
pub type Change = set(Duration) | stepped(Duration) | kept

// Takes a good answer in place of the last.
pub fn UpstreamClock.follow(
  edit self,
  schedule: Schedule,
  answer: Measurement,
  now: Sample,
) -> Change {
  time = @read(schedule, now).now
  @machine = LocalClock(answer.sent)
  level = Course { answer, began: now.steady, start: answer.time_at(now.steady), held_at: none }
  ahead = level.start.since_1970 - time.since_1970
  last = @course else {
    @course = Course { ..level, held_at: if -ahead <= local_clock.max_hold { time } else { none } }
    return :set(ahead)
  }

  kept = Course { ..level, start: last.counted(now.steady), held_at: last.held_at }
  @large_gaps = if kept.is_slewed() {
    []
  } else {
    @large_gaps.last_items(answers_to_step - 1) + [kept.gap()]
  }

  if @large_gaps.size == answers_to_step and agree(@large_gaps) {
    @course = level
    @large_gaps = []
    return :stepped(ahead)
  }

  @course = kept
  :kept
}

fn agree(gaps: [Duration]) -> Bool {
  gaps.all(one => gaps.all(other => one - other <= max_disagreement))
}
