// Spreads leap seconds over their windows. Times here are microseconds since 1970.

const second = 1_000_000
pub const max_leaps = 1_000_000

// A time on a scale that counts every second, and so never repeats or skips one. It's ahead of UTC
// by the listed leaps so far.
pub data AtomicTime { since_1970: Duration }

pub fn AtomicTime.plus(self, elapsed: Duration) -> AtomicTime {
  AtomicTime { since_1970: @since_1970 + elapsed }
}

pub type Micros = Int where -(1 << 61) <= it <= 1 << 61

// A window has to be longer than the second that a leap may take out of it.
pub type WindowSeconds = Int where 2 <= it <= 365 * 86_400

pub table Kind | seconds: Int {
  inserted     | 1
  deleted      | -1
}

// `midnight` is the end of the day that gains or loses the second.
pub data Leap { midnight: Moment, kind: Kind }

fn Leap.start(self, window: WindowSeconds) -> Int { @midnight.micros() - window * (second / 2) }

fn Leap.end(self, window: WindowSeconds) -> Int { @midnight.micros() + window * (second / 2) }

pub proof fn window_is_centered(leap: Leap, window: WindowSeconds) {
  claim leap.end(window) - leap.start(window) == window * 1_000_000
  claim leap.end(window) - leap.midnight.micros() == leap.midnight.micros() - leap.start(window)
}

// Takes this leap out of a time, a little more with each moment of its window. A window that serves
// 86,400 seconds around an inserted one really lasts 86,401, and each takes an equal share.
fn Leap.bend(self, window: WindowSeconds, time: Micros) -> Int {
  claim time - second <= result <= time + second

  real_seconds = window + @kind.seconds
  elapsed = time - @start(window)

  // Each reply goes through every leap, so only the one that's under way pays for a division.
  if elapsed <= 0 { return time }
  if elapsed >= real_seconds * second { return time - @kind.seconds * second }
  time - @kind.seconds * (elapsed / real_seconds)
}

pub type Schedule {
  pub readonly leaps: List<Leap>,
  pub readonly window: WindowSeconds,
  pub readonly expires: Moment?,  // from then on, there may be leaps that aren't listed
  // A newer list that can't be taken yet. Nothing of it is smeared, but it may be the right one.
  pub readonly waiting: Frozen<Schedule>? = none,
}
  claim @leaps.size <= max_leaps
  claim are_apart(@leaps, @window)

spec fn are_apart(leaps: [Leap], window: WindowSeconds) -> Bool {
  every i in 1..leaps.size { leaps[i - 1].end(window) <= leaps[i].start(window) }
}

pub type BadSchedule = too_many_leaps | overlap(Moment)

BadSchedule is Shown {
  fn text(self) -> LogLine {
    match self {
      :too_many_leaps => "there are more than {max_leaps} leap seconds"
      :overlap(midnight) => "the window of the leap at {midnight} overlaps the one before it"
    }
  }
}

pub fn Schedule.new(leaps: [Leap], window: WindowSeconds, expires: Moment? = none) -> Schedule
    fails BadSchedule {
  claim succeeds == (leaps.size <= max_leaps and are_apart(leaps, window))
  claim if succeeds {
    result.leaps == leaps and result.window == window and result.expires == expires
  }

  if leaps.size > max_leaps { fail :too_many_leaps }
  for i in 1..leaps.size {
    if leaps[i - 1].end(window) > leaps[i].start(window) { fail :overlap(leaps[i].midnight) }
  }

  Schedule { leaps, window, expires }
}

pub fn Schedule.with_waiting(self, take next: Frozen<Schedule>?) -> Schedule {
  Schedule { ..self, waiting: next }
}

// The time to serve. No window overlaps another, so at most one leap is partly taken out.
pub fn Schedule.smeared(self, time: AtomicTime) -> Micros {
  claim result == bent(@leaps, @window, time.since_1970.micros())

  var served = time.since_1970.micros()
  for leap in @leaps { served = leap.bend(@window, served) }

  served
}

// Converts a reading of a UTC clock. An inserted second reads the same as the one before it, and
// this takes such a reading for the earlier of the two.
pub fn Schedule.atomic(self, utc: Moment) -> AtomicTime {
  claim result.since_1970.micros() == utc.micros() + gained_by(@leaps, utc.micros())

  AtomicTime { since_1970: (utc.micros() + @lead(utc.micros())) * 1us }
}

// How far atomic time is ahead of UTC.
fn Schedule.lead(self, utc: Int) -> Int {
  claim result == gained_by(@leaps, utc) and result.abs() <= max_leaps * second

  var micros = 0
  for leap in @leaps {
    if leap.midnight.micros() <= utc { micros += leap.kind.seconds * second }
  }

  micros
}

// What to add to an atomic time for it to be the same UTC under `next`, which may have other leaps
// before it.
pub fn Schedule.shift_to(self, next: Schedule, time: AtomicTime) -> Duration {
  utc = @utc(time)
  (next.lead(utc) - @lead(utc)) * 1us
}

// The time with no smear. It's UTC, but for the second on either side of each leap.
pub fn Schedule.utc(self, time: AtomicTime) -> Micros {
  claim result == bent(@leaps, 2, time.since_1970.micros())

  var micros = time.since_1970.micros()
  for leap in @leaps { micros = leap.bend(2, micros) }

  micros
}

spec fn gained_by(leaps: [Leap], utc: Int) -> Int {
  leaps.sum(leap => if leap.midnight.micros() <= utc { leap.kind.seconds * second } else { 0 })
}

spec fn gained(leaps: [Leap]) -> Int { leaps.sum(leap => leap.kind.seconds * second) }

spec fn bent_once(leap: Leap, window: WindowSeconds, time: Int) -> Int {
  if time <= leap.start(window) { return time }
  if time - leap.kind.seconds * second >= leap.end(window) {
    return time - leap.kind.seconds * second
  }

  time - leap.kind.seconds * ((time - leap.start(window)) / (window + leap.kind.seconds))
}

spec fn bent(leaps: [Leap], window: WindowSeconds, time: Int) -> Int {
  last = leaps.last() else return time
  bent_once(last, window, bent(leaps[..leaps.size - 1], window, time))
}

// Served time never runs backward, whatever the leaps and the window.
pub proof fn never_runs_backward(schedule: Schedule, earlier: AtomicTime, later: AtomicTime) {
  require earlier.since_1970 <= later.since_1970
  claim schedule.smeared(earlier) <= schedule.smeared(later)

  bending_keeps_order(
    schedule.leaps,
    schedule.window,
    earlier.since_1970.micros(),
    later.since_1970.micros(),
  )
}

proof fn bending_keeps_order(leaps: [Leap], window: WindowSeconds, earlier: Int, later: Int) {
  require earlier <= later
  claim bent(leaps, window, earlier) <= bent(leaps, window, later)

  if leaps.size > 0 {
    bending_keeps_order(leaps[..leaps.size - 1], window, earlier, later)
  }
}

// Outside every window, served time is exactly UTC.
pub proof fn is_utc_outside_windows(schedule: Schedule, utc: Moment) {
  require is_outside(schedule.leaps, schedule.window, utc.micros())
  claim schedule.smeared(schedule.atomic(utc)) == utc.micros()

  bending_undoes_leaps(schedule.leaps, schedule.window, utc.micros())
}

pub proof fn utc_undoes_atomic(schedule: Schedule, utc: Moment) {
  require is_outside(schedule.leaps, 2, utc.micros())
  claim schedule.utc(schedule.atomic(utc)) == utc.micros()

  bending_undoes_leaps(schedule.leaps, 2, utc.micros())
}

spec fn is_outside(leaps: [Leap], window: WindowSeconds, utc: Int) -> Bool {
  every leap in leaps { utc <= leap.start(window) or leap.end(window) <= utc }
}

proof fn bending_undoes_leaps(leaps: [Leap], window: WindowSeconds, utc: Int) {
  require are_apart(leaps, window), is_outside(leaps, window, utc)
  claim bent(leaps, window, utc + gained_by(leaps, utc)) == utc

  if leaps.last() is some(last) {
    if utc <= last.start(window) {
      bending_undoes_leaps(leaps[..leaps.size - 1], window, utc)
    } else {
      past_windows_are_whole(leaps, window, utc)
    }
  }
}

proof fn past_windows_are_whole(leaps: [Leap], window: WindowSeconds, utc: Int) {
  require are_apart(leaps, window)
  require if leaps.last() is some(last) { last.end(window) <= utc }
  claim gained_by(leaps, utc) == gained(leaps)
  claim bent(leaps, window, utc + gained(leaps)) == utc

  if leaps.last() is some(last) {
    earlier = leaps[..leaps.size - 1]
    past_windows_are_whole(earlier, window, utc)
    past_windows_are_whole(earlier, window, utc + last.kind.seconds * second)
  }
}

// Inside a window, the part of the second that's been taken out is the part of the window that has
// really gone by, rounded down to a microsecond.
pub proof fn is_even_inside_a_window(
  schedule: Schedule,
  index: Size,
  start: Moment,
  gone: Duration,
) {
  require index < schedule.leaps.size
  require start.micros() == schedule.leaps[index].start(schedule.window)
  require 0 <= gone.micros() <= (schedule.window + schedule.leaps[index].kind.seconds) * second
  claim {
    change = schedule.leaps[index].kind.seconds
    schedule.smeared(schedule.atomic(start).plus(gone))
      == start.micros() + gone.micros() - change * (gone.micros() / (schedule.window + change))
  }

  only_one_leap_bends(schedule.leaps, schedule.window, index, gone.micros())
}

proof fn only_one_leap_bends(leaps: [Leap], window: WindowSeconds, index: Int, gone: Int) {
  require are_apart(leaps, window), 0 <= index < leaps.size
  require 0 <= gone <= (window + leaps[index].kind.seconds) * second
  claim leaps[index].end(window) <= leaps[leaps.size - 1].end(window)
  claim {
    start = leaps[index].start(window)
    bent(leaps, window, start + gained_by(leaps, start) + gone)
      == bent_once(leaps[index], window, start + gone)
  }

  earlier = leaps[..leaps.size - 1]
  if index < earlier.size {
    only_one_leap_bends(earlier, window, index, gone)
  } else {
    past_windows_are_whole(earlier, window, leaps[index].start(window) + gone)
  }
}
