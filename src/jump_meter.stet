// Measures how far the machine's date has jumped since an anchor.
//
// The two clocks part when the date is set, or when the machine sleeps and the steady clock stops.
// Either could be the wrong one, so the gap counts as error, apart from the step for each leap.
import ./clocks { Sample }
import ./near_leap
import ./smear { Leap, Schedule }

// A jump of the date that's this close to a leap's second is taken to be the step for it.
const step_tolerance = 100ms

pub type JumpMeter {
  pub readonly anchor: Sample,
  pub readonly latest: Sample,
  pub readonly stepped: List<Leap>,  // the leaps for which the date has stepped since the anchor
}

pub fn JumpMeter.new(anchor: Sample) -> JumpMeter {
  JumpMeter { anchor, latest: anchor, stepped: [] }
}

pub fn JumpMeter.jump(self, schedule: Schedule, now: Sample) -> Duration {
  claim @is_whole_jump(result, schedule, now)

  newest = @new_step(schedule, now)?.kind.seconds else 0
  now.date - @expected_date(now) + (@stepped.sum(leap => leap.kind.seconds) + newest) * 1s
}

// Has to be called every second or so, to learn when the date steps for a leap.
pub fn JumpMeter.observe(edit self, schedule: Schedule, now: Sample) {
  claim @anchor == old @anchor and @latest == now
  claim @has_only_real_steps(old self, schedule, now)

  now.check_follows(@latest)
  if @new_step(schedule, now) is some(leap) { @stepped.push(leap) }
  @latest = now
}

// A step of the date for a leap that's no longer listed is a jump like any other.
pub fn JumpMeter.forget_unlisted_steps(edit self, schedule: Schedule) {
  @stepped.retain(leap => schedule.leaps.has(leap))
}

// What the date would be if nothing had stepped it since the anchor.
fn JumpMeter.expected_date(self, now: Sample) -> Moment {
  @anchor.date + (now.steady - @anchor.steady)
}

// The leap for which the date has stepped since the last sample. A machine may do that on time,
// late or never, so a step is known by its size.
fn JumpMeter.new_step(self, schedule: Schedule, now: Sample) -> Leap? {
  change = now.change_since(@latest)
  reached = max(now.date - change * 1us, @expected_date(now))
  schedule.leaps.first_where(
    leap => (change + leap.kind.seconds * 1_000_000).abs() <= step_tolerance.micros()
      and near_leap.touches(leap, @anchor.date, reached)
      and not @stepped.has(leap)
  )
}

// Arithmetic on times is clamped, so the claims are for dates within 4,000 years of 1970.
pub spec fn JumpMeter.is_in_range(self, now: Sample) -> Bool {
  @anchor.date.micros().abs() <= 1 << 57
    and now.date.micros().abs() <= 1 << 57
    and 0 <= (now.steady - @anchor.steady).micros() <= 1 << 57
    and @stepped.size <= smear.max_leaps
}

// Whether `jump` has all that the date has jumped since the anchor, but for the step for each leap.
pub spec fn JumpMeter.is_whole_jump(self, jump: Duration, schedule: Schedule, now: Sample) -> Bool {
  if @is_in_range(now) {
    steps = 1_000_000 * @stepped.sum(leap => leap.kind.seconds)
    excused = jump.micros() - moved(@anchor, now) - steps
    excused == 0 or any leap in schedule.leaps {
      @is_step_for(leap, now) and excused == 1_000_000 * leap.kind.seconds
    }
  }
}

// Whether this has the steps that `before` had, and at most the one that `now` shows.
pub spec fn JumpMeter.has_only_real_steps(
  self,
  before: JumpMeter,
  schedule: Schedule,
  now: Sample,
) -> Bool {
  if before.is_in_range(now) {
    @stepped == before.stepped or any leap in schedule.leaps {
      before.is_step_for(leap, now) and @stepped == before.stepped + [leap]
    }
  }
}

// The leap is due by one of the clocks and has had no step yet, and since the last sample the date
// has jumped by its second, to within a tenth.
spec fn JumpMeter.is_step_for(self, leap: Leap, now: Sample) -> Bool {
  until_leap = leap.midnight.micros() - @anchor.date.micros()
  elapsed = (now.steady - @anchor.steady).micros()
  -2_000_000 < until_leap < elapsed + max(moved(@anchor, @latest), 0) + 2_000_000
    and not @stepped.has(leap)
    and (moved(@latest, now) + 1_000_000 * leap.kind.seconds).abs() <= 100_000
}

// How far the date has moved against the steady clock, in microseconds.
spec fn moved(from: Sample, to: Sample) -> Int {
  to.date.micros() - from.date.micros() - (to.steady - from.steady).micros()
}
