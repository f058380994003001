// Keeps time from this machine's clocks.
//
// The date repeats a second at a leap, so it's only read to set an anchor. From there the time is
// counted on the steady clock, which knows nothing of leaps.
import ./accuracy { Reading }
import ./smear { AtomicTime, Schedule }

// Both of the machine's clocks, read together.
pub data Sample { date: Moment, steady: MonotonicTime }

pub fn sample() -> Sample { Sample { steady: Clock.monotonic(), date: Clock.now() } }

pub type LocalClock { anchor: Sample }

pub fn LocalClock.new(now: Sample) -> LocalClock { LocalClock { anchor: now } }

fn LocalClock.time(self, schedule: Schedule, now: Sample) -> AtomicTime {
  schedule.atomic(@anchor.date).plus(now.steady - @anchor.steady)
}

pub fn LocalClock.read(self, schedule: Schedule, now: Sample) -> Reading {
  Reading { now: @time(schedule, now), confirmed: none }
}

// Served time doesn't run backward between two samples, whatever the date does between them.
pub proof fn never_runs_backward(
  clock: LocalClock,
  schedule: Schedule,
  first: Sample,
  next: Sample,
) {
  require first.steady <= next.steady
  claim schedule.smeared(clock.read(schedule, first).now)
    <= schedule.smeared(clock.read(schedule, next).now)

  smear.never_runs_backward(schedule, clock.time(schedule, first), clock.time(schedule, next))
}
