// Counts the time on from the machine's date.
//
// The date repeats a second at a leap, so it only sets an anchor. From there the time is counted on
// the steady clock, which knows nothing of leaps.
import ./clocks { Sample }
import ./smear { AtomicTime, Schedule }
import ./standstill { Standstill, not_held }

pub type Count { pub readonly anchor: Sample, standstill: Standstill }

pub fn Count.new(anchor: Sample) -> Count { Count { anchor, standstill: not_held } }

pub fn Count.counted(self, schedule: Schedule, now: Sample) -> AtomicTime {
  schedule.atomic(@anchor.date).plus(now.steady - @anchor.steady)
}

// The time to serve, which is ahead of the count while it stands still.
pub fn Count.time(self, schedule: Schedule, now: Sample) -> AtomicTime {
  @standstill.time(@counted(schedule, now))
}

// Counts from the present date instead.
pub fn Count.anchored_at(self, schedule: Schedule, now: Sample) -> Count {
  Count { anchor: now, standstill: Standstill(@time(schedule, now), schedule.atomic(now.date)) }
}

// The same count under `next`. Returns none if that would turn the time back, or make it jump into
// the middle of a smear.
pub fn Count.carried_over(self, schedule: Schedule, next: Schedule, now: Sample) -> Count? {
  shift = next.atomic(@anchor.date).since_1970 - schedule.atomic(@anchor.date).since_1970
  carried = Count { ..self, standstill: @standstill.plus(shift) }
  time = carried.time(next, now)
  before = schedule.smeared(@time(schedule, now))
  after = next.smeared(time)
  if after < before or (after > before and after != next.utc(time)) { return none }
  carried
}
