// Tells when a time is too close to a leap for the date to say which second it is.
import ./possible_leap { has_disputed_leap, is_possible, may_lack_leap }
import ./smear { Leap, Schedule }

// In microseconds, on either side of the leap's midnight.
pub const margin = 2_000_000

// Whether the leap is between two dates, or less than the margin outside them.
pub fn touches(leap: Leap, from: Moment, to: Moment) -> Bool {
  from.micros() - margin < leap.midnight.micros() < to.micros() + margin
}

pub fn touches_listed_leap(schedule: Schedule, from: Moment, to: Moment) -> Bool {
  claim result == any leap in schedule.leaps {
    from.micros() - 2_000_000 < leap.midnight.micros() < to.micros() + 2_000_000
  }

  schedule.leaps.any(leap => touches(leap, from, to))
}

// Whether a UTC time is less than two seconds from a leap, be it listed or possible.
pub fn is_near_any_leap(schedule: Schedule, time: Moment) -> Bool {
  claim result
    == ((any leap in schedule.leaps { (leap.midnight.micros() - time.micros()).abs() < 2_000_000 })
      or any midnight: Int {
        is_possible(schedule, midnight) and (midnight - time.micros()).abs() < 2_000_000
      })

  from = time.micros() - margin + 1
  to = time.micros() + margin - 1
  touches_listed_leap(schedule, time, time)
    or may_lack_leap(schedule, from, to)
    or has_disputed_leap(schedule, from, to)
}
