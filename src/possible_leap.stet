// The leaps that an expired list may lack. No confirmation vouches for the time across one.
import ./accuracy { Reading }
import ./half_year
import ./smear { Schedule }

// This close to a leap, in microseconds, the date doesn't tell which second it is.
const margin = 2_000_000

pub const lapse_message: Literal =
  "the confirmation lapsed because the list has expired, and may lack a leap second"

spec fn is_possible(schedule: Schedule, midnight: Int) -> Bool {
  half_year.is_start(midnight)
    and schedule.expires is some(expiry)
    and expiry.micros() <= midnight
    and every leap in schedule.leaps { leap.midnight.micros() != midnight }
}

// Whether a possible leap has come since a confirmation, or is near either end of that time.
pub fn has_lapsed(schedule: Schedule, reading: Reading) -> Bool {
  claim result == any midnight: Int {
    is_possible(schedule, midnight)
      and schedule.utc(reading.now) >= midnight - 2_000_000
      and reading.confirmed is some(confirmed)
      and schedule.utc(confirmed) < midnight + 2_000_000
  }

  confirmed = reading.confirmed else return false
  expiry = schedule.expires else return false
  from = max(expiry.micros(), schedule.utc(confirmed) - margin + 1)
  var first = half_year.next_start(from)

  // The leaps are in order, so one pass skips all that are listed.
  for index, leap in schedule.leaps {
    invariant first >= from and half_year.is_start(first)
    invariant every earlier in from..first { not is_possible(schedule, earlier) }
    invariant every i in 0..index {
      schedule.leaps[i].midnight.micros() != first
        and schedule.leaps[i].midnight <= schedule.leaps[index - 1].midnight
    }

    if leap.midnight.micros() == first { first = half_year.next_start(first + 1) }
  }

  first <= schedule.utc(reading.now) + margin
}

// Whether a UTC time is less than two seconds from a leap, be it listed or possible.
pub fn is_near_any_leap(schedule: Schedule, time: Moment) -> Bool {
  claim result
    == ((any leap in schedule.leaps { (leap.midnight.micros() - time.micros()).abs() < 2_000_000 })
      or any midnight: Int {
        is_possible(schedule, midnight) and (midnight - time.micros()).abs() < 2_000_000
      })

  if schedule.leaps.any(leap => (leap.midnight.micros() - time.micros()).abs() < margin) {
    return true
  }

  expiry = schedule.expires else return false
  half_year.next_start(max(expiry.micros(), time.micros() - margin + 1)) < time.micros() + margin
}
