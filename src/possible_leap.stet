// The leaps that an expired list may lack, and those that a waiting list disputes. No confirmation
// vouches for the time across one. Times here are microseconds since 1970.
import ./accuracy { Reading }
import ./half_year
import ./smear { Schedule }

// This close to a leap, the date doesn't tell which second it is.
const margin = 2_000_000

// Why a confirmation no longer counts.
pub table Lapse | reason: Literal {
  expired       | "the list has expired, and may lack a leap second"
  disputed      | "the list that waits disagrees about a leap second"
  across_leap   | "it was made or read too close to a leap second that's now listed, or across it"
}

pub fn Lapse.log(self) { Log.line("the confirmation lapsed because {@reason}") }

spec fn is_possible(schedule: Schedule, midnight: Int) -> Bool {
  may_be_lacking(schedule, midnight) or is_disputed(schedule, midnight)
}

spec fn may_be_lacking(schedule: Schedule, midnight: Int) -> Bool {
  half_year.is_start(midnight)
    and schedule.expires is some(expiry)
    and expiry.micros() <= midnight
    and every leap in schedule.leaps { leap.midnight.micros() != midnight }
}

spec fn is_disputed(schedule: Schedule, midnight: Int) -> Bool {
  schedule.waiting is some(waiting)
    and (is_only_in(schedule, waiting.value, midnight)
      or is_only_in(waiting.value, schedule, midnight))
}

spec fn is_only_in(one: Schedule, other: Schedule, midnight: Int) -> Bool {
  any leap in one.leaps {
    leap.midnight.micros() == midnight and not other.leaps.has(leap)
  }
}

// Whether a possible leap has come since a confirmation, or is near either end of that time, or the
// confirmation itself touches a listed one.
pub fn has_lapsed(schedule: Schedule, reading: Reading) -> Bool {
  claim result
    == (reading.is_across_leap or any midnight: Int {
      is_possible(schedule, midnight)
        and schedule.utc(reading.now) >= midnight - 2_000_000
        and reading.confirmed is some(confirmed)
        and schedule.utc(confirmed) < midnight + 2_000_000
    })

  lapse(schedule, reading) is not none
}

pub fn lapse(schedule: Schedule, reading: Reading) -> Lapse? {
  if reading.is_across_leap { return :across_leap }
  from = schedule.utc(try reading.confirmed) - margin + 1
  to = schedule.utc(reading.now) + margin
  if may_lack_leap(schedule, from, to) { return :expired }
  if has_disputed_leap(schedule, from, to) { return :disputed }
  none
}

fn may_lack_leap(schedule: Schedule, from: half_year.Time, to: Int) -> Bool {
  claim result == any midnight in from..=to { may_be_lacking(schedule, midnight) }

  expiry = schedule.expires else return false
  earliest = max(expiry.micros(), from)
  var first = half_year.next_start(earliest)

  // The leaps are in order, so one pass skips all that are listed.
  for index, leap in schedule.leaps {
    invariant first >= earliest and half_year.is_start(first)
    invariant every earlier in earliest..first { not may_be_lacking(schedule, earlier) }
    invariant every i in 0..index {
      schedule.leaps[i].midnight.micros() != first
        and schedule.leaps[i].midnight <= schedule.leaps[index - 1].midnight
    }

    if leap.midnight.micros() == first { first = half_year.next_start(first + 1) }
  }

  first <= to
}

fn has_disputed_leap(schedule: Schedule, from: Int, to: Int) -> Bool {
  claim result == any midnight in from..=to { is_disputed(schedule, midnight) }

  waiting = schedule.waiting else return false
  has_own_leap(schedule, waiting.value, from, to) or has_own_leap(waiting.value, schedule, from, to)
}

fn has_own_leap(one: Schedule, other: Schedule, from: Int, to: Int) -> Bool {
  claim result == any midnight in from..=to { is_only_in(one, other, midnight) }

  found = one.leaps.first_where(
    leap => from <= leap.midnight.micros() <= to and not other.leaps.has(leap)
  )

  prove if found is some(leap) { is_only_in(one, other, leap.midnight.micros()) }
  found is not none
}

// Whether a listed leap is between two dates, or less than two seconds outside them.
pub fn touches_listed_leap(schedule: Schedule, from: Moment, to: Moment) -> Bool {
  claim result == any leap in schedule.leaps {
    from.micros() - 2_000_000 < leap.midnight.micros() < to.micros() + 2_000_000
  }

  schedule.leaps.any(leap => from.micros() - margin < leap.midnight.micros() < to.micros() + margin)
}

// Whether a UTC time is less than two seconds from a leap, be it listed or possible.
pub fn is_near_any_leap(schedule: Schedule, time: Moment) -> Bool {
  claim result
    == ((any leap in schedule.leaps { (leap.midnight.micros() - time.micros()).abs() < 2_000_000 })
      or any midnight: Int {
        is_possible(schedule, midnight) and (midnight - time.micros()).abs() < 2_000_000
      })

  from = time.micros() - margin + 1
  to = time.micros() + margin - 1
  touches_listed_leap(schedule, time, time)
    or may_lack_leap(schedule, from, to)
    or has_disputed_leap(schedule, from, to)
}
