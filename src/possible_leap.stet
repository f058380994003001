// The leaps that an expired list may lack, and those that a waiting list disputes. No confirmation
// vouches for the time across one. Times here are microseconds since 1970.
import ./half_year
import ./smear { Schedule }

pub spec fn is_possible(schedule: Schedule, midnight: Int) -> Bool {
  may_be_lacking(schedule, midnight) or is_disputed(schedule, midnight)
}

spec fn may_be_lacking(schedule: Schedule, midnight: Int) -> Bool {
  half_year.is_start(midnight)
    and schedule.expires is some(expiry)
    and expiry.micros() <= midnight
    and every leap in schedule.leaps { leap.midnight.micros() != midnight }
}

spec fn is_disputed(schedule: Schedule, midnight: Int) -> Bool {
  schedule.waiting is some(waiting)
    and (is_only_in(schedule, waiting.value, midnight)
      or is_only_in(waiting.value, schedule, midnight))
}

spec fn is_only_in(one: Schedule, other: Schedule, midnight: Int) -> Bool {
  any leap in one.leaps {
    leap.midnight.micros() == midnight and not other.leaps.has(leap)
  }
}

pub fn may_lack_leap(schedule: Schedule, from: half_year.Time, to: Int) -> Bool {
  claim result == any midnight in from..=to { may_be_lacking(schedule, midnight) }

  expiry = schedule.expires else return false
  earliest = max(expiry.micros(), from)
  var first = half_year.next_start(earliest)

  // The leaps are in order, so one pass skips all that are listed.
  for index, leap in schedule.leaps {
    invariant first >= earliest and half_year.is_start(first)
    invariant every earlier in earliest..first { not may_be_lacking(schedule, earlier) }
    invariant every i in 0..index {
      schedule.leaps[i].midnight.micros() != first
        and schedule.leaps[i].midnight <= schedule.leaps[index - 1].midnight
    }

    if leap.midnight.micros() == first { first = half_year.next_start(first + 1) }
  }

  first <= to
}

pub fn has_disputed_leap(schedule: Schedule, from: Int, to: Int) -> Bool {
  claim result == any midnight in from..=to { is_disputed(schedule, midnight) }

  waiting = schedule.waiting else return false
  has_own_leap(schedule, waiting.value, from, to) or has_own_leap(waiting.value, schedule, from, to)
}

fn has_own_leap(one: Schedule, other: Schedule, from: Int, to: Int) -> Bool {
  claim result == any midnight in from..=to { is_only_in(one, other, midnight) }

  found = one.leaps.first_where(
    leap => from <= leap.midnight.micros() <= to and not other.leaps.has(leap)
  )

  prove if found is some(leap) { is_only_in(one, other, leap.midnight.micros()) }
  found is not none
}
