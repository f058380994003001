// Decides when a leap stops a confirmation from counting. An upstream's good answer is one too.
import ./accuracy { Reading }
import ./near_leap
import ./possible_leap { has_disputed_leap, is_possible, may_lack_leap }
import ./smear { Schedule }

// The kind of leap that has made a confirmation lapse.
pub table Lapse | reason: Literal {
  expired       | "the list has expired, and may lack a leap second"
  disputed      | "the list that waits disagrees about a leap second"
  listed        | "it was made or read too close to a leap second that's now listed, or across it"
}

// Whether a possible leap has come since a confirmation, or is near either end of that time, or the
// confirmation itself touches a listed one.
pub fn has_lapsed(schedule: Schedule, reading: Reading) -> Bool {
  claim result
    == (reading.touches_listed_leap or any midnight: Int {
      is_possible(schedule, midnight)
        and schedule.utc(reading.now) >= midnight - 2_000_000
        and reading.confirmed is some(confirmed)
        and schedule.utc(confirmed) < midnight + 2_000_000
    })

  why(schedule, reading) is not none
}

pub fn why(schedule: Schedule, reading: Reading) -> Lapse? {
  if reading.touches_listed_leap { return :listed }
  from = schedule.utc(try reading.confirmed) - near_leap.margin + 1
  to = schedule.utc(reading.now) + near_leap.margin
  if may_lack_leap(schedule, from, to) { return :expired }
  if has_disputed_leap(schedule, from, to) { return :disputed }
  none
}
