// The midnights that begin 1 January and 1 July. Times here are microseconds since 1970.
//
// A fast script can run past the year 9999, where the library's calendar ends.

const day = 86_400_000_000
const average_year = 146_097 * day / 400
const july_to_january = 184 * day

pub type Time = Int where -(1 << 62) <= it <= 1 << 62
type Year = Int where -200_000 <= it <= 200_000

fn new_year(year: Year) -> Int {
  past = year - 1
  leap_days_since_1970 = past.floor_div(4) - past.floor_div(100) + past.floor_div(400) - 477
  ((year - 1970) * 365 + leap_days_since_1970) * day
}

pub spec fn is_start(time: Int) -> Bool {
  any year: Year {
    time == new_year(year) or time == new_year(year) - july_to_january
  }
}

// The first start of a half-year that's at or after `time`.
pub fn next_start(time: Time) -> Int {
  claim result >= time and is_start(result)
  claim every earlier in time..result { not is_start(earlier) }

  nearest_year = 1970 + (time + average_year / 2).floor_div(average_year)
  year = if time <= new_year(nearest_year) { nearest_year } else { nearest_year + 1 }
  july = new_year(year) - july_to_january
  if time <= july { july } else { new_year(year) }
}
