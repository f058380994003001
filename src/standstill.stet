// Keeps time from going back when a clock is set a little behind: it stands still until the clock
// catches up.
import ./smear { AtomicTime }

// This covers a date that's stepped for a leap however late, with a small correction.
pub const longest = 2s

pub type Standstill { pub readonly at: AtomicTime? }

pub const not_held = Standstill { at: none }

// For a clock that has served one time, and is set to another. If that's too far behind to wait
// for, the time goes back.
pub fn Standstill.new(served: AtomicTime, set_to: AtomicTime) -> Standstill {
  if served.since_1970 - set_to.since_1970 <= longest {
    Standstill { at: served }
  } else {
    not_held
  }
}

// The time to serve, when the clock has counted this far.
pub fn Standstill.time(self, counted: AtomicTime) -> AtomicTime {
  if @at is some(held) and held.since_1970 > counted.since_1970 { held } else { counted }
}

pub fn Standstill.plus(self, shift: Duration) -> Standstill {
  Standstill { at: @at.map(held => held.plus(shift)) }
}
