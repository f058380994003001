// Estimates how wrong the served time may be.
import ./smear { AtomicTime }

pub data Reading {
  now: AtomicTime,
  confirmed: AtomicTime?,  // when the operator last found the clock right
  jump: Duration = 0s,     // how far the machine's date has jumped since that was read
  doubt: Duration = 0s,    // how far `now` may be from the date that was checked, counted on
}

// A reply has no room to state a larger error than this.
pub type StatedError = Duration where 0s <= it <= 65_535s

pub type PartsPerMillion = Int where 1 <= it <= 1_000_000

pub data Policy {
  base_error: StatedError,  // the error at the moment of a confirmation
  drift: PartsPerMillion,   // how fast it grows from there
  max_error: StatedError,   // above this, the server is unsynchronized
}

// The error in microseconds, rounded up. It's none if no confirmation so far vouches for the clock.
pub fn Policy.error(self, reading: Reading) -> Int? {
  claim (result is not none) == is_confirmed(reading)
  claim if result is some(micros) { micros == @exact_error(reading).ceil_div(1_000_000) }

  age = reading.now.since_1970.micros() - (try reading.confirmed).since_1970.micros()
  if age < 0 { return none }

  // The seconds are taken apart from their fraction, so that the product can't overflow.
  drifted = age / 1_000_000 * @drift + (age % 1_000_000 * @drift).ceil_div(1_000_000)
  @base_error.micros() + reading.jump.micros().abs() + reading.doubt.micros().abs() + drifted
}

pub spec fn is_confirmed(reading: Reading) -> Bool {
  reading.confirmed is some(confirmed) and confirmed.since_1970 <= reading.now.since_1970
}

// In millionths of a microsecond, for a reading that's confirmed.
pub spec fn Policy.exact_error(self, reading: Reading) -> Int {
  confirmed = reading.confirmed else reading.now
  age = reading.now.since_1970.micros() - confirmed.since_1970.micros()
  fixed = @base_error.micros() + reading.jump.micros().abs() + reading.doubt.micros().abs()
  fixed * 1_000_000 + age * @drift
}

// Between confirmations and jumps the error never shrinks, and each second adds to it.
pub proof fn error_grows(policy: Policy, reading: Reading, later: AtomicTime) {
  require is_confirmed(reading), reading.now.since_1970 <= later.since_1970
  claim policy.error(reading) is some(first)
    and policy.error(Reading { ..reading, now: later }) is some(next)
    and next - first >= (later.since_1970.micros() - reading.now.since_1970.micros()) / 1_000_000
}
