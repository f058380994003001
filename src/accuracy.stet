// Estimates how wrong the served time may be.
import ./smear { AtomicTime }

pub data Reading {
  now: AtomicTime,
  confirmed: AtomicTime?,  // the time that the operator or the upstream last vouched for
  jump: Duration = 0s,     // how far the machine's date has jumped since
  doubt: Duration = 0s,    // how far `now` may be from the true time then, counted on
  upstream: Upstream? = none,
  // The confirmation was made or read near a listed leap, or across one, so it may be a second out.
  // It would have been ignored, but it came before this list.
  touches_listed_leap: Bool = false,
}

// One more than this is still a stratum that clients accept.
pub type Stratum = u8 where 1 <= it <= 14

// The upstream whose answer is the confirmation. The served time may be far from that answer's, and
// run at another rate, so it doesn't tell how old the answer is.
pub data Upstream {
  address: u32,
  stratum: Stratum,
  age: Duration,         // since the request was sent, by the steady clock
  taken_at: AtomicTime,  // what `now` was just after the answer was taken
}

// The time for which the clock has been left to drift, in microseconds.
fn Reading.age(self) -> Int? {
  confirmed = try @confirmed
  @upstream?.age.micros() else (@now.since_1970.micros() - confirmed.since_1970.micros())
}

// A reply has no room to state a larger error than this.
pub type StatedError = Duration where 0s <= it <= 65_535s

pub type PartsPerMillion = Int where 1 <= it <= 1_000_000

pub data Policy {
  base_error: StatedError,  // the error at the moment of a confirmation
  drift: PartsPerMillion,   // how fast it grows from there
  max_error: StatedError,   // above this, the server is unsynchronized
}

// The error in microseconds, rounded up. It's none if no confirmation so far vouches for the clock.
pub fn Policy.error(self, reading: Reading) -> Int? {
  claim (result is not none) == is_confirmed(reading)
  claim if result is some(micros) { micros == @exact_error(reading).ceil_div(1_000_000) }

  age = try reading.age()
  if age < 0 { return none }

  // The seconds are taken apart from their fraction, so that the product can't overflow.
  drifted = age / 1_000_000 * @drift + (age % 1_000_000 * @drift).ceil_div(1_000_000)
  @base_error.micros() + reading.jump.micros().abs() + reading.doubt.micros().abs() + drifted
}

pub spec fn is_confirmed(reading: Reading) -> Bool {
  reading.confirmed is not none and exact_age(reading) >= 0
}

spec fn exact_age(reading: Reading) -> Int {
  if reading.upstream is some(upstream) { return upstream.age.micros() }
  reading.now.since_1970.micros() - (reading.confirmed else reading.now).since_1970.micros()
}

// In millionths of a microsecond, for a reading that's confirmed.
pub spec fn Policy.exact_error(self, reading: Reading) -> Int {
  fixed = @base_error.micros() + reading.jump.micros().abs() + reading.doubt.micros().abs()
  fixed * 1_000_000 + exact_age(reading) * @drift
}

// Between confirmations and jumps the error never shrinks, and each second adds to it.
pub proof fn error_grows(policy: Policy, reading: Reading, later: Reading) {
  require is_confirmed(reading), later.confirmed == reading.confirmed
  require later.jump == reading.jump, later.doubt == reading.doubt
  require exact_age(reading) <= exact_age(later)
  claim policy.error(reading) is some(first)
    and policy.error(later) is some(next)
    and next - first >= (exact_age(later) - exact_age(reading)) / 1_000_000
}
