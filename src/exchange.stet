// Judges the upstream's answer to one request, and works out what it says about the time.
import ./accuracy { Policy, Stratum }
import ./local_clock { Sample }
import ./packet { Answer }
import ./possible_leap
import ./smear { AtomicTime, Schedule }

// An answer that takes longer than this doesn't count.
pub const max_round_trip = 1s

pub type RoundTrip = Duration where 0s <= it <= max_round_trip

pub data Exchange { sent: Sample, round_trip: RoundTrip, answer: Answer }

// What a good answer says.
pub data Measurement {
  sent: Sample,
  round_trip: RoundTrip,
  time: AtomicTime,  // the upstream's, midway through the round trip
  error: Duration,   // how far off that may be, apart from the base error
  stratum: Stratum,
}

// Why a request got no good answer.
pub table Flaw   | message: Literal {
  not_sent       | "the request couldn't be sent"
  no_answer      | "none came within a second"
  unsynchronized | "its leap indicator is 3"
  bad_stratum    | "its stratum isn't 1 to 14"
  zero_timestamp | "a timestamp is zero"
  bad_hold       | "its hold is negative, or longer than the round trip"
  near_leap      | "its time is too close to a leap"
  too_uncertain  | "its error is above --max-error"
}

// The kisses-o'-death that are obeyed.
pub table Kiss | code: Literal {
  rate         | "RATE"
  deny         | "DENY"
  restricted   | "RSTR"
}

pub fn Exchange.kiss(self) -> Kiss? {
  if @answer.stratum != 0 { return none }
  Kiss.all.first_where(kiss => kiss.code.bytes == @answer.reference_id)
}

pub fn Exchange.measure(self, schedule: Schedule, policy: Policy) -> Measurement fails Flaw {
  answer = @answer
  stratum = Stratum.of(answer.stratum) else fail :bad_stratum
  if answer.leap_indicator == 3 { fail :unsynchronized }
  if answer.receive == 0 or answer.transmit == 0 { fail :zero_timestamp }

  // The difference wraps, as it has to where an era ends, so a negative one is a huge one.
  hold = packet.duration(answer.transmit -% answer.receive)
  if hold > @round_trip { fail :bad_hold }
  time = packet.moment(answer.receive, @sent.date) + hold / 2
  if possible_leap.is_near_any_leap(schedule, time) { fail :near_leap }

  // This is in 131,072ths of a microsecond, so that it's only rounded once.
  stated = (2 * Int(answer.root_dispersion) + answer.root_delay) * 1_000_000
  error = (stated + (@round_trip - hold).micros() * 65_536).ceil_div(131_072) * 1us
  if policy.base_error + error > policy.max_error { fail :too_uncertain }
  Measurement { sent: @sent, round_trip: @round_trip, time: schedule.atomic(time), error, stratum }
}

// The upstream's time, counted on by the steady clock.
pub fn Measurement.time_at(self, steady: MonotonicTime) -> AtomicTime {
  @time.plus(steady - @sent.steady - @round_trip / 2)
}
