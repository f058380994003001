// Judges the upstream's answer to one request, and works out what it says about the time.
import ./accuracy { Policy, Stratum }
import ./clocks { Sample }
import ./near_leap
import ./packet { Answer }
import ./smear { AtomicTime, Schedule }

// An answer that takes longer than this doesn't count.
pub const max_round_trip = 1s

pub type RoundTrip = Duration where 0s <= it <= max_round_trip

pub data Exchange { sent: Sample, round_trip: RoundTrip, answer: Answer }

// What a good answer says.
pub data Measurement {
  sent: Sample,
  round_trip: RoundTrip,
  date: Moment,      // the upstream's, midway through the round trip
  time: AtomicTime,  // that date, under the list in force
  error: Duration,   // how far off that may be, apart from the base error
  stratum: Stratum,
}

// Why a request got no good answer.
pub table Flaw   | message: Literal {
  not_sent       | "the request couldn't be sent"
  no_answer      | "none came within a second"
  unsynchronized | "its leap indicator is 3"
  bad_stratum    | "its stratum isn't 1 to 14"
  zero_timestamp | "a timestamp is zero"
  bad_hold       | "its hold is negative, or longer than the round trip"
  near_leap      | "its time is too close to a leap"
  too_uncertain  | "its error is above --max-error"
}

// The kisses-o'-death that are obeyed.
pub table Kiss | code: Literal {
  rate         | "RATE"
  deny         | "DENY"
  restricted   | "RSTR"
}

pub fn Exchange.kiss(self) -> Kiss? {
  claim never panics

  if @answer.stratum != 0 { return none }
  Kiss.all.first_where(kiss => kiss.code.bytes == @answer.reference_id)
}

pub fn Exchange.measure(self, schedule: Schedule, policy: Policy) -> Measurement fails Flaw {
  claim never panics
  claim succeeds
    == (@answer.leap_indicator != 3
      and 1 <= @answer.stratum <= 14
      and @answer.receive != 0
      and @answer.transmit != 0
      and @hold() <= @round_trip.micros()
      and not near_leap.is_near_any_leap(schedule, @midpoint())
      and policy.base_error.micros() + @error() <= policy.max_error.micros())

  claim if succeeds {
    result.date == @midpoint()
      and result.time == schedule.atomic(@midpoint())
      and result.error.micros() == @error()
      and result.stratum == @answer.stratum
      and result.sent == @sent
      and result.round_trip == @round_trip
  }

  // If both timestamps were within the upstream's stated error, the measurement is true, however
  // the round trip was split. The request left before the first, and the answer arrived after the
  // second.
  claim if succeeds and result.time.since_1970.micros().abs() <= 1 << 58 {
    received = result.time.since_1970.micros() - @hold() / 2
    every asked: Int {
      every answered: Int {
        if asked - received <= @stated_error()
            and received + @hold() - answered <= @stated_error() {
          result.is_true_of(asked, answered)
        }
      }
    }
  }

  answer = @answer
  stratum = Stratum.of(answer.stratum) else fail :bad_stratum
  if answer.leap_indicator == 3 { fail :unsynchronized }
  if answer.receive == 0 or answer.transmit == 0 { fail :zero_timestamp }

  // The difference wraps, as it has to where an era ends, so a negative one is a huge one.
  hold = packet.duration(answer.transmit -% answer.receive)
  if hold > @round_trip { fail :bad_hold }
  date = packet.moment(answer.receive, @sent.date) + hold / 2
  if near_leap.is_near_any_leap(schedule, date) { fail :near_leap }

  // This is in 131,072ths of a microsecond, so that it's only rounded once.
  stated = (2 * Int(answer.root_dispersion) + answer.root_delay) * 1_000_000
  error = (stated + (@round_trip - hold).micros() * 65_536).ceil_div(131_072) * 1us
  if policy.base_error + error > policy.max_error { fail :too_uncertain }
  time = schedule.atomic(date)
  Measurement { sent: @sent, round_trip: @round_trip, date, time, error, stratum }
}

// These are in microseconds. A negative hold wraps, to 68 years or more.
spec fn Exchange.hold(self) -> Int {
  (Int(@answer.transmit) - Int(@answer.receive)).floor_mod(1 << 64) * 1_000_000 / (1 << 32)
}

spec fn Exchange.midpoint(self) -> Moment {
  packet.moment(@answer.receive, @sent.date) + @hold() / 2 * 1us
}

spec fn Exchange.stated_error(self) -> Int {
  (@answer.root_dispersion * 1_000_000 + @answer.root_delay * 500_000) / 65_536
}

spec fn Exchange.error(self) -> Int {
  in_flight = @round_trip.micros() - @hold()
  (
    @answer.root_dispersion * 1_000_000 + @answer.root_delay * 500_000 + in_flight * 32_768
  ).ceil_div(65_536)
}

// Whether this fits the true times at which the request left and the answer arrived. The upstream
// stamped its answer between the two, so it says how late the first was, and how early the second.
pub spec fn Measurement.is_true_of(self, asked: Int, answered: Int) -> Bool {
  time_when_asked = @time.since_1970.micros() - @round_trip.micros() / 2
  asked <= time_when_asked + @error.micros()
    and answered >= time_when_asked + @round_trip.micros() - @error.micros()
}

// The upstream's time, counted on by the steady clock.
pub fn Measurement.time_at(self, steady: MonotonicTime) -> AtomicTime {
  @time.plus(steady - @sent.steady - @round_trip / 2)
}
