import ./client { utc }
import ./sample_lists { end_of_2016 }

const policy = Policy { base_error: 10ms, drift: 15, max_error: 1s }
const usual_time = Moment.from_seconds(1_600_000_000)

fn schedule() -> Schedule {
  end_of_2016(:inserted, window: 86_400, expires: utc("2026-06-28T00:00:00Z"))
}

// The round trip takes 140 ms, and the machine's date is an hour slow.
fn exchange(receive: Moment = usual_time, hold: Duration = 100ms) -> Exchange {
  Exchange {
    sent: Sample { date: receive - 1h, steady: MonotonicTime.distant_past() },
    round_trip: 140ms,
    answer: Answer {
      leap_indicator: 0,
      stratum: 2,
      root_delay: 0,
      root_dispersion: 0,
      reference_id: [0; 4],
      receive: packet.timestamp(receive.micros()),
      transmit: packet.timestamp((receive + hold).micros()),
    },
  }
}

fn Exchange.flaw(self) -> Flaw? {
  _ = @measure(schedule(), policy) catch Flaw(flaw) { return flaw }
  none
}

test "midway through the round trip, the time was midway between the timestamps, in any era" {
  receive = utc(each("2020-06-01T00:00:00Z", "2036-02-07T06:28:15.9375Z", "2200-02-01T00:00:00Z"))
  asked = exchange(receive, hold: 125ms)
  measured = asked.measure(schedule(), policy)
  expect measured.time_at(asked.sent.steady + 70ms) == schedule().atomic(receive + 62.5ms)
}

test "the error is the dispersion, half the delay, and half of the round trip less the hold" {
  var asked = exchange()
  asked.answer.root_dispersion = 0x2000
  asked.answer.root_delay = 0x8000
  expect asked.measure(schedule(), policy).error == 125ms + 250ms + 20ms
}

test "an answer's error may be as large as the limit, and no larger" {
  var asked = exchange(hold: 0s)
  asked.answer.root_dispersion = 0xf000
  expect Exchange { ..asked, round_trip: 105ms }.flaw() is none
  expect Exchange { ..asked, round_trip: 105ms + 1us }.flaw() == :too_uncertain
  asked.answer.root_dispersion = 0
  asked.answer.root_delay = u32.max_value()
  expect asked.flaw() == :too_uncertain
}

test "an answer needs a stratum from 1 to 14, and may announce a leap" {
  var asked = exchange()
  for stratum in 0..256 {
    asked.answer.stratum = u8(stratum)
    expect asked.flaw() == if 1 <= stratum <= 14 { none } else { some(Flaw.bad_stratum) }
  }

  asked.answer.stratum = 1
  for indicator in 0..4 {
    asked.answer.leap_indicator = u8(indicator)
    expect asked.flaw() == if indicator < 3 { none } else { some(Flaw.unsynchronized) }
  }
}

test "neither timestamp may be zero, even where an era ends" {
  receive = utc(each("2036-02-07T06:28:15.9Z", "2036-02-07T06:28:16Z"))
  expect exchange(receive).flaw() == :zero_timestamp
}

test "the hold may be from nothing to the whole round trip" {
  expect exchange(hold: each(0s, 140ms)).flaw() is none
  expect exchange(hold: each(-1us, 140ms + 1us, 24h * 365 * 100)).flaw() == :bad_hold
  var asked = exchange(hold: 0s)
  asked.answer.transmit -= 1
  expect asked.flaw() == :bad_hold
}

test "an answer's time has to be two seconds from a listed or possible leap" {
  (midnight, is_leap) = each(
    ("2017-01-01T00:00:00Z", true),
    ("2026-07-01T00:00:00Z", true),
    ("2027-01-01T00:00:00Z", true),
    ("2026-01-01T00:00:00Z", false),
    ("2026-10-01T00:00:00Z", false),
  )
  past = each(-2s, -2s + 1us, 0s, 2s - 1us, 2s)
  flaw = exchange(utc(midnight) + past - 62.5ms, hold: 125ms).flaw()
  expect flaw == if is_leap and past.abs() < 2s { some(Flaw.near_leap) } else { none }
}
