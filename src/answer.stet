// Puts a reply together from the rules. The claims here are about the bytes that a client gets.
import ./accuracy { Policy, Reading, is_confirmed }
import ./lapse
import ./packet { Request, Source, Status }
import ./smear { Schedule }
import ./throttle { Pace }

pub data Service { schedule: Schedule, policy: Policy, pace: Pace }

pub fn Service.time_reply(self, request: Request, reading: Reading) -> List<u8> {
  claim packet.is_reply_to(result, request)
  claim result.be64(32) == packet.timestamp(@schedule.smeared(reading.now))
  claim result.be64(40) == result.be64(32)

  // The leap indicator and the stratum say that it's synchronized just while it's within the limit.
  claim if is_confirmed(reading)
      and not lapse.has_lapsed(@schedule, reading)
      and @policy.exact_error(reading) <= @policy.max_error.micros() * 1_000_000 {
    result[0] / 64 == 0 and result[1] == 1 + (reading.upstream?.stratum else 0)
  } else {
    result[0] / 64 == 3 and result[1] == 16
  }

  // A client that's told to trust the time is told its whole error, and under 17 microseconds more.
  claim if result[0] / 64 != 3 {
    result.be32(8) is some(stated)
      and 0
        <= stated * 1_000_000_000_000 - @policy.exact_error(reading) * 65_536
        < 17_000_000 * 65_536
  }

  // It names its upstream, and when it took that one's answer.
  claim if result[0] / 64 != 3 and reading.upstream is some(upstream) {
    result.be32(12) == upstream.address
      and result.be64(16) == packet.timestamp(@schedule.smeared(upstream.taken_at))
  }

  // Across a possible leap, the error is the largest, and there's no reference timestamp.
  claim if lapse.has_lapsed(@schedule, reading) {
    result.be32(8) == u32.max_value() and result.be64(16) == 0
  }

  request.time_reply(@status(reading))
}

// What a client would be told.
pub fn Service.status(self, reading: Reading) -> Status {
  confirmed = if lapse.has_lapsed(@schedule, reading) { none } else { reading.confirmed }
  error = @policy.error(Reading { ..reading, confirmed })
  is_synchronized = error is some(micros) and micros <= @policy.max_error.micros()
  Status {
    time: @schedule.smeared(reading.now),
    confirmed: confirmed.map(time => @schedule.smeared(reading.upstream?.taken_at else time)),
    error,
    source: if is_synchronized { source_of(reading) } else { none },
  }
}

fn source_of(reading: Reading) -> Source {
  upstream = reading.upstream else return packet.this_machine
  Source { stratum: upstream.stratum + 1, reference_id: upstream.address.be_bytes() }
}
