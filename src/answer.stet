// Puts a reply together from the rules. The claims here are about the bytes that a client gets.
import ./accuracy { Policy, Reading, is_confirmed }
import ./packet { Request, Status }
import ./smear { Schedule }
import ./throttle { Pace }

pub data Service { schedule: Schedule, policy: Policy, pace: Pace }

pub fn Service.time_reply(self, request: Request, reading: Reading) -> List<u8> {
  claim packet.is_reply_to(result, request)
  claim result.be64(32) == packet.timestamp(@schedule.smeared(reading.now))
  claim result.be64(40) == result.be64(32)

  // The leap indicator and the stratum say that it's synchronized just while it's within the limit.
  claim if is_confirmed(reading)
      and @policy.exact_error(reading) <= @policy.max_error.micros() * 1_000_000 {
    result[0] / 64 == 0 and result[1] == 1
  } else {
    result[0] / 64 == 3 and result[1] == 16
  }

  // A client that's told to trust the time is told its whole error, and under 17 microseconds more.
  claim if result[0] / 64 != 3 {
    result.be32(8) is some(stated)
      and 0
        <= stated * 1_000_000_000_000 - @policy.exact_error(reading) * 65_536
        < 17_000_000 * 65_536
  }

  error = @policy.error(reading)
  request.time_reply(Status {
    time: @schedule.smeared(reading.now),
    confirmed: reading.confirmed.map(confirmed => @schedule.smeared(confirmed)),
    error,
    is_synchronized: error is some(micros) and micros <= @policy.max_error.micros(),
  })
}
