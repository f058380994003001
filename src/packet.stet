// The SNTP packet (RFC 4330 and RFC 5905): reading a request and writing its reply, and the other
// way around for the upstream.

pub const size = 48

// No datagram is larger than this.
pub const max_size = 65_535

// NTP counts seconds from 1900, which is this many before 1970.
pub const seconds_before_1970 = 2_208_988_800

const precision: u8 = 0xed  // -19: the clocks tick in microseconds, which is within 2^-19 s.

type Version = u8 where 1 <= it <= 4

// The modes that get a reply. No reply has one of them, so two servers can't keep each other busy.
table Mode         | reply_number: u8 {
  symmetric_active | 2
  client           | 4
}

// `transmit` is opaque, since many clients put a random number there and not the time.
pub type Request { version: Version, mode: Mode, poll: u8, pub readonly transmit: u64 }

// Returns none for a datagram that should be ignored. Extension fields and MACs aren't read.
pub fn parse_request(datagram: [u8]) -> Request? {
  claim (result is not none) == is_request(datagram)
  claim if result is some(request) { datagram.be64(40) == request.transmit }

  if datagram.size < size { return none }
  mode: Mode = match datagram[0] & 7 {
    1 => :symmetric_active
    3 => :client
    else => return none
  }

  version = try Version.of((datagram[0] >> 3) & 7)
  Request { version, mode, poll: datagram[2], transmit: try datagram.be64(40) }
}

pub spec fn is_request(datagram: [u8]) -> Bool {
  datagram.size >= 48 and datagram[0] % 8 is 1 | 3 and 1 <= datagram[0] / 8 % 8 <= 4
}

// Converts microseconds since 1970 to NTP's fixed-point seconds, which start again at 0 in 2036.
// The fraction is rounded up, so that a client that rounds down gets the same microsecond back.
pub fn timestamp(micros: Int) -> u64 {
  claim result
    == ((micros + 2_208_988_800_000_000) * (1 << 32)).ceil_div(1_000_000).floor_mod(1 << 64)

  seconds = u32.wrap(micros.floor_div(1_000_000) + seconds_before_1970)
  fraction = (micros.floor_mod(1_000_000) * (1 << 32)).ceil_div(1_000_000)
  u64(seconds) * (1 << 32) + u64(fraction)
}

// Reads a timestamp in the era that's nearest to `date`, rounding down to a microsecond.
pub fn moment(timestamp: u64, date: Moment) -> Moment {
  claim if date.micros().abs() <= 1 << 58 {
    (result.micros() + 2_208_988_800_000_000).floor_mod(1_000_000 << 32)
        == timestamp * 1_000_000 / (1 << 32)
      and (result.micros() - date.micros()).abs() <= 1_000_000 * ((1 << 31) + 1)
  }

  whole = date.micros().floor_div(1_000_000)
  ahead = i32.wrap(Int(timestamp >> 32) - seconds_before_1970 - whole)
  Moment.epoch() + (whole + ahead) * 1s + duration(timestamp & 0xffff_ffff)
}

// Converts NTP's fixed-point seconds, rounding down to a microsecond.
pub fn duration(fixed: u64) -> Duration {
  claim result.micros() == fixed * 1_000_000 / (1 << 32)

  Int(fixed >> 32) * 1s + Int(fixed & 0xffff_ffff) * 1_000_000 / (1 << 32) * 1us
}

// The fields that differ from one kind of reply to another.
type Fields {
  is_synchronized: Bool,
  stratum: u8,
  poll: u8,
  root_dispersion: u32,
  reference_id: [u8; 4],
  reference_time: u64,
  time: u64,
}

fn Request.reply(self, fields: Fields) -> List<u8> {
  claim is_reply_to(result, self)

  // A leap is never announced, or clients would apply it on top of the smear.
  leap_indicator: u8 = if fields.is_synchronized { 0 } else { 3 }
  first_byte = leap_indicator * 64 + @version * 8 + @mode.reply_number
  var bytes: List<u8> = [first_byte, fields.stratum, fields.poll, precision]
  bytes.put_be32(0)  // the root delay, since an upstream's is in the error
  bytes.put_be32(fields.root_dispersion)
  bytes.extend(fields.reference_id)
  bytes.put_be64(fields.reference_time)
  bytes.put_be64(@transmit)
  bytes.put_be64(fields.time)  // when the request arrived
  bytes.put_be64(fields.time)  // when the reply left, which is within microseconds of that
  bytes
}

// A reply is no larger than its request, echoes its timestamp, and would get no reply itself.
pub spec fn is_reply_to(bytes: [u8], request: Request) -> Bool {
  bytes.size == 48 and bytes.be64(24) == request.transmit and not is_request(bytes)
}

// Times are in microseconds since 1970, and the error is in microseconds, or none if it's unknown.
// The source is none if the server is unsynchronized.
pub data Status { time: Int, confirmed: Int?, error: Int?, source: Source? }

pub data Source { stratum: u8, reference_id: [u8; 4] }

pub const this_machine = Source { stratum: 1, reference_id: ['L', 'O', 'C', 'L'] }

pub fn Request.time_reply(self, status: Status) -> List<u8> {
  @reply(Fields {
    is_synchronized: status.source is not none,
    // Stratum 0 can also mean unsynchronized, but SNTP clients take it for an order to go away.
    stratum: status.source?.stratum else 16,
    poll: @poll,
    root_dispersion: dispersion(status.error),
    reference_id: (status.source else this_machine).reference_id,
    reference_time: status.confirmed.map(micros => timestamp(micros)) else 0,
    time: timestamp(status.time),
  })
}

// The "kiss-o'-death" that asks a client to wait at least 2^poll_exponent seconds between requests.
// Its timestamps are all the client's own, so a client that ignores it learns no time from it.
pub fn Request.rate_kiss(self, poll_exponent: u8) -> List<u8> {
  claim result[0] / 64 == 3 and result[1] == 0 and result[12..16] == "RATE".bytes

  @reply(Fields {
    is_synchronized: false,
    stratum: 0,
    // The field is signed, and a client is never asked to poll faster than it meant to.
    poll: if i8.wrap(@poll) > Int(poll_exponent) { @poll } else { poll_exponent },
    root_dispersion: u32.max_value(),
    reference_id: ['R', 'A', 'T', 'E'],
    reference_time: 0,
    time: @transmit,
  })
}

// In 65,536ths of a second, rounded up. An error that's unknown or doesn't fit gets the most.
fn dispersion(error: Int?) -> u32 {
  if error is some(micros) and 0 <= micros <= 65_535_000_000 {
    u32((micros * 65_536).ceil_div(1_000_000))
  } else {
    u32.max_value()
  }
}

// A version 4 client's request, which tells the upstream nothing but `transmit`.
pub fn client_request(transmit: u64) -> List<u8> {
  claim result.size == 48 and result[0] == 0x23 and result.be64(40) == transmit

  var bytes = List.filled(40, u8(0))
  bytes[0] = 4 * 8 + 3
  bytes.put_be64(transmit)
  bytes
}

// What the upstream sent, before it's judged. Its delay and dispersion are in 65,536ths of a
// second.
pub data Answer {
  leap_indicator: u8,
  stratum: u8,
  root_delay: u32,
  root_dispersion: u32,
  reference_id: [u8; 4],
  receive: u64,
  transmit: u64,
}

// Returns none unless the datagram answers the request whose transmit timestamp was `asked`.
pub fn parse_answer(datagram: [u8], asked: u64) -> Answer? {
  claim (result is not none)
    == (datagram.size >= 48 and datagram[0] % 8 == 4 and datagram.be64(24) == asked)

  if datagram.size < size or datagram[0] & 7 != 4 or datagram.be64(24) != asked { return none }
  Answer {
    leap_indicator: datagram[0] >> 6,
    stratum: datagram[1],
    root_delay: datagram.load_be32(4),
    root_dispersion: datagram.load_be32(8),
    reference_id: datagram.load_be32(12).be_bytes(),
    receive: datagram.load_be64(32),
    transmit: datagram.load_be64(40),
  }
}
