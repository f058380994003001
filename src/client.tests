// A client's side of the protocol, written from RFC 4330 without the server's code.
import time

pub fn utc(text: Str) -> Moment { time.parse(text) else panic("not a time: {text}") }

// By default this is a version 4 client that polls every 64 seconds.
pub fn request(transmit: u64 = 1, first_byte: u8 = 0x23, poll: u8 = 6) -> List<u8> {
  var bytes = List.filled(40, u8(0))
  bytes[0] = first_byte
  bytes[2] = poll
  bytes.put_be64(transmit)
  bytes
}

pub data Reply {
  leap_indicator: u8,
  version: u8,
  mode: u8,
  stratum: u8,
  poll: u8,
  precision: i8,
  root_delay: u32,
  root_dispersion: u32,
  reference_id: Text,
  reference: u64,
  origin: u64,
  receive: u64,
  transmit: u64,
}

pub fn decode(bytes: [u8]) -> Reply {
  expect bytes.size == 48
  Reply {
    leap_indicator: bytes[0] >> 6,
    version: (bytes[0] >> 3) & 7,
    mode: bytes[0] & 7,
    stratum: bytes[1],
    poll: bytes[2],
    precision: i8.wrap(bytes[3]),
    root_delay: bytes.load_be32(4),
    root_dispersion: bytes.load_be32(8),
    reference_id: bytes[12..16].utf8_lossy(),
    reference: bytes.load_be64(16),
    origin: bytes.load_be64(24),
    receive: bytes.load_be64(32),
    transmit: bytes.load_be64(40),
  }
}

// A timestamp stands for a time between 1968 and 2104.
pub fn moment_of(timestamp: u64) -> Moment {
  seconds = Int(timestamp >> 32)
  era_start = if seconds >= 1 << 31 { "1900-01-01T00:00:00Z" } else { "2036-02-07T06:28:16Z" }
  utc(era_start) + seconds * 1s + ((Int(timestamp & 0xffff_ffff) * 1_000_000) >> 32) * 1us
}

pub fn Reply.time(self) -> Moment { moment_of(@transmit) }

pub fn Reply.error(self) -> Duration { Int(@root_dispersion) * 1s / 65_536 }

pub fn Reply.is_synchronized(self, stratum: u8 = 1) -> Bool {
  @leap_indicator == 0 and @stratum == stratum
}

pub fn Reply.is_unsynchronized(self) -> Bool { @leap_indicator == 3 and @stratum == 16 }

pub fn Reply.is_unconfirmed(self) -> Bool {
  @is_unsynchronized() and @root_dispersion == u32.max_value() and @reference == 0
}

// In whole milliseconds, or none if the reply isn't synchronized.
pub fn Reply.vouched_error(self) -> Duration? {
  if @is_synchronized() { @error().ms() * 1ms } else { none }
}

pub fn Reply.is_kiss(self) -> Bool {
  @leap_indicator == 3 and @stratum == 0 and @reference_id == "RATE"
}
