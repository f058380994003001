import ./client { utc }

test "timestamps count from 1900, and start again in 2036" {
  expect timestamp(0) == 0x83aa7e80_00000000
  expect timestamp(-500_000) == 0x83aa7e7f_80000000
  expect timestamp(utc("2017-01-01T00:00:00.25Z").micros()) == 0xdc12c500_40000000
  expect timestamp(utc("2036-02-07T06:28:15.5Z").micros()) == 0xffffffff_80000000
  expect timestamp(utc("2036-02-07T06:28:17Z").micros()) == 0x00000001_00000000
}

test "a client reads back the same microsecond" (seconds: u32, micros: u32) {
  time = utc("1969-01-01T00:00:00Z") + Int(seconds / 2) * 1s + Int(micros) * 1us
  expect client.moment_of(timestamp(time.micros())) == time
}

test "only clients and active peers of versions 1 to 4 make requests" {
  accepted = List
    .filled_by(64, n => u8(n))
    .filter(first_byte => parse_request(client.request(first_byte: first_byte)) is not none)
  expect accepted == [0x09, 0x0b, 0x11, 0x13, 0x19, 0x1b, 0x21, 0x23]
}

test "a timestamp is read in the era that's nearest the date" {
  (date, time) = each(
    ("1968-01-20T00:00:00Z", "1900-01-01T00:00:01.5Z"),
    ("1968-01-21T00:00:00Z", "2036-02-07T06:28:17.5Z"),
    ("2104-02-26T00:00:00Z", "2036-02-07T06:28:17.5Z"),
    ("2104-02-27T00:00:00Z", "2172-03-15T12:56:33.5Z"),
  )
  expect moment(0x00000001_80000000, utc(date)) == utc(time)
}

test "the upstream is sent a version 4 client's request, with only its transmit timestamp" {
  expect client_request(0x01234567_89abcdef) == client.request(0x01234567_89abcdef, poll: 0)
}

// Each byte after the first holds its own position.
fn numbered(first_byte: u8, length: Size = 48) -> List<u8> {
  List.filled_by(length, at => if at == 0 { first_byte } else { u8(at) })
}

const origin: u64 = 0x18191a1b_1c1d1e1f

test "an answer's fields are read from their places, whatever follows them" {
  expect parse_answer(numbered(0x9c, each(48, 68)), origin) == Answer {
    leap_indicator: 2,
    stratum: 1,
    root_delay: 0x04050607,
    root_dispersion: 0x08090a0b,
    reference_id: [12, 13, 14, 15],
    receive: 0x20212223_24252627,
    transmit: 0x28292a2b_2c2d2e2f,
  }
}

test "an answer has 48 bytes, mode 4, and every bit of the request's timestamp" {
  expect parse_answer(numbered(0x24, 47), origin) is none
  for mode in 0..8 {
    expect (parse_answer(numbered(u8(0x20 + mode)), origin) is not none) == (mode == 4)
  }

  for bit in 0..64 {
    expect parse_answer(numbered(0x24), origin ^ (u64(1) << bit)) is none
  }
}
