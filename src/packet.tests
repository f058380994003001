import ./client { utc }

test "timestamps count from 1900, and start again in 2036" {
  expect timestamp(0) == 0x83aa7e80_00000000
  expect timestamp(-500_000) == 0x83aa7e7f_80000000
  expect timestamp(utc("2017-01-01T00:00:00.25Z").micros()) == 0xdc12c500_40000000
  expect timestamp(utc("2036-02-07T06:28:15.5Z").micros()) == 0xffffffff_80000000
  expect timestamp(utc("2036-02-07T06:28:17Z").micros()) == 0x00000001_00000000
}

test "a client reads back the same microsecond" (seconds: u32, micros: u32) {
  time = utc("1969-01-01T00:00:00Z") + Int(seconds / 2) * 1s + Int(micros) * 1us
  expect client.moment_of(timestamp(time.micros())) == time
}

test "only clients and active peers of versions 1 to 4 make requests" {
  accepted = List
    .filled_by(64, n => u8(n))
    .filter(first_byte => parse_request(client.request(first_byte: first_byte)) is not none)
  expect accepted == [0x09, 0x0b, 0x11, 0x13, 0x19, 0x1b, 0x21, 0x23]
}
