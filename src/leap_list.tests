import ./client { utc }

test "the published format is read, and its first line isn't a leap" {
  list = parse("""
    #$\t3960835200
    #@\t3991593600
    #NTP Time      DTAI    Day Month Year
    3644697600      36      # 1 Jul 2015

    3692217600\t37\t# 1 Jan 2017
    4102444800 36
    #h\t49db2447 571e5e1b 2f002a53 9c8da8e4 39b8e49e
    """)
  expect list.expires == utc("2026-06-28T00:00:00Z")
  expect list.leaps == [
    Leap { midnight: utc("2017-01-01T00:00:00Z"), kind: :inserted },
    Leap { midnight: utc("2030-01-01T00:00:00Z"), kind: :deleted },
  ]
}

test "a bad line is refused with its number" {
  (line, problem) = each(
    ("#@ soon", Problem.bad_expiry),
    ("3692217600", Problem.bad_entry),
    ("3692217600 37 38", Problem.bad_entry),
    ("-86400 37", Problem.bad_entry),
    ("9223372036854775807 37", Problem.bad_entry),
    ("3692217600 -9223372036854775808", Problem.bad_entry),
    ("3692217601 37", Problem.not_midnight),
    ("3644697600 37", Problem.out_of_order),
    ("3692217600 36", Problem.bad_step),
    ("3692217600 38", Problem.bad_step),
  )
  expect parse("3644697600 36\n{line}\n") fails BadList { line_number: 2, problem: found }
    and found == problem
}

expect parse("# nothing\n") fails BadList { problem: :empty, .. }
expect parse("3644697600 36\r\n").leaps.is_empty()
