// The leap lists that the tests share. The hashes of those in the published form were worked out
// with another program.
import ./client { utc }
import ./smear { Kind, Leap, Schedule, WindowSeconds }

// Handwritten, with only the leap of 2016.
pub const never_expires = "3644697600 36\n3692217600 37\n"

// The next four have the leap of 2016 too, and differ about the last second of 2027-06-30.

// It expires on 2027-06-28, so it can't say.
pub const june_unknown = """
  #$ 3992371200
  #@ 4023129600
  3644697600 36
  3692217600 37
  #h 7ef2b548 3ead3fb0 b236f167 a24cd80e 16202f02
  """

// A second is inserted. It expires on 2027-12-28.
pub const june_inserted = """
  #$ 4008182400
  #@ 4038940800
  3644697600 36
  3692217600 37
  4023388800 38
  #h 40124a22 e1017c13 1753aeb0 cf958763 523000cf
  """

// There's no leap. It expires on 2027-12-28.
pub const june_no_leap = """
  #$ 4008182400
  #@ 4038940800
  3644697600 36
  3692217600 37
  #h 2b625f5f 59bbda70 179d164e 84228c8d bdf2fc8d
  """

// The second is deleted. It's handwritten, and expires on 2027-12-28.
pub const june_deleted = "#@ 4038940800\n3644697600 36\n3692217600 37\n4023388800 36\n"

// Only the leap of 2016. It expires on 2026-06-28.
pub const expired_in_2026 = """
  #$ 3960835200
  #@ 3991593600
  3644697600 36
  3692217600 37
  #h ae85f6f9 da6aaf74 c8eb0544 5e2ec81d ef95e0a4
  """

// Handwritten, with the leap of 2016 and a made-up one that takes a second out of 2029. It expires
// on 2031-01-01.
pub const leaps_both_ways = "#@ 4133980800\n3644697600 36\n3692217600 37\n4102444800 36\n"

// Leaps at the ends of 2016, 2027-12-30 and 2027-12-31. It expires on 2028-06-28.
pub const close_leaps = """
  #$ 4008182400
  #@ 4054752000
  3644697600 36
  3692217600 37
  4039200000 38
  4039286400 39
  #h fc963ee2 fb844191 fa8a38e8 9e7dd377 bc3dc275
  """

// The IERS's list of July 2025, with its own hash, and with less in its comments.
pub fn whole_iers_list() -> Text {
  midnights = [
    2272060800, 2287785600, 2303683200, 2335219200, 2366755200, 2398291200, 2429913600,
    2461449600, 2492985600, 2524521600, 2571782400, 2603318400, 2634854400, 2698012800,
    2776982400, 2840140800, 2871676800, 2918937600, 2950473600, 2982009600, 3029443200,
    3076704000, 3124137600, 3345062400, 3439756800, 3550089600, 3644697600, 3692217600,
  ]
  var text = "# LIST OF LEAP SECONDS\n#\n#$\t3960835200\n#\n#@\t3991593600\n#\n"
  for n, midnight in midnights { text.add("{midnight}      {10 + n}      # a date\n") }
  text + "#\n#h\t49db2447 571e5e1b 2f002a53 9c8da8e4 39b8e49e"
}

// A list that has already been read, with that kind of leap at the end of 2016, and no other.
pub fn end_of_2016(kind: Kind?, window: WindowSeconds = 3600, expires: Moment? = none) -> Schedule {
  listed = kind else return Schedule([], window, expires)
  Schedule([Leap { midnight: utc("2017-01-01T00:00:00Z"), kind: listed }], window, expires)
}

// What becomes of the last second of 2027-06-30, in truth or in a list.
pub table June | seconds: Int {
  no_leap      | 0
  inserted     | 1
  deleted      | -1
}

// A handwritten list that says so. Each expires on its own day in January 2030.
pub fn June.list(self) -> Text {
  entry = if self == :no_leap { "" } else { "4023388800 {37 + @seconds}\n" }
  "#@ {4_102_444_800 + Int(self) * 86_400}\n{never_expires}{entry}"
}
