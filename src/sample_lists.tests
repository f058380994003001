// Leap lists. The hashes of those in the published form were worked out with another program.

// The leap of 2016. It expires on 2027-06-28.
pub const list_a = """
  #$ 3992371200
  #@ 4023129600
  3644697600 36
  3692217600 37
  #h 7ef2b548 3ead3fb0 b236f167 a24cd80e 16202f02
  """

// That leap, and a second inserted at the end of 2027-06-30. It expires on 2027-12-28.
pub const list_b = """
  #$ 4008182400
  #@ 4038940800
  3644697600 36
  3692217600 37
  4023388800 38
  #h 40124a22 e1017c13 1753aeb0 cf958763 523000cf
  """

// Only the leap of 2016. It expires on 2027-12-28.
pub const list_c = """
  #$ 4008182400
  #@ 4038940800
  3644697600 36
  3692217600 37
  #h 2b625f5f 59bbda70 179d164e 84228c8d bdf2fc8d
  """

// Handwritten, with only the leap of 2016, and no expiry.
pub const list_n = "3644697600 36\n3692217600 37\n"

// Handwritten, with that leap and a second deleted at the end of 2027-06-30. It expires on
// 2027-12-28.
pub const list_d = "#@ 4038940800\n3644697600 36\n3692217600 37\n4023388800 36\n"

// Leaps at the ends of 2016, 2027-12-30 and 2027-12-31. It expires on 2028-06-28.
pub const close_leaps = """
  #$ 4008182400
  #@ 4054752000
  3644697600 36
  3692217600 37
  4039200000 38
  4039286400 39
  #h fc963ee2 fb844191 fa8a38e8 9e7dd377 bc3dc275
  """

// What becomes of the last second of 2027-06-30, in truth or in a list.
pub table June | seconds: Int {
  no_leap      | 0
  inserted     | 1
  deleted      | -1
}

// A handwritten list that says so. Each expires on its own day in January 2030.
pub fn June.list(self) -> Text {
  entry = if self == :no_leap { "" } else { "4023388800 {37 + @seconds}\n" }
  "#@ {4_102_444_800 + Int(self) * 86_400}\n{list_n}{entry}"
}

// The last of those lists that a server's log says was taken.
pub fn last_taken(log: Str) -> June? {
  line = try log.lines().last_where(line => line.contains("took a new leap list"))
  June.all.first_where(june => line.contains("expires at 2030-01-0{Int(june) + 1}"))
}
