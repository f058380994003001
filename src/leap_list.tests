import ./client { utc }
import ./sample_lists { june_unknown, june_deleted, whole_iers_list }

test "the published format is read, and its first line isn't a leap" {
  list = parse("""
    #$\t3960835200
    #@\t3991593600
    #NTP Time      DTAI    Day Month Year
    3644697600      36      # 1 Jul 2015

    3692217600\t37\t# 1 Jan 2017
    4102444800 36
    #h\t7ac02022 30446e1c 2cb82da6 d678fa4c 64f51757
    """)
  expect list.expires == utc("2026-06-28T00:00:00Z")
  expect list.leaps == [
    Leap { midnight: utc("2017-01-01T00:00:00Z"), kind: :inserted },
    Leap { midnight: utc("2030-01-01T00:00:00Z"), kind: :deleted },
  ]
}

test "a bad line is refused with its number" {
  (line, problem) = each(
    ("#@ soon", Problem.bad_expiry),
    ("3692217600", Problem.bad_entry),
    ("3692217600 37 38", Problem.bad_entry),
    ("-86400 37", Problem.bad_entry),
    ("9223372036854775807 37", Problem.bad_entry),
    ("3692217600 -9223372036854775808", Problem.bad_entry),
    ("3692217601 37", Problem.not_midnight),
    ("3644697600 37", Problem.out_of_order),
    ("3692217600 36", Problem.bad_step),
    ("3692217600 38", Problem.bad_step),
  )
  expect parse("3644697600 36\n{line}\n") fails BadList { line_number: 2, problem: found }
    and found == problem
}

expect parse("# nothing\n") fails BadList { problem: :empty, .. }
expect parse("3644697600 36\r\n").leaps.is_empty()

test "a published list is refused wherever it's cut" {
  whole = whole_iers_list().replace("\n", each("\n", "\r\n"))
  expect parse(whole).leaps.size == 27
  for size in 0..whole.size { expect parse(whole.first_bytes(size)) fails _ }
}

fn expect_not_misread(damaged: Str, right: LeapList) {
  list = parse(damaged) catch _ { return }
  expect list == right
}

// Any byte but an ASCII one would leave a file that isn't text, which is refused when it's read.
fn expect_no_damage_is_misread(whole: Str) {
  right = parse(whole)
  for line in whole.lines() { expect_not_misread(whole.replace("{line}\n", ""), right) }
  for at in 0..whole.size {
    expect_not_misread("{whole[..at]}{whole[at + 1..]}", right)
    for byte in 0..128 {
      expect_not_misread("{whole[..at]}{Char(u8(byte))}{whole[at + 1..]}", right)
      expect_not_misread("{whole[..at]}{Char(u8(byte))}{whole[at..]}", right)
    }
  }
}

test "a published list is never misread if it loses a line, or any byte is changed, added or lost" {
  set_time_limit(120s)
  expect_no_damage_is_misread(whole_iers_list())
}

test "nor is one with no comments, wherever its `#$` and `#@` lines are" {
  set_time_limit(120s)
  var lines: List<Text> = ["3550089600 35", "3644697600 36", "3692217600 37"]
  lines.insert(each(0..=3), "#@ 4023129600")
  lines.insert(each(0..=4), "#$ 3992371200")
  text = lines.join("\n")
  hash = sha1.digest(text.words().filter(word => not word.starts_with("#")).join(""))
  expect_no_damage_is_misread("{text}\n#h {hash.map(word => word.hex(8)).join(" ")}\n")
}

test "a list means the same however its lines are indented" (indents: [u8; 5]) {
  lines = each(june_unknown, june_deleted).lines()
  indented = List.filled_by(lines.size, i => ["", " ", "\t", " \t "][indents[i] % 4] + lines[i])
  expect parse(indented.join("\n")) == parse(lines.join("\n"))
}

test "a cut anywhere after the `#$` is blamed on the hash, even if it leaves a bad line" {
  whole = whole_iers_list()
  for size in 0..whole.size {
    cut = whole.first_bytes(size)
    if not cut.contains("#$") { continue }
    expect parse(cut) fails BadList { problem, .. }
      and problem == if cut.contains("#h") { :wrong_hash } else { :missing_hash }
  }
}

test "every `#h` line has to be right, in a handwritten list too" {
  line = each(
    "#h",
    " #h none",
    "#h 49db2447 571e5e1b 2f002a53 9c8da8e4",
    "#h 49db2447 571e5e1b 2f002a53 9c8da8e4 39b8e49e 0",
    "#h 149db2447 571e5e1b 2f002a53 9c8da8e4 39b8e49e",
    "#h 49db2447571e5e1b2f002a539c8da8e439b8e49e",
  )
  rest = each(whole_iers_list(), "3644697600 36")
  expect parse("{line}\n{rest}") fails BadList { line_number: 1, problem: :wrong_hash }
}

// This hash was worked out with another program.
test "the hash is of the numbers as they're written, in the file's order" {
  list = parse("""
    03644697600 +36 # 1 Jul 2015
    #@3991593600
    #h 31a957fd d0cab233 664572ba 21efefbc 5d55deee
      #$ 3960835200
    3692217600 37
    """)
  expect list.leaps.size == 1
}

expect parse("#$Id: mine$\n#handwritten\n3644697600 36 #h 0").leaps.is_empty()
