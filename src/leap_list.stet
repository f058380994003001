// Reads the IERS's leap-seconds.list, which most systems keep in /usr/share/zoneinfo.
//
// Each line has a midnight, as seconds since 1900, and how far TAI is ahead of UTC from then on. So
// the first line isn't a leap, but only says where the count starts. `#` begins a comment, and the
// comment that begins with `#@` says when the list expires. A published list also has a `#$` line,
// with when it was updated, and ends with a `#h` line, with a hash of its numbers.
import ./packet
import ./sha1
import ./smear { Kind, Leap }

pub data LeapList { leaps: List<Leap>, expires: Moment? }

table Problem  | message: Literal {
  empty        | "the list has no entries"
  bad_expiry   | "expected the expiry, in seconds since 1900"
  bad_update   | "the `#$` line has more than one number"
  bad_entry    | "expected seconds since 1900, and then TAI minus UTC"
  not_midnight | "a leap has to be at midnight UTC"
  out_of_order | "the times have to increase"
  bad_step     | "TAI minus UTC has to change by one second"
  two_expiries | "there's more than one `#@` line"
  two_updates  | "there's more than one `#$` line"
  missing_hash | "the hash is missing, so the list may have been cut short"
  wrong_hash   | "the hash is wrong, so the list has been damaged or edited"
}

pub type BadList { line_number: Int, problem: Problem }

BadList is Shown {
  fn text(self) -> LogLine { "line {@line_number}: {@problem.message}" }
}

type Entry { midnight: Moment, tai_ahead: i32 }

pub fn parse(text: Str) -> LeapList fails BadList {
  claim never panics

  // The hash comes first, since it explains a bad line that's been cut or damaged.
  lines = text.lines()
  check_hash(lines)
  var leaps = List<Leap>(), expires: Moment? = none, previous: Entry? = none
  var has_update = false
  for index, line in lines {
    {
      // The hash only covers the numbers, and not which kind of line each is on.
      if expiry_part(line) is some(seconds) {
        if expires is not none { fail Problem.two_expiries }
        expires = parse_time(seconds.trim()) else fail Problem.bad_expiry
      } else if is_update(line) {
        if has_update { fail Problem.two_updates }
        if hashed_numbers(line).size > 1 { fail Problem.bad_update }
        has_update = true
      } else if parse_entry(line) is some(entry) {
        if previous is some(before) { leaps.push(leap_between(before, entry)) }
        previous = entry
      }
    } catch problem {
      fail BadList { line_number: index + 1, problem }
    }
  }

  if previous is none { fail BadList { line_number: 1, problem: :empty } }
  LeapList { leaps, expires }
}

fn is_update(line: Str) -> Bool { line.words().first() == "#$" }

fn expiry_part(line: Str) -> Str? { line.trim_start().strip_prefix("#@") }

fn check_hash(lines: [Str]) fails BadList {
  if not lines.any(line => line.words().first() == "#h") {
    if not lines.any(is_update) { return }
    fail BadList { line_number: lines.size, problem: :missing_hash }
  }

  var numbers = ""
  for line in lines {
    for number in hashed_numbers(line) { numbers.add(number) }
  }

  // The words are compared as numbers, since their case and their leading zeros vary.
  right = sha1.digest(numbers).map(word => some(Int(word)))
  for index, line in lines {
    words = line.words().list()
    if words.first() == "#h" and words[1..].map(word => word.parse_digits(16)) != right {
      fail BadList { line_number: index + 1, problem: :wrong_hash }
    }
  }
}

// Those before the line's comment. The hash also covers what follows `#$` and `#@`.
fn hashed_numbers(line: Str) -> List<Str> {
  is_marked = is_update(line) or expiry_part(line) is not none
  hashed = (if is_marked { line.trim_start()[2..] } else { line }).cut('#').0
  hashed.words().filter(word => word.to_int() is not none)
}

// Returns none for a line that's blank or only a comment.
fn parse_entry(line: Str) -> Entry? fails Problem {
  words = line.cut('#').0.words().list()
  if words.is_empty() { return none }
  [time, offset] = words else fail :bad_entry
  midnight = parse_time(time) else fail :bad_entry
  if midnight.round_down(24h) != midnight { fail :not_midnight }
  Entry { midnight, tai_ahead: i32.of(offset.to_int() else fail :bad_entry) else fail :bad_entry }
}

fn parse_time(text: Str) -> Moment? {
  since_1900 = try Size.of(try text.to_int())
  Moment.checked_from_seconds(since_1900 - packet.seconds_before_1970)
}

fn leap_between(before: Entry, entry: Entry) -> Leap fails Problem {
  if entry.midnight <= before.midnight { fail :out_of_order }
  change = Int(entry.tai_ahead) - before.tai_ahead
  kind = Kind.all.first_where(kind => kind.seconds == change) else fail :bad_step
  Leap { midnight: entry.midnight, kind }
}
