// Reads the IERS's leap-seconds.list, which most systems keep in /usr/share/zoneinfo.
//
// Each line has a midnight, as seconds since 1900, and how far TAI is ahead of UTC from then on. So
// the first line isn't a leap, but only says where the count starts. `#` begins a comment, and the
// comment that begins with `#@` says when the list expires. A published list also has a `#$` line,
// with when it was updated, and ends with a `#h` line, with a hash of its numbers.
import ./packet
import ./sha1
import ./smear { Kind, Leap }

pub data LeapList { leaps: List<Leap>, expires: Moment? }

table Problem  | message: Literal {
  empty        | "the list has no entries"
  bad_expiry   | "expected the expiry, in seconds since 1900"
  bad_update   | "the `#$` line has more than one number"
  bad_entry    | "expected seconds since 1900, and then TAI minus UTC"
  not_midnight | "a leap has to be at midnight UTC"
  out_of_order | "the times have to increase"
  bad_step     | "TAI minus UTC has to change by one second"
  two_expiries | "there's more than one `#@` line"
  two_updates  | "there's more than one `#$` line"
  missing_hash | "the hash is missing, so the list may have been cut short"
  wrong_hash   | "the hash is wrong, so the list has been damaged or edited"
}

pub type BadList { line_number: Int, problem: Problem }

BadList is Shown {
  fn text(self) -> LogLine { "line {@line_number}: {@problem.message}" }
}

// Each has what follows its mark. A plain line has no mark, and is an entry, a comment or blank.
type Line = update(Str) | expiry(Str) | hash(Str) | plain(Str)

type Entry { midnight: Moment, tai_ahead: i32 }

pub fn parse(text: Str) -> LeapList fails BadList {
  claim never panics

  // The hash comes first, since it explains a bad line that's been cut or damaged.
  lines = text.lines()
  check_hash(lines)
  var leaps = List<Leap>(), expires: Moment? = none, previous: Entry? = none
  var has_update = false
  for index, line in lines {
    {
      // The hash only covers the numbers, and not which kind of line each is on.
      match classify(line) {
        :expiry(seconds) => {
          if expires is not none { fail Problem.two_expiries }
          expires = parse_time(seconds.trim()) else fail Problem.bad_expiry
        }
        :update(rest) => {
          if has_update { fail Problem.two_updates }
          if numbers_in(rest).size > 1 { fail Problem.bad_update }
          has_update = true
        }
        :plain(whole) => if parse_entry(whole) is some(entry) {
          if previous is some(before) { leaps.push(leap_between(before, entry)) }
          previous = entry
        }
        :hash(_) => {}
      }
    } catch problem {
      fail BadList { line_number: index + 1, problem }
    }
  }

  if previous is none { fail BadList { line_number: 1, problem: :empty } }
  LeapList { leaps, expires }
}

// `#$` and `#h` have to be whole words, since a comment such as `#handwritten` begins with one.
fn classify(line: Str) -> Line {
  text = line.trim_start()
  if text.strip_prefix("#@") is some(rest) { return :expiry(rest) }
  if strip_word(text, "#$") is some(rest) { return :update(rest) }
  if strip_word(text, "#h") is some(rest) { return :hash(rest) }
  :plain(line)
}

fn strip_word(text: Str, word: Str) -> Str? {
  rest = try text.strip_prefix(word)
  if text.words().first() == word { rest } else { none }
}

fn check_hash(lines: [Str]) fails BadList {
  if not lines.any(line => classify(line) is :update(_) | :hash(_)) { return }
  if not lines.any(line => classify(line) is :hash(_)) {
    fail BadList { line_number: lines.size, problem: :missing_hash }
  }

  // The words are compared as numbers, since their case and their leading zeros vary.
  right = sha1.digest(hashed_text(lines)).map(word => some(Int(word)))
  for index, line in lines {
    if classify(line) is :hash(rest) and rest.words().map(word => word.parse_digits(16)) != right {
      fail BadList { line_number: index + 1, problem: :wrong_hash }
    }
  }
}

// The numbers on all the other kinds of line, run together.
fn hashed_text(lines: [Str]) -> Text {
  var text = ""
  for line in lines {
    match classify(line) {
      :update(rest) | :expiry(rest) | :plain(rest) => for number in numbers_in(rest) {
        text.add(number)
      }
      :hash(_) => {}
    }
  }

  text
}

// Those before any comment.
fn numbers_in(text: Str) -> List<Str> {
  text.cut('#').0.words().filter(word => word.to_int() is not none)
}

// Returns none for a line that's blank or only a comment.
fn parse_entry(line: Str) -> Entry? fails Problem {
  words = line.cut('#').0.words().list()
  if words.is_empty() { return none }
  [time, offset] = words else fail :bad_entry
  midnight = parse_time(time) else fail :bad_entry
  if midnight.round_down(24h) != midnight { fail :not_midnight }
  Entry { midnight, tai_ahead: i32.of(offset.to_int() else fail :bad_entry) else fail :bad_entry }
}

fn parse_time(text: Str) -> Moment? {
  since_1900 = try Size.of(try text.to_int())
  Moment.checked_from_seconds(since_1900 - packet.seconds_before_1970)
}

fn leap_between(before: Entry, entry: Entry) -> Leap fails Problem {
  if entry.midnight <= before.midnight { fail :out_of_order }
  change = Int(entry.tai_ahead) - before.tai_ahead
  kind = Kind.all.first_where(kind => kind.seconds == change) else fail :bad_step
  Leap { midnight: entry.midnight, kind }
}
