// A new list waits for as long as taking it would move the time.
import server/scenarios { move_clock, reload_config, wait, write_file }
import /src/client { utc }
import /src/fake_upstream { World }
import /src/sample_lists { June, june_deleted, june_inserted, june_no_leap, june_unknown }
import ./helpers/any_server {
  WaryClient, ask, last_list_taken, list_comes, lists_taken, times_logged,
}
import ./helpers/following_server { Setup, ask_at, wait_until, with_upstream }
import ./helpers/local_server { confirm, offset, told_at, wait_for_date, with_list }

with scenarios, World = fake_upstream.new_world()

test "a list that would turn the time back waits, and is taken once it no longer would" {
  with_list(june_unknown, options: "--max-error 5s", () => {
    confirm()
    wait_for_date("2027-06-30T17:59:55Z")
    list_comes(june_inserted)
    expect told_at("2027-06-30T18:00:00Z") == (0s, some(442ms))
    reload_config([])
    wait_for_date("2027-07-01T00:00:00Z")
    move_clock(-1s)

    // The window is over, but the server's clock has counted straight through the leap.
    expect told_at("2027-07-01T13:00:00Z") == (1s, none)
    expect times_logged("has to wait") == 1 and lists_taken() == 0
    var wary = WaryClient()
    write_file("confirmed", "2027-07-01T13:00:00Z")
    wary.keep_asking()
    expect told_at("2027-07-01T13:00:05Z") == (0s, some(10ms)) and lists_taken() == 1
  })
}

test "a list that adds or withdraws a leap during its window waits until that's over" {
  (leaps, next, has_leap) = each<(Text, Text, Bool)>(
    (june_unknown, june_inserted, true),
    (june_inserted, june_no_leap, false),
  )
  with_upstream(Setup { date: "2027-06-30T23:30:00Z", leaps, options: "--window 2h" }, () => {
    if has_leap { World.insert_leap(utc("2027-07-01T00:00:00Z")) }
    var previous = ask_at(5s)
    list_comes(next)
    for seconds in 15..5420 by 10 {
      told = ask_at(seconds * 1s)
      expect (told.reply.time() - previous.reply.time() - 10s).abs() < 7ms
      expect lists_taken() == if seconds < 5400 { 0 } else { 1 }
      previous = told
    }

    expect previous.has(0s, 10.5ms) and previous.is_synchronized()
    expect times_logged("has to wait") == 1 and times_logged("step") == 0
  })
}

test "a list that waits is replaced by the next usable file, and by no other" {
  (leaps, taken) = each<(Str, List<Int>)>((june_unknown, []), (june_no_leap, [1]), ("damaged", [2]))
  with_list(june_unknown, "2027-06-30T23:59:00Z", "--window 10m", () => {
    wait_for_date("2027-06-30T23:59:10Z")
    list_comes(june_inserted)
    wait_for_date("2027-06-30T23:59:20Z")
    list_comes(leaps)
    wait_for_date("2027-07-01T00:01:00Z")
    confirm()
    wait_for_date("2027-07-01T00:05:02Z")
    expect lists_taken() == taken.size
    for count in taken { expect times_logged("with {count} leap") == 1 }
  })
}

test "after a deleted leap is withdrawn late, a true confirmation counts and the list is taken" {
  with_list(june_deleted, () => {
    confirm()
    wait_for_date("2027-06-30T13:00:00Z")
    list_comes(june_no_leap)
    expect told_at("2027-06-30T18:00:00Z") == (250ms, some(442ms))
    wait_for_date("2027-06-30T23:00:00Z")
    confirm()
    var wary = WaryClient()
    for date in ["2027-07-01T00:00:00Z", "2027-07-01T06:00:00Z", "2027-07-01T13:00:00Z"] {
      wait_for_date(date)
      expect wary.ask().is_unconfirmed()
    }

    write_file("confirmed", "2027-07-01T13:00:00Z")
    wary.keep_asking()
    expect told_at("2027-07-01T13:00:10Z") == (0s, some(10ms)) and lists_taken() == 1
  })
}

// What happens in six seconds, in this order.
data Turn {
  list: June?,
  sets_date_right: Bool,
  writes_last_check: Bool,
  checks: Bool,  // the operator notes the date, if it's right
}

// This knows the true time, which the server doesn't. The leap comes between the second turn and
// the third. At the end, the operator sets the date right and confirms it.
test "if the list in force or the one that waits is right, the error is true and a check mends it" (
  is_stepped: Bool,
  turns: [Turn; 7],
) {
  truth = each(June.all)
  first = each(June.all)
  with_list(first.list(), "2027-06-30T23:59:51Z", "--window 20s", () => {
    var latest = first, date_ahead = 0s
    var check = Clock.now().round_down(1s)
    for index, turn in turns {
      began = Clock.monotonic()
      if turn.list is some(list) {
        write_file("leaps", list.list())
        latest = list
      }

      if turn.sets_date_right { move_clock(-replace(edit date_ahead, 0s)) }
      if turn.writes_last_check { write_file("confirmed", "{check}") }
      if turn.checks and date_ahead == 0s { check = Clock.now().round_down(1s) }
      wait(3s)
      if index == 1 {
        if is_stepped { move_clock(-truth.seconds * 1s) } else { date_ahead = truth.seconds * 1s }
      }

      wait(began + 5.5s - Clock.monotonic())
      true_time = Clock.now() - date_ahead
      reply = ask()
      in_force = last_list_taken() else first
      smear = if index <= 2 { 500ms } else { 0s }
      if reply.vouched_error() is some(error) and (truth == in_force or truth == latest) {
        expect (reply.time() - true_time).abs() <= error + smear
      }

      wait(began + 6s - Clock.monotonic())
    }

    if truth != latest and truth != (last_list_taken() else first) { return }
    move_clock(-date_ahead)
    wait_for_date("2027-07-01T00:01:00Z")
    confirm()
    wait(7s)

    // The made-up fraction of a millisecond in a scene's date counts as a jump.
    expect offset() == 0s and ask().vouched_error() is some(error) and error <= 11ms
    expect (last_list_taken() else first) == latest
  })
}

type Answers = Int where 1 <= it <= 16

// The upstream is asked each second from 6.5 s before midnight, and falls silent after some
// answers. A list may come every four seconds, and the last look is after any slew.
test "if the list in force or the one that waits is right, synchronized time is within its error" (
  answers: Answers,
  lists: [June?; 6],
) {
  truth = each(June.all)
  first = each(June.all)
  options = "--upstream-interval 1s --window 4s --max-error 5s"
  with_upstream(Setup { date: "2027-06-30T23:59:53.5Z", leaps: first.list(), options }, () => {
    World.set_leap(utc("2027-07-01T00:00:00Z"), truth.seconds * 1s)
    var latest = first
    for second in 0..24 {
      wait_until(second * 1s + 100ms)
      if second + 1 == answers { World.respond_with([]) }
      if second % 4 == 0 and lists[second / 4] is some(list) {
        write_file("leaps", list.list())
        latest = list
      }

      if second % 4 < 3 { continue }
      if second == 23 { wait(4000s) }
      told = ask_at(World.elapsed() + 100ms)
      in_force = last_list_taken() else first
      smear = if second == 7 { 1s } else { 0s }
      if told.is_synchronized() and (truth == in_force or truth == latest) {
        expect told.ahead.abs() <= told.reply.error() + smear
      }
    }
  })
}
