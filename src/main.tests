// These tests run the real main on a simulated network and clock.
import server/scenarios {
  checkpoint, move_clock, reload_config, remove_file, send_sigterm, set_disk_fault, start,
  start_command, wait, write_file,
}
import ./client { utc }
import ./sample_lists {
  June, close_leaps, expired_in_2026, june_deleted, june_inserted, june_no_leap, june_unknown,
  never_expires,
}
import ./scenes/helpers/any_server {
  WaryClient, ask, expect_clean_stop, last_list_taken, list_comes, lists_taken, refusal,
  times_logged,
}
import ./scenes/helpers/local_server {
  confirm, offset, told_at, wait_for_date, with_list, with_local_clock,
}
import ./scenes/helpers/scripted_server { reply_after, script_options, with_script }

with scenarios

test "an expired list is logged, and still used" {
  with_local_clock("2040-01-01T00:00:00Z", () => {
    expect offset() == 0s
    send_sigterm()
    since = checkpoint()
    start([])
    expect since.was_logged("the list expired at 2031-01-01")
  })
}

test "a published list that's cut short or changed stops the server from starting" {
  (leaps, message) = each(
    (expired_in_2026.lines()[..4].join("\n"), "the hash is missing"),
    (expired_in_2026.lines()[..3].join("\n"), "the hash is missing"),
    (expired_in_2026.replace("3692217600", "3692304000"), "the hash is wrong"),
  )
  files: List<(Str, [u8])> = [("damaged", leaps), ("script", "0s set 2016-12-31T23:00:00Z")]
  said = refusal("--listen 127.0.0.1:8090 --leaps damaged --script script", files)
  expect said.contains("damaged") and said.contains(message)
}

test "a list with a second `#$` or `#@` line stops the server from starting" {
  leaps = each(june_unknown.replace("#@", "#$"), "#@ 4023129600\n#@ 4038940800\n{never_expires}")
  files: List<(Str, [u8])> = [("leaps", leaps), ("script", "0s set 2027-06-30T23:00:00Z")]
  said = refusal(script_options, files)
  expect said.contains("line 2: there's more than one")
}

test "an indented list keeps its expiry" {
  leaps = "  #@ 4023129600\n  3644697600 36\n  3692217600 37"
  reply = reply_after(leaps, "2027-06-30T23:00:00Z", 7200)
  expect reply.time() == utc("2027-07-01T01:00:00Z") and reply.is_unconfirmed()
}

test "a list is used if its hash is right, or if it's handwritten" {
  middle = expired_in_2026.lines()[1..4].join("\n")
  leaps = each<Text>(
    expired_in_2026,
    "#$ 3961785600\n{middle}\n#h 7357769 5E413598 cb6fa162 9aa3f54a f190f17d",
    middle,
    "#handwritten\n{middle}",
  )
  reply = reply_after(leaps, "2016-12-31T23:00:00Z", 50_400)
  expect reply.time() == utc("2017-01-01T12:59:59Z") and reply.vouched_error() == 766ms
}

test "a new list's leap is smeared, and the error goes on growing from the last confirmation" {
  is_confirmed = each(true, false)
  with_list(june_unknown, () => {
    if is_confirmed { confirm() }
    wait_for_date("2027-06-30T11:00:00Z")
    list_comes(june_inserted)
    expect times_logged("took a new leap list, with 2 leaps, which expires at 2027-12-28") == 1
    expect told_at("2027-06-30T11:00:05Z") == (0s, if is_confirmed { some(64ms) } else { none })
    expect told_at("2027-06-30T18:00:00Z")
      == (-250ms, if is_confirmed { some(442ms) } else { none })
    expect ask().is_unconfirmed() == not is_confirmed and lists_taken() == 1
  })
}

test "a leap that a new list withdraws isn't smeared" {
  with_list(june_inserted, () => {
    confirm()
    wait_for_date("2027-06-30T11:00:00Z")
    list_comes(june_no_leap)
    expect told_at("2027-06-30T18:00:00Z") == (0s, some(442ms))
    expect told_at("2027-07-01T00:00:00Z") == (0s, some(766ms))
    expect told_at("2027-07-01T01:00:00Z") == (0s, some(820ms))
  })
}

test "a list that can't be used is logged and changes nothing, and a later one is taken" {
  (leaps, options, why) = each<(Text?, Str, Str)>(
    (none, "", "no such file"),
    (some(""), "", "is empty"),
    (some(june_inserted.first_bytes(june_inserted.size - 20)), "", "the hash is wrong"),
    (some(june_inserted.replace("4038940800", "4038940801")), "", "the hash is wrong"),
    (some(close_leaps), "--window 48h", "overlaps"),
  )
  is_mended = options == "" and each(true, false)
  with_list(june_unknown, options: options, () => {
    confirm()
    wait_for_date("2027-06-30T11:00:00Z")
    if leaps is some(text) { write_file("leaps", text) } else { remove_file("leaps") }
    expect told_at("2027-06-30T11:00:05Z") == (0s, some(64ms)) and times_logged(why) > 0
    if is_mended {
      wait_for_date("2027-06-30T11:30:00Z")
      list_comes(june_inserted)
    }

    expect lists_taken() == if is_mended { 1 } else { 0 }
    expect told_at("2027-06-30T18:00:00Z") == (if is_mended { -250ms } else { 0s }, some(442ms))
  })
}

test "a running server keeps its list if the next one's `#@` has become `#$`" {
  with_list(june_inserted, () => {
    confirm()
    wait_for_date("2027-06-30T11:00:00Z")
    list_comes(june_unknown.replace("#@", "#$"))
    expect times_logged("more than one `#$` line") > 0 and lists_taken() == 0
    expect told_at("2027-06-30T18:00:00Z") == (-250ms, some(442ms))
  })
}

test "only a list with other leaps or another expiry is new" {
  with_list(june_unknown, "2027-03-01T00:00:00Z", () => {
    reload_config([])
    wait_for_date("2027-03-01T00:00:10Z")
    list_comes("# Another comment\n{june_unknown}")
    expect lists_taken() == 0
    wait_for_date("2027-03-01T00:00:20Z")
    list_comes(june_inserted)
    expect lists_taken() == 1
    wait_for_date("2027-03-01T00:00:30Z")
    list_comes(never_expires)
    expect times_logged("took a new leap list, with 1 leap and no expiry") == 1
    expect lists_taken() == 2 and times_logged("expired") == 0
  })
}

test "a list that comes while the server waits to listen is taken once it does" {
  with_list(june_unknown, "2027-03-01T00:00:00Z", () => {
    send_sigterm()
    source = each("--confirmed confirmed", "--upstream 127.0.0.1:123")
    _ = start_command("--listen 127.0.0.1:8090 --leaps leaps {source}")
    wait(1s)
    write_file("leaps", june_inserted)
    wait(6s)
    expect lists_taken() == 1
  })
}

test "a script keeps the list that it started with" {
  script = "0s set 2027-06-30T10:00:00Z\n0s confirm\n20s speed 3600\n28s speed 0"
  with_script(script, june_unknown, () => {
    wait(5s)
    write_file("leaps", june_inserted)
    wait(25s)
    expect ask().time() == utc("2027-06-30T18:00:20Z") and lists_taken() == 0
  })
}

test "a list that would turn the time back waits, and is taken once it no longer would" {
  with_list(june_unknown, options: "--max-error 5s", () => {
    confirm()
    wait_for_date("2027-06-30T17:59:55Z")
    list_comes(june_inserted)
    expect told_at("2027-06-30T18:00:00Z") == (0s, some(442ms))
    reload_config([])
    wait_for_date("2027-07-01T00:00:00Z")
    move_clock(-1s)

    // The window is over, but the server's clock has counted straight through the leap.
    expect told_at("2027-07-01T13:00:00Z") == (1s, none)
    expect times_logged("has to wait") == 1 and lists_taken() == 0
    var wary = WaryClient()
    write_file("confirmed", "2027-07-01T13:00:00Z")
    wary.keep_asking()
    expect told_at("2027-07-01T13:00:05Z") == (0s, some(10ms)) and lists_taken() == 1
  })
}

test "a list that waits is replaced by the next usable file, and by no other" {
  (leaps, taken) = each<(Str, List<Int>)>((june_unknown, []), (june_no_leap, [1]), ("damaged", [2]))
  with_list(june_unknown, "2027-06-30T23:59:00Z", "--window 10m", () => {
    wait_for_date("2027-06-30T23:59:10Z")
    list_comes(june_inserted)
    wait_for_date("2027-06-30T23:59:20Z")
    list_comes(leaps)
    wait_for_date("2027-07-01T00:01:00Z")
    confirm()
    wait_for_date("2027-07-01T00:05:02Z")
    expect lists_taken() == taken.size
    for count in taken { expect times_logged("with {count} leap") == 1 }
  })
}

test "a leap that's withdrawn during its smear gives way to plain UTC at once" {
  with_list(june_inserted, () => {
    confirm()
    wait_for_date("2027-06-30T17:59:55Z")
    list_comes(june_no_leap)
    expect told_at("2027-06-30T18:00:00Z") == (0s, some(442ms)) and lists_taken() == 1
  })
}

test "after a deleted leap is withdrawn late, a true confirmation counts and the list is taken" {
  with_list(june_deleted, () => {
    confirm()
    wait_for_date("2027-06-30T13:00:00Z")
    list_comes(june_no_leap)
    expect told_at("2027-06-30T18:00:00Z") == (250ms, some(442ms))
    wait_for_date("2027-06-30T23:00:00Z")
    confirm()
    var wary = WaryClient()
    for date in ["2027-07-01T00:00:00Z", "2027-07-01T06:00:00Z", "2027-07-01T13:00:00Z"] {
      wait_for_date(date)
      expect wary.ask().is_unconfirmed()
    }

    write_file("confirmed", "2027-07-01T13:00:00Z")
    wary.keep_asking()
    expect told_at("2027-07-01T13:00:10Z") == (0s, some(10ms)) and lists_taken() == 1
  })
}

// What happens in six seconds, in this order.
data Turn {
  list: June?,
  sets_date_right: Bool,
  writes_last_check: Bool,
  checks: Bool,  // the operator notes the date, if it's right
}

// This knows the true time, which the server doesn't. The leap comes between the second turn and
// the third. At the end, the operator sets the date right and confirms it.
test "if the list in force or the one that waits is right, the error is true and a check mends it" (
  is_stepped: Bool,
  turns: [Turn; 7],
) {
  truth = each(June.all)
  first = each(June.all)
  with_list(first.list(), "2027-06-30T23:59:51Z", "--window 20s", () => {
    var latest = first, date_ahead = 0s
    var check = Clock.now().round_down(1s)
    for index, turn in turns {
      began = Clock.monotonic()
      if turn.list is some(list) {
        write_file("leaps", list.list())
        latest = list
      }

      if turn.sets_date_right { move_clock(-replace(edit date_ahead, 0s)) }
      if turn.writes_last_check { write_file("confirmed", "{check}") }
      if turn.checks and date_ahead == 0s { check = Clock.now().round_down(1s) }
      wait(3s)
      if index == 1 {
        if is_stepped { move_clock(-truth.seconds * 1s) } else { date_ahead = truth.seconds * 1s }
      }

      wait(began + 5.5s - Clock.monotonic())
      true_time = Clock.now() - date_ahead
      reply = ask()
      in_force = last_list_taken() else first
      smear = if index <= 2 { 500ms } else { 0s }
      if reply.vouched_error() is some(error) and (truth == in_force or truth == latest) {
        expect (reply.time() - true_time).abs() <= error + smear
      }

      wait(began + 6s - Clock.monotonic())
    }

    if truth != latest and truth != (last_list_taken() else first) { return }
    move_clock(-date_ahead)
    wait_for_date("2027-07-01T00:01:00Z")
    confirm()
    wait(7s)

    // The made-up fraction of a millisecond in a scene's date counts as a jump.
    expect offset() == 0s and ask().vouched_error() is some(error) and error <= 11ms
    expect (last_list_taken() else first) == latest
  })
}

test "while a file hangs, clients are answered and SIGTERM works, and afterward it's read" {
  file = each("leaps", "confirmed")
  with_list(june_unknown, "2027-03-01T00:00:00Z", () => {
    confirm()
    set_disk_fault(:stalled(file))
    for _ in 0..20 {
      wait(1s)
      expect ask().is_synchronized()
    }

    set_disk_fault(:ok)
    wait_for_date("2027-03-01T00:00:30Z")
    list_comes(june_inserted)
    confirm()
    expect lists_taken() == 1 and times_logged("the clock was confirmed") == 2
    set_disk_fault(:stalled(file))
    wait(2s)
    expect_clean_stop(2s)
  })
}

type FileAct = hang_list | hang_confirmation | recover | new_list | check | hang_up
type FileActs = List<FileAct> where it.size <= 12

test "whenever a file hangs, clients are answered, and each file is read once it can be" (
  acts: FileActs,
) {
  with_list(never_expires, "2027-03-01T00:00:00Z", () => {
    confirm()
    var hanging: Str? = none, list: June? = none, checked: Moment? = none
    for index, act in acts + [:recover] {
      match act {
        :hang_list => hanging = "leaps"
        :hang_confirmation => hanging = "confirmed"
        :recover => hanging = none
        :new_list => {
          list = June.all[index % 3]
          write_file("leaps", June.all[index % 3].list())
        }
        :check => {
          checked = Clock.now().round_down(1s)
          write_file("confirmed", "{Clock.now().round_down(1s)}")
        }
        :hang_up => reload_config([])
      }

      set_disk_fault(if hanging is some(file) { :stalled(file) } else { :ok }, optional: true)
      for _ in 0..5 {
        wait(1s)
        expect offset() == 0s
      }

      if hanging != "leaps" { expect last_list_taken() == list }
      if hanging != "confirmed" and checked is some(date) {
        expect times_logged("the clock was confirmed at {date}") == 1
      }
    }
  })
}
