// These tests run the real main on a simulated network and clock.
import server/scenarios { move_clock, reload_config, set_disk_fault, wait, write_file }
import ./sample_lists {
  June, june_deleted, june_inserted, june_no_leap, june_unknown, never_expires,
}
import ./scenes/helpers/any_server {
  WaryClient, ask, expect_clean_stop, last_list_taken, list_comes, lists_taken, times_logged,
}
import ./scenes/helpers/local_server { confirm, offset, told_at, wait_for_date, with_list }

with scenarios

test "a list that would turn the time back waits, and is taken once it no longer would" {
  with_list(june_unknown, options: "--max-error 5s", () => {
    confirm()
    wait_for_date("2027-06-30T17:59:55Z")
    list_comes(june_inserted)
    expect told_at("2027-06-30T18:00:00Z") == (0s, some(442ms))
    reload_config([])
    wait_for_date("2027-07-01T00:00:00Z")
    move_clock(-1s)

    // The window is over, but the server's clock has counted straight through the leap.
    expect told_at("2027-07-01T13:00:00Z") == (1s, none)
    expect times_logged("has to wait") == 1 and lists_taken() == 0
    var wary = WaryClient()
    write_file("confirmed", "2027-07-01T13:00:00Z")
    wary.keep_asking()
    expect told_at("2027-07-01T13:00:05Z") == (0s, some(10ms)) and lists_taken() == 1
  })
}

test "a list that waits is replaced by the next usable file, and by no other" {
  (leaps, taken) = each<(Str, List<Int>)>((june_unknown, []), (june_no_leap, [1]), ("damaged", [2]))
  with_list(june_unknown, "2027-06-30T23:59:00Z", "--window 10m", () => {
    wait_for_date("2027-06-30T23:59:10Z")
    list_comes(june_inserted)
    wait_for_date("2027-06-30T23:59:20Z")
    list_comes(leaps)
    wait_for_date("2027-07-01T00:01:00Z")
    confirm()
    wait_for_date("2027-07-01T00:05:02Z")
    expect lists_taken() == taken.size
    for count in taken { expect times_logged("with {count} leap") == 1 }
  })
}

test "after a deleted leap is withdrawn late, a true confirmation counts and the list is taken" {
  with_list(june_deleted, () => {
    confirm()
    wait_for_date("2027-06-30T13:00:00Z")
    list_comes(june_no_leap)
    expect told_at("2027-06-30T18:00:00Z") == (250ms, some(442ms))
    wait_for_date("2027-06-30T23:00:00Z")
    confirm()
    var wary = WaryClient()
    for date in ["2027-07-01T00:00:00Z", "2027-07-01T06:00:00Z", "2027-07-01T13:00:00Z"] {
      wait_for_date(date)
      expect wary.ask().is_unconfirmed()
    }

    write_file("confirmed", "2027-07-01T13:00:00Z")
    wary.keep_asking()
    expect told_at("2027-07-01T13:00:10Z") == (0s, some(10ms)) and lists_taken() == 1
  })
}

// What happens in six seconds, in this order.
data Turn {
  list: June?,
  sets_date_right: Bool,
  writes_last_check: Bool,
  checks: Bool,  // the operator notes the date, if it's right
}

// This knows the true time, which the server doesn't. The leap comes between the second turn and
// the third. At the end, the operator sets the date right and confirms it.
test "if the list in force or the one that waits is right, the error is true and a check mends it" (
  is_stepped: Bool,
  turns: [Turn; 7],
) {
  truth = each(June.all)
  first = each(June.all)
  with_list(first.list(), "2027-06-30T23:59:51Z", "--window 20s", () => {
    var latest = first, date_ahead = 0s
    var check = Clock.now().round_down(1s)
    for index, turn in turns {
      began = Clock.monotonic()
      if turn.list is some(list) {
        write_file("leaps", list.list())
        latest = list
      }

      if turn.sets_date_right { move_clock(-replace(edit date_ahead, 0s)) }
      if turn.writes_last_check { write_file("confirmed", "{check}") }
      if turn.checks and date_ahead == 0s { check = Clock.now().round_down(1s) }
      wait(3s)
      if index == 1 {
        if is_stepped { move_clock(-truth.seconds * 1s) } else { date_ahead = truth.seconds * 1s }
      }

      wait(began + 5.5s - Clock.monotonic())
      true_time = Clock.now() - date_ahead
      reply = ask()
      in_force = last_list_taken() else first
      smear = if index <= 2 { 500ms } else { 0s }
      if reply.vouched_error() is some(error) and (truth == in_force or truth == latest) {
        expect (reply.time() - true_time).abs() <= error + smear
      }

      wait(began + 6s - Clock.monotonic())
    }

    if truth != latest and truth != (last_list_taken() else first) { return }
    move_clock(-date_ahead)
    wait_for_date("2027-07-01T00:01:00Z")
    confirm()
    wait(7s)

    // The made-up fraction of a millisecond in a scene's date counts as a jump.
    expect offset() == 0s and ask().vouched_error() is some(error) and error <= 11ms
    expect (last_list_taken() else first) == latest
  })
}

test "while a file hangs, clients are answered and SIGTERM works, and afterward it's read" {
  file = each("leaps", "confirmed")
  with_list(june_unknown, "2027-03-01T00:00:00Z", () => {
    confirm()
    set_disk_fault(:stalled(file))
    for _ in 0..20 {
      wait(1s)
      expect ask().is_synchronized()
    }

    set_disk_fault(:ok)
    wait_for_date("2027-03-01T00:00:30Z")
    list_comes(june_inserted)
    confirm()
    expect lists_taken() == 1 and times_logged("the clock was confirmed") == 2
    set_disk_fault(:stalled(file))
    wait(2s)
    expect_clean_stop(2s)
  })
}

type FileAct = hang_list | hang_confirmation | recover | new_list | check | hang_up
type FileActs = List<FileAct> where it.size <= 12

test "whenever a file hangs, clients are answered, and each file is read once it can be" (
  acts: FileActs,
) {
  with_list(never_expires, "2027-03-01T00:00:00Z", () => {
    confirm()
    var hanging: Str? = none, list: June? = none, checked: Moment? = none
    for index, act in acts + [:recover] {
      match act {
        :hang_list => hanging = "leaps"
        :hang_confirmation => hanging = "confirmed"
        :recover => hanging = none
        :new_list => {
          list = June.all[index % 3]
          write_file("leaps", June.all[index % 3].list())
        }
        :check => {
          checked = Clock.now().round_down(1s)
          write_file("confirmed", "{Clock.now().round_down(1s)}")
        }
        :hang_up => reload_config([])
      }

      set_disk_fault(if hanging is some(file) { :stalled(file) } else { :ok }, optional: true)
      for _ in 0..5 {
        wait(1s)
        expect offset() == 0s
      }

      if hanging != "leaps" { expect last_list_taken() == list }
      if hanging != "confirmed" and checked is some(date) {
        expect times_logged("the clock was confirmed at {date}") == 1
      }
    }
  })
}
