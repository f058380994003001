// Taking a new leap list while the server runs, and all that goes on as before.
import server/scenarios {
  move_clock, reload_config, remove_file, send_sigterm, start_command, wait, write_file,
}
import /src/client { utc }
import /src/fake_upstream { Response, World, kiss }
import /src/sample_lists { close_leaps, june_inserted, june_no_leap, june_unknown, never_expires }
import ./helpers/any_server { ask, list_comes, lists_taken, times_logged }
import ./helpers/following_server {
  Setup, ask_at, changes_logged, is_about, request_times, wait_until, with_upstream,
}
import ./helpers/local_server { confirm, told_at, wait_for_date, with_list }
import ./helpers/scripted_server { with_script }

with scenarios, World = fake_upstream.new_world()

test "only a list with other leaps or another expiry is new" {
  with_list(june_unknown, "2027-03-01T00:00:00Z", () => {
    reload_config([])
    wait_for_date("2027-03-01T00:00:10Z")
    list_comes("# Another comment\n{june_unknown}")
    expect lists_taken() == 0
    wait_for_date("2027-03-01T00:00:20Z")
    list_comes(june_inserted)
    expect lists_taken() == 1
    wait_for_date("2027-03-01T00:00:30Z")
    list_comes(never_expires)
    expect times_logged("took a new leap list, with 1 leap and no expiry") == 1
    expect lists_taken() == 2 and times_logged("expired") == 0
  })
}

test "a new list's leap is smeared, and the error goes on growing from the last confirmation" {
  is_confirmed = each(true, false)
  with_list(june_unknown, () => {
    if is_confirmed { confirm() }
    wait_for_date("2027-06-30T11:00:00Z")
    list_comes(june_inserted)
    expect times_logged("took a new leap list, with 2 leaps, which expires at 2027-12-28") == 1
    expect told_at("2027-06-30T11:00:05Z") == (0s, if is_confirmed { some(64ms) } else { none })
    expect told_at("2027-06-30T18:00:00Z")
      == (-250ms, if is_confirmed { some(442ms) } else { none })
    expect ask().is_unconfirmed() == not is_confirmed and lists_taken() == 1
  })
}

test "a new list's leap is smeared, and the asking keeps to its timetable" {
  with_upstream(Setup { date: "2027-06-30T10:00:00Z", leaps: june_unknown }, () => {
    World.insert_leap(utc("2027-07-01T00:00:00Z"))
    wait_until(1h)
    list_comes(june_inserted)
    midnight = 14h
    hours = List.filled_by(27, hour => (hour + 1) * 1h + 1s)
    near_midnight = List.filled_by(400, quarters => midnight - 20s + quarters * 250ms)
    for at in Set.of([1h + 5s] + hours + near_midnight).keys().sorted() {
      wait_until(at)
      if at == midnight { move_clock(-1s) }
      told = ask_at(at)
      expect told.is_synchronized() and told.reply.error() <= 12ms
      if at == 8h + 1s { expect is_about(told.ahead, -250ms) }
      if at == 20h + 1s { expect is_about(told.ahead, 250ms) }
      if at == 27h + 1s { expect is_about(told.ahead, 0s) }
    }

    expect request_times() == List.filled_by(27 * 3600 / 64 + 1, index => index * 64s)
    expect changes_logged() == [true] and times_logged("lapsed") == 0
    expect lists_taken() == 1
  })
}

test "a leap that a new list withdraws isn't smeared" {
  with_list(june_inserted, () => {
    confirm()
    wait_for_date("2027-06-30T11:00:00Z")
    list_comes(june_no_leap)
    expect told_at("2027-06-30T18:00:00Z") == (0s, some(442ms))
    expect told_at("2027-07-01T00:00:00Z") == (0s, some(766ms))
    expect told_at("2027-07-01T01:00:00Z") == (0s, some(820ms))
  })
}

test "a leap that's withdrawn during its smear gives way to plain UTC at once" {
  with_list(june_inserted, () => {
    confirm()
    wait_for_date("2027-06-30T17:59:55Z")
    list_comes(june_no_leap)
    expect told_at("2027-06-30T18:00:00Z") == (0s, some(442ms)) and lists_taken() == 1
  })
}

test "a slew goes on under a new list, even one with other past leaps" {
  leaps = each<Text>(june_inserted, "3550089600 35\n{never_expires}", "3692217600 37")
  with_upstream(Setup { date: "2027-03-01T00:00:00Z", leaps: june_unknown }, () => {
    wait_until(1s)
    World.respond_with([Response { ahead: -100ms }])
    wait_until(65s)
    World.respond_with([])
    wait_until(114s)
    list_comes(leaps)
    told = ask_at(164s)
    expect told.has(-50ms, 61.5ms) and told.is_synchronized() and lists_taken() == 1
    expect client.moment_of(told.reply.reference) == utc("2027-03-01T00:01:04Z")
  })
}

test "a step of the date counts as error once a new list drops its leap" {
  setup = Setup {
    date: "2027-07-01T00:05:00Z",
    date_ahead: -10m,
    leaps: june_inserted,
    options: "--window 2s",
  }

  with_upstream(setup, () => {
    wait_until(1s)
    World.respond_with([])
    wait_until(300s)
    move_clock(-1s)
    excused = ask_at(400s)
    expect excused.has(0s, 16ms) and excused.is_synchronized()
    wait_until(500s)
    list_comes(june_no_leap)
    expect lists_taken() == 1
    counted = ask_at(600s)
    expect counted.has(0s, 1019ms) and counted.reply.is_unsynchronized()
  })
}

test "a new list doesn't undo a kiss" {
  (code, times) = each<(Str, List<Duration>)>(("DENY", [0s]), ("RATE", [0s, 128s]))
  setup = Setup { date: "2027-03-01T00:00:00Z", leaps: june_unknown, responses: [kiss(code)] }
  with_upstream(setup, () => {
    wait_until(10s)
    list_comes(june_inserted)
    wait_until(200s)
    expect lists_taken() == 1 and request_times() == times
  })
}

test "a list that comes while the server waits to listen is taken once it does" {
  with_list(june_unknown, "2027-03-01T00:00:00Z", () => {
    send_sigterm()
    source = each("--confirmed confirmed", "--upstream 127.0.0.1:123")
    _ = start_command("--listen 127.0.0.1:8090 --leaps leaps {source}")
    wait(1s)
    write_file("leaps", june_inserted)
    wait(6s)
    expect lists_taken() == 1
  })
}

test "a list that can't be used is logged and changes nothing, and a later one is taken" {
  (leaps, options, why) = each<(Text?, Str, Str)>(
    (none, "", "no such file"),
    (some(""), "", "is empty"),
    (some(june_inserted.first_bytes(june_inserted.size - 20)), "", "the hash is wrong"),
    (some(june_inserted.replace("4038940800", "4038940801")), "", "the hash is wrong"),
    (some(close_leaps), "--window 48h", "overlaps"),
  )
  is_mended = options == "" and each(true, false)
  with_list(june_unknown, options: options, () => {
    confirm()
    wait_for_date("2027-06-30T11:00:00Z")
    if leaps is some(text) { write_file("leaps", text) } else { remove_file("leaps") }
    expect told_at("2027-06-30T11:00:05Z") == (0s, some(64ms)) and times_logged(why) > 0
    if is_mended {
      wait_for_date("2027-06-30T11:30:00Z")
      list_comes(june_inserted)
    }

    expect lists_taken() == if is_mended { 1 } else { 0 }
    expect told_at("2027-06-30T18:00:00Z") == (if is_mended { -250ms } else { 0s }, some(442ms))
  })
}

test "a running server keeps its list if the next one's `#@` has become `#$`" {
  with_list(june_inserted, () => {
    confirm()
    wait_for_date("2027-06-30T11:00:00Z")
    list_comes(june_unknown.replace("#@", "#$"))
    expect times_logged("more than one `#$` line") > 0 and lists_taken() == 0
    expect told_at("2027-06-30T18:00:00Z") == (-250ms, some(442ms))
  })
}

test "a script keeps the list that it started with" {
  script = "0s set 2027-06-30T10:00:00Z\n0s confirm\n20s speed 3600\n28s speed 0"
  with_script(script, june_unknown, () => {
    wait(5s)
    write_file("leaps", june_inserted)
    wait(25s)
    expect ask().time() == utc("2027-06-30T18:00:20Z") and lists_taken() == 0
  })
}
