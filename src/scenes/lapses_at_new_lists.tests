// How a new list, in force or waiting, makes a confirmation or an answer lapse or count again.
import server/scenarios { kill, move_clock, reload_config, wait, write_file }
import /src/client { utc }
import /src/fake_upstream { Response, World }
import /src/sample_lists { june_inserted, june_no_leap, june_unknown, never_expires }
import ./helpers/any_server { ask, list_comes, lists_taken, start_with, times_logged }
import ./helpers/following_server { Setup, ask_at, changes_logged, wait_until, with_upstream }
import ./helpers/local_server { confirm, told_at, wait_for_date, with_list, with_local_clock }

with scenarios, World = fake_upstream.new_world()

test "a confirmation never lapses if a new list rules the leap out in time" {
  with_list(june_unknown, "2027-06-30T23:00:00Z", () => {
    confirm()
    wait_for_date("2027-06-30T23:30:00Z")
    list_comes(june_no_leap)
    expect told_at("2027-07-01T00:00:00Z") == (0s, some(64ms))
    expect told_at("2027-07-01T01:00:05Z") == (0s, some(118ms)) and times_logged("lapsed") == 0
  })
}

test "a confirmation that lapsed counts again while the list in force rules the leap out" {
  with_list(june_unknown, "2027-06-30T23:00:00Z", () => {
    confirm()
    wait_for_date("2027-06-30T23:59:58Z")
    expect ask().is_unconfirmed()
    wait_for_date("2027-07-01T01:00:00Z")
    list_comes(june_no_leap)
    expect told_at("2027-07-01T01:00:05Z") == (0s, some(118ms))
    expect times_logged("lapsed") == 1 and times_logged("the list expired at 2027-06-28") == 1
    wait_for_date("2027-07-01T01:01:00Z")
    list_comes(june_unknown)
    expect ask().is_unconfirmed() and lists_taken() == 2
    expect times_logged("lapsed") == 2 and times_logged("the list expired at 2027-06-28") == 2
  })
}

test "an answer that lapsed counts again once a new list rules the leap out" {
  with_upstream(Setup { date: "2027-06-30T23:00:00Z", leaps: june_unknown }, () => {
    wait_until(1s)
    World.respond_with([])
    expect ask_at(2h).reply.is_unconfirmed()
    list_comes(june_no_leap)
    told = ask_at(2h + 5s)
    expect told.has(0s, 118ms) and told.is_synchronized()
    expect changes_logged() == [true, false, true]
  })
}

test "a confirmation that was ignored stays ignored under a new list" {
  with_list(june_unknown, "2027-06-30T23:59:00Z", () => {
    wait(2m)
    write_file("confirmed", "2027-06-30T23:59:30Z")
    wait_for_date("2027-07-01T00:02:00Z")
    list_comes(june_no_leap)
    reload_config([])
    wait(5s)
    expect lists_taken() == 1
      and times_logged("ignored the confirmation") == 1
      and ask().is_unconfirmed()
  })
}

test "a confirmation lapses at a waiting list's leap, and counts again once nothing waits" {
  is_put_back = each(false, true)
  with_list(never_expires, () => {
    wait_for_date("2027-06-30T12:00:05Z")
    list_comes(june_inserted)
    wait_for_date("2027-06-30T23:00:00Z")
    confirm()
    expect told_at("2027-06-30T23:59:57Z") == (0s, some(63ms))
    wait_for_date("2027-06-30T23:59:58Z")
    expect ask().is_unconfirmed()
    if is_put_back {
      wait_for_date("2027-07-01T01:00:00Z")
      list_comes(never_expires)
      expect told_at("2027-07-01T01:00:05Z") == (0s, some(118ms))
    }

    wait_for_date("2027-07-01T13:00:00Z")
    expect ask().is_unconfirmed() == not is_put_back
    expect times_logged("lapsed") == 1 and lists_taken() == 0
  })
}

test "a lapse at a waiting list's leap is logged with that reason" {
  with_local_clock("2027-06-30T23:00:00Z", leaps: never_expires, () => {
    confirm()
    wait_for_date("2027-06-30T23:10:00Z")
    list_comes(june_inserted)
    wait_for_date("2027-07-01T00:00:05Z")
    why = "the list that waits disagrees about a leap second"
    expect times_logged("the confirmation lapsed because {why}") == 1
  })
}

test "an answer lapses at a waiting list's leap" {
  with_upstream(Setup { date: "2027-06-30T22:59:00Z", leaps: never_expires }, () => {
    World.insert_leap(utc("2027-07-01T00:00:00Z"))
    midnight = 61m
    wait_until(5s)
    list_comes(june_inserted)
    wait_until(1m)
    World.respond_with([])
    expect ask_at(midnight - 3s + 1ms).is_synchronized()
    expect ask_at(midnight - 2s + 1ms).reply.is_unconfirmed()
    wait(midnight + 13h - World.elapsed())
    expect ask_at(midnight + 13h).reply.is_unconfirmed()
    expect times_logged("lapsed") == 1 and lists_taken() == 0
  })
}

test "a check from before a waiting list's leap is ignored after it, and a later one counts" {
  with_list(never_expires, "2027-06-30T23:00:00Z", () => {
    wait_for_date("2027-06-30T23:10:00Z")
    list_comes(june_inserted)
    wait_for_date("2027-07-01T00:00:05Z")
    write_file("confirmed", "2027-06-30T23:59:50Z")
    wait_for_date("2027-07-01T13:00:00Z")
    expect ask().is_unconfirmed()
      and times_logged("ignored the confirmation at 2027-06-30T23:59:50") == 1
    wait_for_date("2027-07-01T13:00:30Z")
    move_clock(-1s)
    wait_for_date("2027-07-01T13:01:00Z")
    confirm()
    expect told_at("2027-07-01T13:01:10Z") == (0s, some(10ms)) and lists_taken() == 1
  })
}

test "a check that was read after a leap doesn't count under a later list that has the leap" {
  with_list(never_expires, "2027-06-30T23:00:00Z", () => {
    wait_for_date("2027-07-01T00:00:05Z")
    write_file("confirmed", "2027-06-30T23:59:50Z")
    wait_for_date("2027-07-01T13:00:00Z")
    list_comes(june_inserted)
    expect ask().is_unconfirmed() and lists_taken() == 1 and times_logged("lapsed") == 1
    wait_for_date("2027-07-01T13:00:10Z")
    list_comes(june_no_leap)
    expect told_at("2027-07-01T13:00:15Z") == (0s, some(712ms))
  })
}

test "nor does one that was made a second after it, and the log says why" {
  with_local_clock("2027-06-30T23:00:00Z", leaps: never_expires, () => {
    wait_for_date("2027-07-01T00:00:10Z")
    write_file("confirmed", "2027-07-01T00:00:01Z")
    wait_for_date("2027-07-01T13:00:00Z")
    expect ask().is_synchronized()
    wait_for_date("2027-07-01T13:00:01Z")
    list_comes(june_inserted)
    expect lists_taken() == 1 and ask().is_unconfirmed()
    why = "it was made or read too close to a leap second that's now listed, or across it"
    expect times_logged("the confirmation lapsed because {why}") == 1
  })
}

// The second answer comes halfway through the inserted second, and reads like the second before.
test "an answer from inside a leap doesn't count under a later list that has the leap" {
  setup = Setup { date: "2027-06-30T23:58:56.5Z", leaps: never_expires, options: "--window 2s" }
  with_upstream(setup, () => {
    World.insert_leap(utc("2027-07-01T00:00:00Z"))
    wait_until(65s)
    World.respond_with([])
    wait_until(70s)
    list_comes(june_inserted)
    expect ask_at(2h).reply.is_unconfirmed() and lists_taken() == 1
  })
}

test "an answer's second lapse is logged too" {
  with_upstream(Setup { date: "2027-06-30T23:50:00Z", leaps: june_unknown }, () => {
    wait_until(1s)
    World.respond_with([])
    expect ask_at(11m).reply.is_unconfirmed()
    wait_until(12m)
    list_comes(june_no_leap)
    expect ask_at(13m).is_synchronized()
    wait_until(14m)
    list_comes(june_unknown)
    expect ask_at(15m).reply.is_unconfirmed() and times_logged("lapsed") == 2
  })
}

type Arrival = Int where 0 <= it <= 4
type Arrivals = List<Arrival> where it.size <= 10

// Every ten seconds from 23:59:40, one of four lists comes, or else the source vouches for the
// time.
test "with either source, a lapse is logged each time that a client finds it unconfirmed again" (
  arrivals: Arrivals,
) {
  is_local = each(false, true)
  setup = Setup {
    date: "2027-06-30T23:59:30Z",
    leaps: june_unknown,
    options: "--upstream-interval 10s",
  }

  with_upstream(setup, () => {
    if is_local {
      kill()
      start_with("--listen 127.0.0.1:8090 --leaps leaps --confirmed confirmed --burst 1000")
    }

    var was_confirmed = false, lapses = 0
    for index, arrival in [Arrival(4)] + arrivals {
      wait_until(index * 10s + 5s)
      list = [june_unknown, june_inserted, june_no_leap, never_expires].get(arrival)
      World.respond_with(if list is none { [Response {}] } else { [] })
      if list is some(text) {
        write_file("leaps", text)
      } else {
        write_file("confirmed", "{World.utc_now()}")
      }

      for halves in 1..20 {
        is_confirmed = not ask_at(index * 10s + 5s + halves * 500ms).reply.is_unconfirmed()
        if was_confirmed and not is_confirmed { lapses += 1 }
        was_confirmed = is_confirmed
      }

      expect times_logged("lapsed") == lapses
    }
  })
}
