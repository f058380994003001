// No confirmation or answer vouches for the time across a leap that an expired list may lack.
import time { Date }
import server/scenarios { checkpoint, move_clock, reload_config, wait, write_file }
import /src/client { utc }
import /src/fake_upstream { Response, World }
import /src/sample_lists { expired_in_2026, june_unknown, never_expires }
import ./helpers/any_server { WaryClient, ask, times_logged }
import ./helpers/following_server {
  Setup, ask_at, changes_logged, is_about, wait_until, with_upstream,
}
import ./helpers/local_server { confirm, restart, wait_for_date, with_list, with_local_clock }
import ./helpers/scripted_server { reply_after }

with scenarios, World = fake_upstream.new_world()

test "a script's confirmation lapses two seconds before a leap that an expired list may lack" {
  (leaps, seconds, time, error) = each<(Str, Int, Str, Duration?)>(
    (expired_in_2026, 3597, "2026-12-31T23:59:57Z", some(63ms)),
    (expired_in_2026, 3598, "2026-12-31T23:59:58Z", none),
    (expired_in_2026, 7200, "2027-01-01T01:00:00Z", none),
    (never_expires, 7200, "2027-01-01T01:00:00Z", some(118ms)),
  )
  reply = reply_after(leaps, "2026-12-31T23:00:00Z", seconds)
  expect reply.time() == utc(time) and reply.vouched_error() == error
  expect reply.is_unconfirmed() == (error is none)
}

test "an expired list serves from two seconds after a possible leap, and around other midnights" {
  (date, error) = each<(Str, Duration?)>(
    ("2026-07-01T00:00:02Z", some(10ms)),
    ("2026-07-01T00:00:01Z", none),
    ("2026-01-01T00:00:01Z", some(10ms)),
    ("2026-10-01T00:00:01Z", some(10ms)),
  )
  reply = reply_after(expired_in_2026, date, 0)
  expect reply.time() == utc(date) and reply.vouched_error() == error
  expect reply.is_unconfirmed() == (error is none)
}

type Year = Int where 1972 <= it <= 9990
type Quarter = Int where 0 <= it <= 4
type FewSeconds = Int where -3 <= it <= 3

// A time close to the start of a quarter, counting from the start of some year.
type Near { quarter: Quarter, seconds: FewSeconds }

type LeapSeconds = Int where -1 <= it <= 1

fn quarter_start(year: Year, quarter: Quarter) -> Moment {
  Date { year: year + quarter / 4, month: quarter % 4 * 3 + 1, day: 1 }.start_of_day()
}

fn Near.time(self, year: Year) -> Moment { quarter_start(year, @quarter) + @seconds * 1s }

fn since_1900(date: Moment) -> Int { (date - utc("1900-01-01T00:00:00Z")).seconds() }

test "a confirmation counts for just as long as the list can say which leaps have come since" (
  year: Year,
  listed: [LeapSeconds; 5],
  expiry: Near,
  one: Near,
  other: Near,
) {
  confirmed = min(one.time(year), other.time(year))
  now = max(one.time(year), other.time(year))
  var lines: List<Text> = ["#@ {since_1900(expiry.time(year))}", "0 0"]
  var elapsed = (now - confirmed).seconds(), is_known = true
  for quarter, seconds in listed {
    midnight = quarter_start(year, quarter)
    if seconds != 0 {
      lines.push("{since_1900(midnight)} {listed[..quarter + 1].sum()}")
      if confirmed < midnight <= now { elapsed += seconds }
    } else if quarter % 2 == 0 and midnight >= expiry.time(year) {
      if now >= midnight - 2s and confirmed < midnight + 2s { is_known = false }
    }
  }

  expect reply_after(lines.join("\n"), "{confirmed}", elapsed).is_unconfirmed() == not is_known
}

test "the local clock needs confirming after a possible leap, whether its date stepped or not" {
  step = each(0s, -1s, 1s)
  with_local_clock("2026-12-31T23:58:00Z", "--burst 1000", () => {
    write_file("leaps", expired_in_2026)
    restart()
    wait_for_date("2026-12-31T23:59:00Z")
    confirm()
    since = checkpoint()
    wait_for_date("2026-12-31T23:59:50Z")
    midnight = Clock.monotonic() + 10s
    var wary = WaryClient()
    for quarters in -39..120 {
      past = quarters * 250ms
      wait(midnight + past - Clock.monotonic())
      if past == 0s { move_clock(step) }
      if past == 20s { write_file("confirmed", "{Clock.now().round_down(1s)}") }
      reply = wary.ask()
      if past < -2s or past >= 22s + max(-step, 0s) { expect reply.vouched_error() is not none }
      if -2s <= past < 20s { expect reply.is_unconfirmed() }
      if past < -2s or past >= 10s {
        expect times_logged("lapsed because the list has expired") == if past < 0s { 0 } else { 1 }
      }
    }

    // An older check is ignored, and doesn't take the place of the one that counts.
    write_file("confirmed", "2026-12-31T23:59:30Z")
    wait(3s)
    expect ask().is_synchronized()
      and since.was_logged("ignored the confirmation at 2026-12-31T23:59:30")
  })
}

test "a confirmation that lapses within a second of being read is logged as a lapse of its own" {
  with_list(expired_in_2026, "2026-06-30T23:59:50Z", () => {
    confirm()
    wait_for_date("2026-07-01T00:00:00Z")
    move_clock(184 * 24h - 1m)
    wait_for_date("2026-12-31T23:59:57.5Z")
    expect times_logged("lapsed") == 1
    reload_config([("confirmed", "2026-12-31T23:59:57Z")])
    wait(2s)
    expect times_logged("the clock was confirmed") == 2 and times_logged("lapsed") == 2
  })
}

test "an answer lapses at a possible leap, and the second is slewed out afterward" {
  setup = Setup { date: "2026-12-31T23:00:00Z", leaps: "#@ 3991593600\n{never_expires}" }
  with_upstream(setup, () => {
    World.insert_leap(utc("2027-01-01T00:00:00Z"))
    answered = 57 * 64s  // the first request after midnight
    var previous = ask_at(1h - 3s + 1ms)
    for quarters in 1..400 {
      at = 1h - 3s + quarters * 250ms
      told = ask_at(at + 1ms)
      expect told.reply.is_unconfirmed() == (1h - 2s <= at < answered)
      expect is_about(told.reply.time() - previous.reply.time(), 250ms)
      if at == answered {
        expect told.has(1s, 1010ms) and told.reply.is_unsynchronized()
      }

      if at == answered + 30s { expect told.has(985ms, 995.5ms) and told.is_synchronized() }
      previous = told
    }

    for since in 1..=21 {
      expect is_about(ask_at(answered + since * 100s).ahead, max(1s - since * 50ms, 0s))
    }

    expect changes_logged() == [true, false, true] and times_logged("step") == 0
    expect times_logged("lapsed because the list has expired") == 1
  })
}

test "a first answer that ran ahead past a possible leap is put right by three good ones" {
  setup = Setup {
    date: "2026-12-31T23:00:00Z",
    leaps: "#@ 3991593600\n{never_expires}",
    responses: [Response { ahead: 2h }],
  }

  with_upstream(setup, () => {
    wait_until(1s)
    World.respond_with([Response {}])
    expect ask_at(129s).reply.is_unconfirmed()
    told = ask_at(193s)
    expect told.has(0s, 10ms) and told.is_synchronized()
  })
}

test "each answer that lapses at once is logged as a lapse of its own" {
  responses: List<Response> = [Response { ahead: 2h }]
  with_upstream(Setup { date: "2027-06-30T23:00:00Z", leaps: june_unknown, responses }, () => {
    wait_until(1s)
    World.respond_with([Response {}])
    expect ask_at(70s).reply.is_unconfirmed() and times_logged("lapsed") == 1
    expect ask_at(190s).reply.is_unconfirmed() and times_logged("lapsed") == 2
    told = ask_at(200s)
    expect told.has(0s, 10ms) and told.is_synchronized() and times_logged("lapsed") == 2
  })
}
