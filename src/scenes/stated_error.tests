// How the error grows on the local clock and under a script, and what a jump of the date adds.
import server/scenarios { move_clock, reload_config, wait, write_file }
import /src/sample_lists { leaps_both_ways }
import ./helpers/any_server { WaryClient, ask }
import ./helpers/local_server { confirm, offset, restart, stated_error, with_local_clock }
import ./helpers/scripted_server { reply_after }

with scenarios

test "the error grows from each confirmation, and past the limit the server is unsynchronized" {
  with_local_clock(options: "--drift 10000", () => {
    expect ask().is_unsynchronized()
    for _ in 0..2 {
      confirm()
      expect ask().is_synchronized() and stated_error() == 0s
      wait(50s)
      expect ask().is_synchronized() and stated_error() == 500ms
      wait(45s)
      expect ask().is_synchronized() and stated_error() == 900ms
      wait(2s)
      expect ask().is_unsynchronized() and stated_error() == 1s
    }
  })
}

test "the error and its limit follow the options, and their defaults" {
  (options, age, error, is_within_limit) = each(
    ("", 0s, u32(656), true),
    ("", 66_000s, u32(65_536), true),
    ("", 66_001s, u32(65_537), false),
    ("--base-error 250ms", 0s, u32(16_384), true),
    ("--base-error 250ms --drift 1000 --max-error 500ms", 250s, u32(32_768), true),
    ("--base-error 250ms --drift 1000 --max-error 500ms", 251s, u32(32_834), false),
    ("--base-error 0s --drift 1000 --max-error 3s", 3000s, u32(196_608), true),
    ("--base-error 0s --drift 1000 --max-error 3s", 3001s, u32(196_674), false),
  )
  reply = reply_after(leaps_both_ways, "2020-06-01T00:00:00Z", age.seconds(), options)
  expect reply.root_dispersion == error and reply.is_synchronized() == is_within_limit
}

test "a reload doesn't reset the error, and a restart leaves it unknown" {
  with_local_clock(options: "--drift 10000", () => {
    confirm()
    wait(50s)
    reload_config([])
    expect ask().is_synchronized() and stated_error() == 500ms
    restart()
    expect ask().is_unconfirmed()
  })
}

test "a small jump of the date is added to the stated error" {
  with_local_clock(() => {
    confirm()
    move_clock(each(500ms, -500ms))
    expect ask().is_synchronized() and stated_error() == 500ms
  })
}

test "a server stays synchronized through a leap, but after a restart it needs confirming" {
  with_local_clock("2016-12-31T23:59:50Z", () => {
    confirm()
    wait(7s)
    move_clock(each(-1s, 0s))
    expect ask().is_synchronized() and stated_error() == 0s
    wait(10s)
    restart()
    expect not ask().is_synchronized()
    confirm()
    expect ask().is_synchronized()
  })
}

// The steady clock stops while the machine sleeps, so to the server a sleep is a jump of the date.
test "a sleep after a leap is all in the error, whether the date stepped for the leap or not" {
  (date, step) = each(
    ("2016-12-31T23:59:50Z", -1s),
    ("2016-12-31T23:59:50Z", 0s),
    ("2029-12-31T23:59:50Z", 1s),
    ("2029-12-31T23:59:50Z", 0s),
  )
  slept = each(800ms, 1.9s)
  with_local_clock(date, () => {
    confirm()
    wait(7s)
    move_clock(step)
    wait(1m)
    move_clock(slept)
    expect stated_error() == slept and ask().is_synchronized() == (slept < 1s)
  })
}

test "time stands still when a late step for the leap is confirmed, and the error allows for it" {
  with_local_clock("2017-01-01T02:00:00Z", "--window 1h --max-error 5s --burst 1000", () => {
    confirm()
    move_clock(-1s)
    wait(1m)
    var wary = WaryClient()
    write_file("confirmed", "{Clock.now().round_down(1s)}")
    for _ in 0..40 {
      wait(100ms)
      date = Clock.now()
      reply = wary.ask()
      expect (reply.time() - date).abs() <= reply.error()
    }

    expect offset() == 0s and stated_error() == 0s
  })
}
