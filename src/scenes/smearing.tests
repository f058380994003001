// Spreading a listed leap, with each source of time.
import server/scenarios { move_clock, wait }
import /src/client { utc }
import /src/fake_upstream { Response, World }
import ./helpers/any_server { ask, times_logged }
import ./helpers/following_server {
  Setup, ask_at, changes_logged, is_about, wait_until, with_upstream,
}
import ./helpers/local_server { offset, with_local_clock }
import ./helpers/scripted_server { with_script }

with scenarios, World = fake_upstream.new_world()

test "time bends across a leap, whether the machine's date repeats the second or not" {
  step = each(-1s, 0s)
  with_local_clock("2016-12-31T23:59:50Z", "--window 9s --min-interval 100ms", () => {
    began = Clock.monotonic()
    var previous = ask().time(), asked_at = began, has_stepped = false
    while Clock.monotonic() - began < 20s {
      if not has_stepped and Clock.monotonic() - began >= 10s {
        move_clock(step)
        has_stepped = true
      }

      wait(100ms)
      now = Clock.monotonic()
      time = ask().time()
      expect (now - asked_at) * 9 / 10 <= time - previous <= now - asked_at
      previous = time
      asked_at = now
    }

    expect offset() == -1s - step
  })
}

test "a server that starts in a window joins the smear where it is" {
  (date, expected) = each(
    ("2016-12-31T18:00:00.25Z", -250ms),
    ("2017-01-01T05:59:59.75Z", 250ms),
    ("2029-12-31T17:59:59.75Z", 250ms),
    ("2030-01-01T06:00:00.25Z", -250ms),
  )
  with_local_clock(date, () => { expect offset() == expected })
}

test "a scripted clock rehearses a day's smear, and the loss of synchronization, in seconds" {
  script = """
    0s set 2016-12-31T12:00:00Z
    0s speed 0
    0s confirm
    10s speed 86401
    10.5s speed 0
    20s speed 86401
    20.5s speed 0
    30s confirm
    """
  with_script(script, () => {
    expect ask().is_synchronized() and ask().time() == utc("2016-12-31T12:00:00Z")
    wait(15s)
    expect ask().is_synchronized() and ask().time() == utc("2017-01-01T00:00:00Z")
    wait(10s)
    expect not ask().is_synchronized() and ask().time() == utc("2017-01-01T12:00:00Z")
    wait(10s)
    expect ask().is_synchronized()
      and client.moment_of(ask().reference) == utc("2017-01-01T12:00:00Z")
  })
}

test "a listed leap is smeared, though the upstream announces it and steps" {
  step = each(-1s, 0s)
  setup = Setup { date: "2016-12-31T11:00:00Z", responses: [Response { first_byte: 0x64 }] }
  with_upstream(setup, () => {
    World.insert_leap(utc("2017-01-01T00:00:00Z"))
    midnight = 13h
    hours = List.filled_by(26, hour => (hour + 1) * 1h + if hour >= 12 { 1s } else { 0s })
    near_midnight = List.filled_by(400, quarters => midnight - 20s + quarters * 250ms)
    var previous = Moment.epoch(), ahead = Map<Duration, Duration>()
    for at in Set.of(hours + near_midnight).keys().sorted() {
      wait_until(at)
      if at == midnight {
        move_clock(step)
        World.respond_with([Response {}])
      }

      told = ask_at(at)
      expect told.is_synchronized() and told.reply.error() <= 12ms and told.reply.time() > previous
      previous = told.reply.time()
      ahead[at] = told.ahead
    }

    for (at, expected) in [(7h, -250ms), (19h + 1s, 250ms), (26h + 1s, 0s)] {
      expect ahead.get(at) is some(found) and is_about(found, expected)
    }

    expect changes_logged() == [true] and times_logged("step") == 0
  })
}

test "a server that's asking every second ignores the answers near a listed leap" {
  options = "--upstream-interval 1s --window 10s"
  step = each(-1s, 0s)
  with_upstream(Setup { date: "2016-12-31T23:59:50.5Z", options }, () => {
    World.insert_leap(utc("2017-01-01T00:00:00Z"))
    for halves in 1..40 {
      wait_until(halves * 500ms)
      if halves == 19 { move_clock(step) }
      expect is_about(ask_at(halves * 500ms).reply.error(), 10ms)
    }

    expect ask_at(20s).has(0s, 10ms) and times_logged("too close to a leap") == 1
  })
}
