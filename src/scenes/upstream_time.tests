// What good answers do to the time and the error, and how the changes are logged.
import server/scenarios { move_clock, wait, write_file }
import /src/client { utc }
import /src/fake_upstream { Response, World, kiss }
import /src/sample_lists { june_inserted, never_expires }
import ./helpers/any_server { times_logged }
import ./helpers/following_server {
  Setup, ask_at, changes_logged, is_about, request_times, wait_until, with_upstream,
}

with scenarios, World = fake_upstream.new_world()

test "the first good answer sets the time, and its error grows until it passes the limit" {
  // The root delay is 20 ms, and the dispersion is 5 ms.
  slow = Response {
    way_out: 30ms,
    hold: 100ms,
    way_back: 10ms,
    root_delay: 1311,
    root_dispersion: 328,
  }

  with_upstream(Setup { date_ahead: -1h, responses: [slow] }, () => {
    waiting = ask_at(50ms)
    expect waiting.reply.is_unconfirmed() and is_about(waiting.ahead, -1h)
    told = ask_at(1s)
    expect told.has(10ms, 45ms) and told.is_synchronized() and told.reply.root_delay == 0
    expect told.reply.reference_id.bytes == [127, 0, 0, 1]
    expect client.moment_of(told.reply.reference) == utc("2020-06-01T00:00:00.15Z")
    World.respond_with([])
    expect ask_at(1000s).has(10ms, 60ms)
    wait(63_600s - World.elapsed())
    expect ask_at(63_600s).is_synchronized()
    expect changes_logged() == [true]
    expect ask_at(63_700s).reply.is_unsynchronized()
    wait_until(64_000s)
    expect changes_logged() == [true, false]
    expect times_logged("no good answer") == 1
  })
}

test "a small gap is closed gently, even if the upstream falls silent" {
  sign = each(1, -1)
  with_upstream(() => {
    wait_until(1s)
    World.respond_with([Response { ahead: -100ms * sign }])
    for (since, left, error) in [
      (1ms, 100ms, 110ms),
      (100s, 50ms, 61.5ms),
      (200s, 0s, 13ms),
      (1000s, 0s, 25ms),
    ] {
      told = ask_at(64s + since)
      World.respond_with([])
      expect told.has((left - 100ms) * sign, error) and told.is_synchronized()
      expect told.reply.reference <= told.reply.transmit
    }
  })
}

test "one answer that's an hour out, or three that disagree, only leave the server unsynchronized" {
  wrong = each<List<Duration>>([1h], [1h, 2h, 3h])
  with_upstream(() => {
    wait_until(1s)
    for index, ahead in wrong {
      World.respond_with([Response { ahead }])
      for since in [1s, 63s] {
        told = ask_at((index + 1) * 64s + since)
        expect told.has(0s, ahead + 10.5ms) and told.reply.is_unsynchronized()
      }
    }

    World.respond_with([Response {}])
    told = ask_at((wrong.size + 1) * 64s + 1s)
    expect told.has(0s, 10ms) and told.is_synchronized() and times_logged("step") == 0
  })
}

test "after the machine sleeps, the time steps at the third answer" {
  with_upstream(() => {
    wait_until(10s)
    World.pass_unseen(1h)
    move_clock(1h)
    for at in [10s, 65s, 129s, 191s] {
      told = ask_at(at)
      expect told.has(-1h, 1h + 10.5ms) and told.reply.is_unsynchronized()
    }

    expect times_logged("step") == 0
    told = ask_at(193s)
    expect told.has(0s, 10ms) and told.is_synchronized()
    expect times_logged("stepped the time by 3600s") == 1
    expect changes_logged() == [true, false, true]
  })
}

test "the date's step for a leap isn't in the error, and a later jump is" {
  with_upstream(Setup { date: "2027-06-30T23:50:00Z", leaps: june_inserted }, () => {
    World.insert_leap(utc("2027-07-01T00:00:00Z"))
    wait_until(1s)
    World.respond_with([])
    wait_until(600s)
    move_clock(-1s)
    wait_until(900s)
    move_clock(300ms)
    told = ask_at(1200s)
    expect told.is_synchronized() and is_about(told.reply.error(), 328ms)
  })
}

test "a change is logged within two seconds, even while an answer is awaited, or after a DENY" {
  responses = each<List<Response>>([], [kiss("DENY")])
  at = each(63.1s, 64.1s, 70.5s)
  with_upstream(() => {
    wait_until(1s)
    World.respond_with(responses)
    for index, jump in [1h, -1h] {
      wait_until(at + index * 64s)
      move_clock(jump)
      wait(2s)
      expect changes_logged() == [true, false, true][..index + 2]
    }
  })
}

test "a change is logged even if an answer undoes it at once" {
  with_upstream(Setup { responses: [Response { hold: 500ms }] }, () => {
    wait_until(63.9s)
    move_clock(1h)
    expect ask_at(64.4s).reply.is_unsynchronized() and ask_at(64.6s).is_synchronized()
    expect changes_logged() == [true, false, true]
  })
}

type Sixteenths = Int where -4 <= it <= 4
type Tenths = Int where 0 <= it <= 4
type Drift = Int where -999 <= it <= 999
type Nap = short | long

table NewList       | text: Str {
  first             | never_expires
  fewer_past_leaps  | "3692217600 37"
  more_past_leaps   | "3550089600 35\n{never_expires}"
  future_leap       | june_inserted
  inserted_just_now | "3692217600 37\n3799958400 38"
  deleted_just_now  | "3692217600 37\n3799958400 36"
  damaged           | "3692217600"
}

// What happens in one interval.
type Turn =
  | answer(ahead: Sixteenths, way_out: Tenths, hold: Tenths, way_back: Tenths)
  | forgery  // it doesn't echo the request, and nor does the kiss that follows it
  | sleep(Nap)
  | set_date(is_ahead: Bool)
  | new_list(NewList)

type Turns = List<Turn> where it.size <= 24

// This knows the true time, which the server doesn't. The upstream is always as far out as it says
// that it may be, and the machine runs fast or slow.
test "whatever happens, the time is within its error, and only jumps at a logged step" (
  drift: Drift,
  turns: Turns,
) {
  options = "--upstream-interval 2s --base-error 0s --drift 1000 --max-error 2s"
  with_upstream(Setup { options, drift }, () => {
    var previous = ask_at(1.55s), steps = 0, unseen = 0s
    for index, turn in turns {
      match turn {
        :answer(ahead, way_out, hold, way_back) => World.respond_with([
          Response {
            ahead: ahead * 62.5ms,
            root_dispersion: u32(ahead.abs() * 4096),
            way_out: way_out * 100ms,
            hold: hold * 100ms,
            way_back: way_back * 100ms,
          },
        ])
        :forgery => World.respond_with([
          Response { ahead: 1s, is_echo_wrong: true },
          Response { ..kiss("DENY"), is_echo_wrong: true },
        ])
        :sleep(nap) => {
          length = if nap == :short { 700ms } else { 3s }
          World.pass_unseen(length)
          move_clock(length)

          // Only the date shows a sleep, and a scene's date has a made-up fraction of a
          // millisecond.
          unseen = 1ms
        }
        :set_date(is_ahead) => move_clock(if is_ahead { 1h } else { -1h })
        :new_list(list) => write_file("leaps", list.text)
      }

      for quarter in 0..4 {
        told = ask_at(2s * (index + 1) + quarter * 500ms + 50ms)
        expect told.ahead.abs() <= told.reply.error() + unseen
        if times_logged("stepped") == steps {
          expect (told.reply.time() - previous.reply.time() - 500ms).abs() <= 251us
        }

        steps = times_logged("stepped")
        previous = told
      }
    }

    expect request_times() == List.filled_by(turns.size + 1, index => index * 2s)
  })
}
