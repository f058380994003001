// A restart around a leap never turns the time back.
import server/scenarios { becomes_true, kill, move_clock, start, wait }
import /src/client { request }
import /src/fake_upstream { World }
import ./helpers/any_server { ask, exchange, first_reply, start_with }
import ./helpers/following_server { Setup, ask_at, upstream_options, with_upstream }
import ./helpers/local_server { with_local_clock }

with scenarios, World = fake_upstream.new_world()

test "a restart around a leap never turns the time back" {
  downtime = each(0s, 200ms, 900ms)
  with_local_clock("2016-12-31T23:59:50Z", "--window 1h", () => {
    began = Clock.monotonic()
    wait(9.9s)
    last = ask().time()
    wait(began + 10s - Clock.monotonic())
    move_clock(-1s)
    kill()
    wait(downtime)
    start([])
    expect becomes_true(6s, () => not exchange(request()).is_empty())

    // It has gone on by as long as it was away, less the smear's share.
    away = Clock.monotonic() - began - 9.9s
    expect away - 2ms <= ask().time() - last <= away + 1ms
  })
}

test "nor does a restart onto a date that a leap has left a second behind" {
  (date, step) = each(
    ("2029-12-31T23:59:50Z", 0s),   // The machine ignores a deleted second.
    ("2017-01-01T02:00:00Z", -1s),  // It's stepped two hours late for an inserted one.
  )
  with_local_clock(date, "--window 2s", () => {
    wait(1m)
    last = ask().time()
    move_clock(step)
    kill()
    start([])
    expect first_reply().time() >= last
  })
}

test "a restart onto a date that a leap has left a second behind doesn't turn the time back" {
  with_upstream(Setup { date_ahead: -1s }, () => {
    last = ask_at(1m).reply.time()
    kill()
    World.respond_with([])
    start_with(upstream_options)
    reply = first_reply()
    expect reply.time() >= last and reply.stratum == 16
  })
}
