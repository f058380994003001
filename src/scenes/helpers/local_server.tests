// Scenes of a server that keeps time by the machine's clock, and an operator who confirms it.
import sim
import server/scenarios { move_clock, send_sigterm, start, wait, write_file }
import /src/client { utc }
import /src/main
import /src/sample_lists { leaps_both_ways }
import ./any_server { ask, start_with }

pub const local_options = "--listen 127.0.0.1:8090 --leaps leaps --confirmed confirmed"

// Starts the server with these extra options, three seconds before the scene begins at `date`.
pub fn with_local_clock(
  date: Str = "2020-06-01T00:00:00Z",
  options: Str = "",
  leaps: Str = leaps_both_ways,
  scene: fn(),
) {
  sim.set_max_delay(0ms)  // These tests depend on exact times.
  scenarios.run(main.main, autostart: false, files: [("leaps", leaps)], () => {
    move_clock(utc(date) - 3s - Clock.now().round_down(1ms))
    start_with("{local_options} {options}")
    wait_for_date(date)
    scene()
  })
}

// The same, for a scene about this list. Its client may ask as often as it likes.
pub fn with_list(leaps: Str, date: Str = "2027-06-30T10:00:00Z", options: Str = "", scene: fn()) {
  with_local_clock(date, "--burst 1000 {options}", leaps, scene)
}

// Returns once the server has had its two seconds to start listening.
pub fn restart() {
  send_sigterm()
  start([])
  wait(2s)
}

pub fn wait_for_date(date: Str) { wait(utc(date) - Clock.now().round_down(1ms)) }

// Writes the machine's date to the file, and gives the server time to notice.
pub fn confirm() {
  write_file("confirmed", "{Clock.now().round_down(1s)}\n")
  wait(3s)
}

// How far the served time is ahead of the machine's date, in whole milliseconds. A scene's date has
// a made-up fraction of a millisecond, which its steady clock doesn't follow.
pub fn offset() -> Duration {
  date = Clock.now().round_down(1ms)
  ask().time().round_down(1ms) - date
}

// In whole tenths of a second.
pub fn stated_error() -> Duration { Int(ask().root_dispersion) * 10 / 65_536 * 100ms }

// How far the time is then ahead of the machine's date, to the nearest millisecond, and its error.
pub fn told_at(date: Str) -> (Duration, Duration?) {
  wait_for_date(date)
  reply = ask()
  ((reply.time() + 500us).round_down(1ms) - utc(date), reply.vouched_error())
}
