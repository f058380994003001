// Scenes of a server that follows the fake upstream. Their tests have to provide `World`.
import sim
import server/scenarios { move_clock, wait }
import /src/client { Reply, utc }
import /src/fake_upstream { Response, World }
import /src/main
import /src/sample_lists { never_expires }
import ./any_server { ask, log, start_with }

pub const upstream_options = "--listen 127.0.0.1:8090 --leaps leaps --upstream 127.0.0.1:123"

pub data Setup {
  date: Text = "2020-06-01T00:00:00Z",  // true UTC when the server listens
  date_ahead: Duration = 0s,            // how wrong the machine's date is
  drift: Int = 0,                       // how many microseconds its clocks lose each second
  leaps: Text = never_expires,
  options: Text = "",
  responses: List<Response> = [Response {}],
  upstream_starts: Duration = 0s,  // counted from when the server is started
}

// The scene begins at 0 s, when the server listens and sends its first request.
pub fn with_upstream(setup: Setup = Setup {}, scene: fn()) {
  sim.set_max_delay(0ms)  // These tests depend on exact times.
  files: List<(Str, [u8])> = [("leaps", setup.leaps)]
  scenarios.run(
    main.main,
    autostart: false,
    files: files,
    beside: () => fake_upstream.serve(setup.upstream_starts),
    () => {
      World.begin(Clock.monotonic() + 2s, utc(setup.date), setup.drift)
      World.respond_with(setup.responses)
      move_clock(World.utc_now() + setup.date_ahead - Clock.now().round_down(1ms))
      start_with("{upstream_options} --burst 1000000 {setup.options}")
      wait_until(0s)
      scene()
    },
  )
}

// A longer wait would move the clock in jumps, and skip requests.
pub fn wait_until(elapsed: Duration) {
  while World.elapsed() < elapsed { wait(min(elapsed - World.elapsed(), 10m)) }
}

// What a client is told, and how far that's ahead of true UTC.
pub data Told { reply: Reply, ahead: Duration }

pub fn Told.has(self, ahead: Duration, error: Duration) -> Bool {
  is_about(@ahead, ahead) and is_about(@reply.error(), error)
}

// The fake upstream has stratum 2.
pub fn Told.is_synchronized(self) -> Bool { @reply.is_synchronized(stratum: 3) }

pub fn ask_at(elapsed: Duration) -> Told {
  wait_until(elapsed)
  truth = World.utc_now()
  reply = ask()
  Told { reply, ahead: reply.time() - truth }
}

pub fn is_about(found: Duration, expected: Duration) -> Bool { (found - expected).abs() < 1ms }

// Whether the server said that it was synchronized, at each change.
pub fn changes_logged() -> List<Bool> {
  log()
    .lines()
    .filter(line => line.contains("synchronized"))
    .map(line => not line.contains("unsynchronized"))
}

pub fn request_times() -> List<Duration> { World.requests().map(sent => sent.at) }
