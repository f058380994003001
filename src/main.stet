// Reads the options, and serves until SIGTERM or Ctrl-C.
must only panic explicitly

import cli
import error
import net
import serving
import settings
import tasks
import server/config
import ./accuracy { Reading }
import ./answer { Service }
import ./clocks
import ./command_line { Options }
import ./confirmation
import ./in_force { Current, InForce }
import ./lapse_log { LapseLog, Lapses }
import ./leap_file { LeapFile }
import ./leap_watch
import ./local_clock { LocalClock, Machine }
import ./local_watch
import ./script
import ./server
import ./smear { Schedule }
import ./startup { Start }
import ./upstream
import ./upstream_clock { Followed, UpstreamClock }

// The exit code is 2 for a bad option or file, and 1 for any other failure.
fn main() {
  options = cli.read<Options>("smeard")
  schedule = load_first_list(options.leap_file())
  with InForce = Current(Service { schedule, policy: options.policy(), pace: options.pace() }) {
    match (options.confirmed, options.script, options.upstream) {
      (some(file), none, none) => serve_local_clock(options, file.path())
      (none, some(file), none) => serve_script(options, file.path())
      (none, none, some(peer)) => serve_upstream(options, peer)
      else => fail cli.invalid("smeard", "give either --confirmed or --script, or else --upstream")
    }
  }
}

fn load_first_list(file: LeapFile) -> Schedule {
  loaded = file.load() catch e { fail config.exit_error(2, "{e}") }
  schedule = loaded else panic("nothing cancels main")
  file.log_if_expired(schedule)
  schedule
}

fn serve_script(options: Options, file: Path) {
  clock = script.load(file, InForce.service().schedule) catch e { fail config.exit_error(2, "{e}") }
  began = Clock.monotonic()
  serve(options.listen, () => clock.read(Clock.monotonic() - began))
}

fn serve_local_clock(options: Options, file: Path) {
  left_over = confirmation.read(file) catch e { fail config.exit_error(2, "{e}") }
  Log.line("a new confirmation is needed: unsynchronized until a time is written to {file}")
  start = wait_to_start() else return
  with Machine = LocalClock(start, left_over), Lapses = LapseLog() {
    tasks.cancel_when(
      () => serve(options.listen, () => Machine.read(InForce.service().schedule, clocks.sample())),
      () => keep_local_clock(options, file),
    )
  }
}

fn keep_local_clock(options: Options, file: Path) {
  tasks.cancel_when(
    () => tasks.cancel_when(() => confirmation.watch(file), local_watch.watch),
    () => leap_watch.watch(
      options.leap_file(),
      (from, to, now) => Machine.change_list(from, to, now),
    ),
  )
}

fn serve_upstream(options: Options, peer: settings.Peer) {
  reference_id = command_line.upstream_address(peer)
  start = wait_to_start() else return
  with Followed = UpstreamClock(reference_id, start), Lapses = LapseLog() {
    serve(
      options.listen,
      () => Followed.read(InForce.service().schedule, clocks.sample()),
      until: () => tasks.cancel_when(() => follow_upstream(options, peer), wait_for_term),
    )
  }
}

fn follow_upstream(options: Options, peer: settings.Peer) {
  tasks.cancel_when(
    () => upstream.follow(peer, options.upstream_interval),
    () => leap_watch.watch(
      options.leap_file(),
      (from, to, now) => Followed.change_list(from, to, now),
    ),
  )
}

// Returns none if the server is told to stop while it waits.
fn wait_to_start() -> Start? {
  _ = Reload.wait(-1)  // This returns at once, and from then on a SIGHUP doesn't end the server.
  tasks.cancel_when(() => startup.wait(InForce.service().schedule), wait_for_term)
}

// `until` starts once the server listens, and returns when it's time to stop.
fn serve(
  address: net.Address,
  read_clock: fn() -> Reading,
  until: concurrent fn() = wait_for_term,
) {
  _serving = serving.begin()
  socket = net.listen_udp(address.host, address.port)
  port = LocalPort.of_socket(socket) else panic("an open UDP socket has a port")
  Console.line("listening on {address.line_with_port(port)}")
  was_told_to_stop = tasks.cancel_when(() => {
    server.answer_requests(socket, read_clock)
    tasks.is_canceled()
  }, until)

  if not was_told_to_stop { fail error.other("the socket failed") }
}

fn wait_for_term() { _ = Signal.wait_for_term() }
