// Reads the options, and serves until SIGTERM or Ctrl-C.
import cli
import error
import net
import serving
import tasks
import ./answer { Service }
import ./local_clock { LocalClock }
import ./options as command_line { Options }
import ./server

// The exit code is 2 for a bad option or file, and 1 for any other failure.
fn main() {
  options = cli.read<Options>("smeard")
  schedule = command_line.load_schedule(options.leaps.path(), options.window)
  service = Service { schedule, policy: options.policy() }
  clock = LocalClock(local_clock.sample())
  _serving = serving.begin()
  socket = net.listen_udp(options.listen.host, options.listen.port)
  port = LocalPort.of_socket(socket) else panic("an open UDP socket has a port")
  Console.line("listening on {options.listen.line_with_port(port)}")
  was_told_to_stop = tasks.cancel_when(
    () => {
      server.serve(socket, service, clock)
      tasks.is_canceled()
    },
    () => { _ = Signal.wait_for_term() },
  )
  if not was_told_to_stop { fail error.other("the socket failed") }
}
