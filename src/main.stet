// Reads the options, and serves until SIGTERM or Ctrl-C.
import cli
import error
import net
import serving
import tasks
import ./server

// An SNTP server that spreads each leap second smoothly over hours.
data Options is cli.Cli {
  listen: net.Address,  // the UDP address to answer on
}

// The exit code is 2 for a bad option, and 1 for any other failure.
fn main() {
  options = cli.read<Options>("smeard")
  _serving = serving.begin()
  socket = net.listen_udp(options.listen.host, options.listen.port)
  port = LocalPort.of_socket(socket) else panic("an open UDP socket has a port")
  Console.line("listening on {options.listen.line_with_port(port)}")
  was_told_to_stop = tasks.cancel_when(
    () => {
      server.serve(socket)
      tasks.is_canceled()
    },
    () => { _ = Signal.wait_for_term() },
  )
  if not was_told_to_stop { fail error.other("the socket failed") }
}
