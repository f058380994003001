// Scenes of a server whose clock follows a script.
import server/scenarios { wait }
import /src/client { Reply }
import /src/main
import /src/sample_lists { leaps_both_ways }
import ./any_server { exchange }

pub const script_options = "--listen 127.0.0.1:8090 --leaps leaps --script script"

// The scene begins when the server listens.
pub fn with_script(script: Str, leaps: Str = leaps_both_ways, options: Str = "", scene: fn()) {
  arguments = "{script_options} {options}"
  files: List<(Str, [u8])> = [("leaps", leaps), ("script", script)]
  scenarios.run(main.main, settings: arguments.words().list(), files: files, scene)
}

// The reply of a clock that's confirmed at `date`, and stops this many seconds later.
pub fn reply_after(leaps: Str, date: Str, seconds: Int, options: Str = "") -> Reply {
  var reply = List<u8>()
  with_script("0s set {date}\n0s confirm\n0s speed {seconds}\n1s speed 0", leaps, options, () => {
    wait(2s)
    reply = exchange(client.request())
  })

  client.decode(reply)
}
