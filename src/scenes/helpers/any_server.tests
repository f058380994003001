// What a scene can do to the server and see of it, whatever its source of time.
import server/scenarios {
  checkpoint, run_command, send_sigterm, udp_connect_to, wait, write_bytes, write_file,
}
import /src/client { Reply, request }
import /src/main
import /src/sample_lists { June }

// Later starts keep these arguments.
pub fn start_with(arguments: Str) { scenarios.start(arguments.words().map(word => Text(word))) }

// Sends a datagram, and returns the one that comes back, which is empty if none does.
pub fn exchange(datagram: [u8], name: Str = "client") -> List<u8> {
  udp_connect_to(name, 8090)
  write_bytes(name, datagram, 100ms).bytes()
}

pub fn ask() -> Reply { client.decode(exchange(request())) }

// Asks until a server that's starting answers.
pub fn first_reply() -> Reply {
  var reply = List<u8>()
  while reply.is_empty() { reply = exchange(request()) }
  client.decode(reply)
}

// A client that fails the test if its time ever goes back.
pub type WaryClient { latest: Moment }

pub fn WaryClient.new() -> WaryClient { WaryClient { latest: ask().time() } }

pub fn WaryClient.ask(edit self) -> Reply {
  reply = ask()
  expect reply.time() >= @latest
  @latest = reply.time()
  reply
}

// Asks for long enough that a confirmation is read, and time that stands still for it moves on.
pub fn WaryClient.keep_asking(edit self) {
  for _ in 0..40 {
    wait(100ms)
    _ = @ask()
  }
}

// Returns once the server has had its five seconds to read the list.
pub fn list_comes(leaps: Str) {
  write_file("leaps", leaps)
  wait(5s)
}

// All that's been logged since the scene began.
pub fn log() -> Text { scenarios.server_log(0).join("\n") }

pub fn times_logged(text: Str) -> Int { log().count(text) }

pub fn lists_taken() -> Int { times_logged("took a new leap list") }

// The last of the lists from `June.list` that was taken.
pub fn last_list_taken() -> June? {
  logged = log()
  line = try logged.lines().last_where(line => line.contains("took a new leap list"))
  June.all.first_where(june => line.contains("expires at 2030-01-0{Int(june) + 1}"))
}

pub fn expect_clean_stop(limit: Duration) {
  since = checkpoint()
  began = Clock.monotonic()
  send_sigterm()
  expect since.exit_codes() == [0] and Clock.monotonic() - began <= limit
}

// A scene of its own, in which the server has to exit with 2. Returns what it says.
pub fn refusal(arguments: Str, files: [(Str, [u8])]) -> Text {
  var message = ""
  scenarios.run(main.main, autostart: false, files: files, () => {
    began = Clock.monotonic()
    ended = run_command(arguments)
    expect ended.exit_code == 2 and Clock.monotonic() - began <= 5s
    message = ended.stderr
  })

  message
}
