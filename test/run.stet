// Tries the built server on real sockets and clocks, with the largest datagram that UDP allows.
import exec
import io
import net
import settings
import tasks

const leaps = "3644697600 36\n3692217600 37\n"

fn main() {
  port = settings.port("PORT") else panic("PORT isn't set")
  io.save("leaps", leaps)
  try_local_clock(port)
  try_scripted_leap(port)
  try_upstream(port)
  try_new_lists(port)
}

fn try_local_clock(port: net.Port) {
  with_server(port, "--confirmed confirmed --burst 3 --min-interval 1h", socket => {
    if ask(socket, 1)[..2] != [0xe4, 16] { panic("it was synchronized without a confirmation") }
  })

  io.save("confirmed", "{Clock.now()}")
  with_server(port, "--confirmed confirmed --burst 4 --min-interval 1h", socket => {
    _ = tasks.sleep(2s)
    if ask(socket, 1)[..2] != [0xe4, 16] {
      panic("it believed a confirmation from before it started")
    }

    io.save("confirmed", "{Clock.now()}")
    _ = tasks.sleep(4s)
    before = Clock.now()
    reply = ask(socket, 2, size: 65_507)
    if reply[..2] != [0x24, 1] { panic("it wasn't synchronized") }

    // The server reads its two clocks one after the other, and may be paused between them.
    if not before - 100ms <= served_time(reply) <= Clock.now() + 100ms { panic("the wrong time") }
    kisses = List.filled_by(1000, n => u64(n)).count(n => ask(socket, n)[12..16] == "RATE".bytes)
    if kisses != 998 { panic("{kisses} requests were refused") }
  })
}

// Polls as fast as it can, from before a two-second window until after it.
fn try_scripted_leap(port: net.Port) {
  io.save("script", "0s set 2016-12-31T23:59:58Z\n0s confirm\n0s speed 2\n")
  with_server(port, "--script script --window 2s --burst 1000000000", socket => {
    var previous = Moment.epoch(), transmit = u64(0)
    while previous < Moment.from_seconds(1_483_228_802) {
      transmit += 1
      reply = ask(socket, transmit)
      if reply[..2] != [0x24, 1] { panic("it wasn't synchronized") }
      time = served_time(reply)
      if time < previous { panic("time ran backward at {previous}") }
      previous = time
    }
  })
}

// The upstream is an hour ahead, and only starts once a request has found its port closed.
fn try_upstream(port: net.Port) {
  upstream_port = net.Port.of(port.number() + 1) else panic("there's no next port")
  options = "--upstream 127.0.0.1:{upstream_port} --upstream-interval 1s --burst 1000000000"
  with_server(port, options, socket => {
    _ = tasks.sleep(500ms)
    if ask(socket, 1)[..2] != [0xe4, 16] { panic("it was synchronized without an answer") }
    :ok(upstream) = Udp.listen("127.0.0.1", upstream_port) else panic("the next port is taken")
    tasks.cancel_when(
      () => {
        deadline = Clock.monotonic() + 20s
        while ask(socket, 2)[..2] != [0x24, 3] {
          if Clock.monotonic() > deadline { panic("it didn't follow the upstream") }
        }
      },
      () => answer_ahead(upstream, 1h),
    )

    before = Clock.now() + 1h
    reply = ask(socket, 3)
    error = Int(reply.load_be32(8)) * 1s / 65_536
    if reply[12..16] != [127, 0, 0, 1] { panic("the wrong reference id") }
    if not before - error <= served_time(reply) <= Clock.now() + 1h + error {
      panic("the time isn't within its error")
    }
  })
}

// The upstream's only answer is from just before 2021. So from then on, the stratum shows whether
// the list in force expires before that midnight or after it.
fn try_new_lists(port: net.Port) {
  upstream_port = net.Port.of(port.number() + 1) else panic("there's no next port")
  :ok(upstream) = Udp.listen("127.0.0.1", upstream_port) else panic("the next port is taken")
  options = "--upstream 127.0.0.1:{upstream_port} --upstream-interval 1024s --burst 1000000000"
  with_server(port, options, socket => {
    tasks.cancel_when(
      () => wait_for_stratum(socket, 3),
      () => answer_ahead(upstream, Moment.from_seconds(1_609_459_196) - Clock.now()),
    )

    io.save("leaps", "#@ 3818102400\n{leaps}")
    wait_for_stratum(socket, 16)
    io.open_to_write("leaps").write_at(0, "#@ 3833827200")
    wait_for_stratum(socket, 3)
    io.save("leaps", "\n".repeat(16 << 20))
    _ = tasks.sleep(2s)
    if ask(socket, 1)[1] != 3 { panic("the largest bad file changed the reply") }
    io.save("leaps", "#@ 3818102400\n{longest_list()}")
    wait_for_stratum(socket, 16)
  })
}

// A million leaps, one each day from 2030.
fn longest_list() -> Text {
  List.filled_by(1_000_001, day => "{4_102_444_800 + day * 86_400} {day % 2}").join("\n")
}

fn wait_for_stratum(socket: net.Socket, stratum: u8) {
  deadline = Clock.monotonic() + 20s
  while ask(socket, 1)[1] != stratum {
    if Clock.monotonic() > deadline { panic("the stratum never became {stratum}") }
    _ = tasks.sleep(10ms)
  }
}

fn answer_ahead(socket: net.Socket, ahead: Duration) {
  loop {
    var request = List<u8>(), answer = List.filled(24, u8(0))
    :ok(48, sender) = Udp.receive(socket, edit request, 1024) else return
    micros = (Clock.now() + ahead).micros()
    answer[0] = 0x24
    answer[1] = 2
    answer.extend(request[40..])
    for _ in 0..2 {
      answer.put_be32(u32.wrap(micros / 1_000_000 + 2_208_988_800))
      answer.put_be32(u32(micros % 1_000_000 * (1 << 32) / 1_000_000))
    }

    answer.grow_to(65_507, 0)
    _ = Udp.reply(socket, sender, answer)
  }
}

fn with_server(port: net.Port, options: Str, use: fn(net.Socket) fails io.Error) {
  program = Env.get("PROGRAM") else panic("PROGRAM isn't set")
  arguments = "--listen 127.0.0.1:{port} --leaps leaps {options}"
  command = exec.any_program(program, arguments.words().map(word => Text(word)))
  :started(server) = exec.start(command, exec.Start { output: :pipe, error: :inherit })
    else panic("the server didn't start")
  if Exec.stream(server, :output)?.next() is none { panic("the server didn't start") }
  :ok(socket) = Udp.connect("127.0.0.1", port) else panic("there's no socket")
  use(socket)
  if exec.stop(server, :term, 10s) is not :exited(0) { panic("the server didn't stop cleanly") }
}

fn ask(socket: net.Socket, transmit: u64, size: Int = 48) -> List<u8> {
  var request = List.filled(40, u8(0)), reply = List<u8>()
  request[0] = 0x23
  request.put_be64(transmit)
  request.grow_to(size, 0)
  if Udp.write(socket, request) is not :sent { panic("the request wasn't sent") }
  _ = tasks.limit_waits(10s, () => Udp.receive(socket, edit reply, 1024))
  if reply.size != 48 or reply.be64(24) != transmit { panic("no reply, or the wrong one") }
  reply
}

// For times from 1970 to 2106.
fn served_time(reply: [u8]) -> Moment {
  seconds = reply.load_be32(40) -% 2_208_988_800
  Moment.from_seconds(seconds) + ((Int(reply.load_be32(44)) * 1_000_000) >> 32) * 1us
}
