// An upstream server for scenes, written from RFC 4330 without the server's code.
import tasks
import ./client { utc }

// One datagram that's sent for a request. By default it's a good answer, at once, with true UTC.
pub data Response {
  ahead: Duration = 0s,     // how wrong its clock is
  way_out: Duration = 0s,   // how long the request takes to arrive
  hold: Duration = 0s,      // if it's negative, only the timestamps show it
  way_back: Duration = 0s,  // how long the datagram takes to arrive
  first_byte: u8 = 0x24,
  stratum: u8 = 2,
  root_delay: u32 = 0,
  root_dispersion: u32 = 0,
  reference_id: Text = "GPS ",
  is_echo_wrong: Bool = false,
  is_transmit_zero: Bool = false,
  is_from_another_port: Bool = false,
  size: Size = 48,
}

pub fn kiss(code: Str) -> Response {
  Response { first_byte: 0xe4, stratum: 0, reference_id: code }
}

pub data Request { at: Duration, bytes: List<u8> }

// The true time, and what the upstream does and has seen.
pub shared port World = State {
  begin,
  elapsed,
  utc_now,
  pass_unseen,
  insert_leap,
  set_leap,
  respond_with,
  requests,
  receive,
}

pub type State {
  began: MonotonicTime = MonotonicTime.distant_past(),
  utc_then: Moment = Moment.epoch(),
  drift: Int = 0,
  leap: (Moment, Duration)? = none,  // a midnight, and what's added to the day before it
  responses: List<Response> = [],
  received: List<Request> = [],
}

pub fn new_world() -> State { State {} }

fn State.begin(edit self, steady: MonotonicTime, time: Moment, drift: Int) {
  @began = steady
  @drift = drift
  @utc_then = time
}

// By the machine's steady clock.
fn State.elapsed(self) -> Duration { Clock.monotonic() - @began }

fn State.utc_now(self) -> Moment {
  counted = @utc_then + @elapsed() + @elapsed() * @drift / 1_000_000
  (midnight, added) = @leap else return counted
  if counted >= midnight + min(added, 0s) { counted - added } else { counted }
}

// Time passes that the steady clock doesn't count, as when the machine sleeps.
fn State.pass_unseen(edit self, time: Duration) { @utc_then += time }

fn State.insert_leap(edit self, midnight: Moment) { @set_leap(midnight, 1s) }

fn State.set_leap(edit self, midnight: Moment, added: Duration) { @leap = (midnight, added) }

// Each request from now on gets these, one after the other.
fn State.respond_with(edit self, take responses: List<Response>) { @responses = responses }

fn State.requests(self) -> List<Request> { @received }

fn State.receive(edit self, take bytes: List<u8>) -> List<Response> {
  @received.push(Request { at: @elapsed(), bytes })
  @responses
}

fn timestamp(time: Moment) -> u64 {
  micros = (time - utc("1900-01-01T00:00:00Z")).micros()
  fraction = (micros % 1_000_000 * (1 << 32)).ceil_div(1_000_000)
  u64(u32.wrap(micros / 1_000_000)) << 32 | u64(fraction)
}

// Takes as long as the response says, and returns its bytes.
fn Response.arrive(self, request: [u8]) -> List<u8> {
  _ = tasks.sleep(@way_out)
  received = World.utc_now() + @ahead
  _ = tasks.sleep(max(@hold, 0s) + @way_back)
  var bytes: List<u8> = [@first_byte, @stratum, 6, 0xec]
  bytes.put_be32(@root_delay)
  bytes.put_be32(@root_dispersion)
  bytes.extend(@reference_id)
  bytes.put_be64(timestamp(received))
  bytes.put_be64(request.load_be64(40) ^ if @is_echo_wrong { 1 } else { 0 })
  bytes.put_be64(timestamp(received))
  bytes.put_be64(if @is_transmit_zero { 0 } else { timestamp(received + @hold) })
  bytes.grow_to(@size, 0)
  bytes.truncate(@size)
  bytes
}

// Listens at 127.0.0.1:123 from after `delay` until it's canceled.
pub fn serve(delay: Duration) {
  if tasks.sleep(delay) is not :woke { return }
  :ok(socket) = Udp.listen("127.0.0.1", 123) else panic("the port is taken")
  :ok(other) = Udp.listen("127.0.0.1", 124) else panic("the port is taken")
  loop {
    var request = List<u8>()
    :ok(_, sender) = Udp.receive(socket, edit request, 1024) else return
    for response in World.receive(request) {
      bytes = response.arrive(request)
      _ = if response.is_from_another_port {
        Udp.reply(other, sender, bytes)
      } else {
        Udp.reply(socket, sender, bytes)
      }
    }
  }
}
