// Asks the upstream for the time, and hands its good answers to the clock.
import settings
import tasks
import ./clocks
import ./exchange { Exchange, Flaw, Kiss, RoundTrip }
import ./in_force { InForce }
import ./lapse_log { Lapses }
import ./packet
import ./upstream_clock { Followed }

const max_interval = 1024s

pub type Interval = Duration
  where 1s <= it <= max_interval and it.micros() % 1_000_000 == 0,
    "has to be whole seconds, from 1s to 1024s"

// Sends one request, and waits for its answer. Each has a socket of its own, which only hears from
// the upstream's address and port, and holds nothing that came earlier.
fn ask(peer: settings.Peer) -> Exchange fails Flaw {
  claim never panics
  claim Udp.write.calls.size <= 1
  claim if succeeds {
    last Udp.write(_, request) returned :sent
      and last packet.parse_answer(_, echoed) returned some(answer)
      and request.be64(40) == echoed
      and result.answer == answer
  }

  :ok(socket) = Udp.connect(peer.host, peer.port) else fail :not_sent
  transmit = Random.bytes(8).load_be64(0)
  sent = clocks.sample()
  if Udp.write(socket, packet.client_request(transmit)) is not :sent { fail :not_sent }
  loop {
    var datagram = List<u8>()
    left = sent.steady + exchange.max_round_trip - Clock.monotonic()
    match tasks.limit_waits(left, () => Udp.receive(socket, edit datagram, packet.max_size)) {
      :ok(_, _) => {}
      :refused => continue  // Anyone can forge a report that the port is closed.
      :timed_out | :canceled | :closed | :malformed => fail :no_answer
    }

    round_trip = RoundTrip.of(Clock.monotonic() - sent.steady) else fail :no_answer
    if packet.parse_answer(datagram, transmit) is some(answer) {
      return Exchange { sent, round_trip, answer }
    }
  }
}

type Follower {
  peer: settings.Peer,
  interval: Interval?,       // none once the upstream has said to stop asking
  is_failing: Bool = false,  // whether the last request got no good answer
  is_synchronized: Bool = false,
}

// Returns when it's canceled.
pub fn follow(peer: settings.Peer, interval: Interval) {
  // Only the answer to the latest request reaches the clock, or changes the asking.
  claim before Followed.follow(_, measurement, _) {
    last ask(_) returned answered
      and last Exchange.measure(measured, _, _) returned good
      and measured == answered
      and measurement == good
  }

  claim before Follower.obey(_, kiss) { last ask(_) returned answered and answered.kiss() == kiss }

  var follower = Follower { peer, interval }
  var last_asked = Clock.monotonic() - interval
  while not tasks.is_canceled() {
    // Neither branch takes more than a second, so the clock is watched at least that often.
    now = Clock.monotonic()
    until_due = follower.interval.map(wait => last_asked + wait - now) else 1s
    if until_due <= 0s {
      last_asked = now
      follower.poll() catch flaw { follower.note_failure(flaw) }
    } else {
      _ = Timer.sleep(min(until_due, 1s))
    }

    follower.watch()
  }
}

fn Follower.poll(edit self) fails Flaw {
  answered = ask(@peer)
  if answered.kiss() is some(kiss) { return @obey(kiss) }
  service = InForce.service()
  measurement = answered.measure(service.schedule, service.policy)
  @is_failing = false

  // The answer may undo a change that clients have seen, and that hasn't been logged yet.
  @watch()
  Lapses.start_over()
  match Followed.follow(service.schedule, measurement, clocks.sample()) {
    :set(ahead) => Log.line("the upstream set the time, with a correction of {ahead}")
    :stepped(ahead) => Log.line("stepped the time by {ahead}, as three answers in a row agreed")
    :kept => {}
  }
}

// Samples the date, and logs any change in what clients are told.
fn Follower.watch(edit self) {
  service = InForce.service()
  now = clocks.sample()
  Followed.observe(service.schedule, now)
  reading = Followed.read(service.schedule, now)
  lapse_log.log_if_new(service.schedule, reading)

  is_synchronized = service.status(reading).source is not none
  if is_synchronized and not @is_synchronized { Log.line("the server is now synchronized") }
  if @is_synchronized and not is_synchronized { Log.line("the server is now unsynchronized") }
  @is_synchronized = is_synchronized
}

fn Follower.note_failure(edit self, flaw: Flaw) {
  if @is_failing or tasks.is_canceled() { return }
  @is_failing = true
  Log.line("no good answer from the upstream: {flaw.message}")
}

fn Follower.obey(edit self, kiss: Kiss) {
  @is_failing = true
  @interval = match kiss {
    :rate => @interval.map(wait => Interval(min(wait * 2, max_interval)))
    :deny | :restricted => none
  }

  if @interval is some(wait) {
    Log.line("the upstream sent a {kiss.code} kiss, so it's now asked every {wait}")
  } else {
    Log.line("the upstream sent a {kiss.code} kiss, so it won't be asked again")
  }
}
