// The command line, and the files that it names.
import addr
import cli
import cores
import error
import io
import net
import settings
import server/config
import ./accuracy { PartsPerMillion, Policy, StatedError }
import ./leap_list
import ./script { Script }
import ./smear { Schedule }
import ./throttle { Burst, Pace, PollInterval }
import ./upstream { Interval }

const max_file_size = 16 << 20

type Window = Duration
  where 2s <= it <= 8760h and it.micros() % 1_000_000 == 0,
    "has to be whole seconds, from 2s to 365d"

// An SNTP server that spreads each leap second smoothly over hours.
pub data Options {
  listen: net.Address,  // the UDP address to answer on
  leaps: cli.File,  // the leap seconds, in the format of leap-seconds.list
  confirmed: cli.File?,  // holds the time at which this machine's clock was last found right
  script: cli.File?,  // serve a scripted clock, and not this machine's
  upstream: settings.Peer?,  // follow the time server at this IPv4 address and port
  upstream_interval: Interval = 64s,  // how often to ask it
  window: Window = 24h,  // how long each smear takes, centered on its leap
  base_error: StatedError = 10ms,  // the error at the moment of a confirmation
  drift: PartsPerMillion = 15,  // how many microseconds the error grows each second
  max_error: StatedError = 1s,  // the error above which the server is unsynchronized
  min_interval: PollInterval = 8s,  // how often an address may poll, on average
  burst: Burst = 8,  // how many requests an address may send at once
} where base_error <= max_error, "--base-error is above --max-error"

pub Options is cli.Cli

pub fn Options.policy(self) -> Policy {
  Policy { base_error: @base_error, drift: @drift, max_error: @max_error }
}

pub fn Options.pace(self) -> Pace { Pace { interval: @min_interval, burst: @burst } }

pub fn upstream_address(peer: settings.Peer) -> u32 {
  some(:v4(address)) =
    addr.parse(peer.host) else fail cli.invalid("smeard", "--upstream needs a numeric IPv4 address")
  address
}

pub fn load_schedule(file: Path, window: Window) -> Schedule {
  // A long list takes a while, and a running server has to answer meanwhile.
  text = read(file)
  parsed = cores.compute(() => leap_list.parse(text)) catch leap_list.BadList(e) {
    fail config.exit_error(2, "{file}: {e}")
  }

  list = parsed else fail error.other("{file}: the server is stopping")
  Schedule(list.leaps, window.seconds(), list.expires) catch e {
    fail config.exit_error(2, "{file}: {e}")
  }
}

pub fn log_if_expired(file: Path, schedule: Schedule) {
  if schedule.expires is some(expiry) and expiry <= Clock.now() {
    Log.line("{file}: the list expired at {expiry}, so it may lack a leap second")
  }
}

pub fn load_script(file: Path, schedule: Schedule) -> Script {
  script.parse(read(file), schedule) catch script.BadScript(e) {
    fail config.exit_error(2, "{file}: {e}")
  }
}

fn read(file: Path) -> Text {
  io.read_text(file, max_file_size) catch e { fail config.exit_error(2, "{e}") }
}
