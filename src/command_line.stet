// The options on the command line.
import addr
import cli
import net
import settings
import ./accuracy { PartsPerMillion, Policy, StatedError }
import ./leap_file { LeapFile }
import ./throttle { Burst, Pace, PollInterval }
import ./upstream { Interval }

type Window = Duration
  where 2s <= it <= 8760h and it.micros() % 1_000_000 == 0,
    "has to be whole seconds, from 2s to 365d"

// An SNTP server that spreads each leap second smoothly over hours.
pub data Options {
  listen: net.Address,  // the UDP address to answer on
  leaps: cli.File,  // the leap seconds, in the format of leap-seconds.list
  confirmed: cli.File?,  // holds the time at which this machine's clock was last found right
  script: cli.File?,  // serve a scripted clock, and not this machine's
  upstream: settings.Peer?,  // follow the time server at this IPv4 address and port
  upstream_interval: Interval = 64s,  // how often to ask it
  window: Window = 24h,  // how long each smear takes, centered on its leap
  base_error: StatedError = 10ms,  // the error at the moment of a confirmation
  drift: PartsPerMillion = 15,  // how many microseconds the error grows each second
  max_error: StatedError = 1s,  // the error above which the server is unsynchronized
  min_interval: PollInterval = 8s,  // how often an address may poll, on average
  burst: Burst = 8,  // how many requests an address may send at once
} where base_error <= max_error, "--base-error is above --max-error"

pub Options is cli.Cli

pub fn Options.policy(self) -> Policy {
  Policy { base_error: @base_error, drift: @drift, max_error: @max_error }
}

pub fn Options.pace(self) -> Pace { Pace { interval: @min_interval, burst: @burst } }

pub fn Options.leap_file(self) -> LeapFile {
  LeapFile { path: @leaps.path(), window: @window.seconds() }
}

pub fn upstream_address(peer: settings.Peer) -> u32 {
  some(:v4(address)) =
    addr.parse(peer.host) else fail cli.invalid("smeard", "--upstream needs a numeric IPv4 address")
  address
}
