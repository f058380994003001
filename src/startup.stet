// The wait before the server listens, on the local clock or with an upstream.
import tasks
import ./clocks { Sample }
import ./date_history { DateHistory }
import ./jump_meter { JumpMeter }
import ./near_leap
import ./smear { Schedule }
import ./standstill

// What was seen of the machine's clocks during the wait, for a clock to go on from.
pub type Start {
  pub readonly began: MonotonicTime,
  pub readonly anchor: Sample,  // the first that was clear of any leap
  pub readonly jumps: JumpMeter,
  pub readonly history: DateHistory,
}
  claim @jumps.anchor == @anchor and @jumps.latest == @history.latest

pub fn Start.new(began: MonotonicTime, anchor: Sample) -> Start {
  Start { began, anchor, jumps: JumpMeter(anchor), history: DateHistory(anchor) }
}

// Waits until the date tells which second it is, and then until it has passed any time that was
// served before a restart, since a leap may have left it behind. Returns none if it's canceled.
pub fn wait(schedule: Schedule) -> Start? {
  claim if result is some(start) {
    every leap in schedule.leaps {
      (start.anchor.date.micros() - leap.midnight.micros()).abs() >= 2_000_000
    }
  }

  claim if result is some(start) { start.has_waited() }

  began = Clock.monotonic()
  var start = Start(began, try first_anchor(schedule))
  while start.history.latest.steady - start.anchor.steady < standstill.longest {
    if tasks.sleep(100ms) is not :woke { return none }
    start.observe(schedule, clocks.sample())
  }

  start
}

pub spec fn Start.has_waited(self) -> Bool { @history.latest.steady - @anchor.steady >= 2s }

fn Start.observe(edit self, schedule: Schedule, now: Sample) {
  @jumps.observe(schedule, now)
  @history.observe(now)
}

fn first_anchor(schedule: Schedule) -> Sample? {
  loop {
    now = clocks.sample()
    if can_anchor(schedule, now) { return now }
    if tasks.sleep(100ms) is not :woke { return none }
  }
}

// A clock that began in the repeated second would take it for the one before, and be a second
// behind.
fn can_anchor(schedule: Schedule, now: Sample) -> Bool {
  claim result == every leap in schedule.leaps {
    (now.date.micros() - leap.midnight.micros()).abs() >= 2_000_000
  }

  not near_leap.touches_listed_leap(schedule, now.date, now.date)
}
