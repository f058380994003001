// The file in which the operator writes when they last found this machine's clock right.
import error
import io
import time
import ./clocks
import ./file_watch
import ./in_force { InForce }
import ./lapse_log { Lapses }
import ./local_clock { Machine }

const max_file_size = 1024

// Returns none if there's no such file yet.
pub fn read(file: Path) -> Moment? fails io.Error | error.Error {
  text = io.read_text(file, max_file_size) catch io.Error { reason: :missing, .. } { return none }
  time.parse(text.trim()) else fail error.other("{file}: expected a time like 2027-01-06T09:30:00Z")
}

fn apply(date: Moment?) {
  confirmed = date else return
  outcome = Machine.confirm(InForce.service().schedule, confirmed, clocks.sample())
  if outcome.is_accepted { Lapses.start_over() }
  match outcome {
    :seen_before => {}
    :accepted => Log.line("the clock was confirmed at {confirmed}")
    :accepted_near_jump =>
      Log.line("the clock was confirmed at {confirmed}, but jumped about then: confirm again")
    :before_jump =>
      Log.line("ignored the confirmation at {confirmed}: the date may have jumped since")
    :left_over => Log.line("ignored the confirmation at {confirmed}: the file held it at the start")
    :before_start => Log.line("ignored the confirmation at {confirmed}: it's from before the start")
    :in_future => Log.line("ignored the confirmation at {confirmed}, which is in the future")
    :touches_listed_leap =>
      Log.line("ignored the confirmation at {confirmed}: confirm after the leap")
    :touches_possible_leap =>
      Log.line("ignored the confirmation at {confirmed}: confirm after the possible leap")
    :missed_leap => Log.line("ignored the confirmation at {confirmed}: the date missed the leap")
  }
}

// Applies each change to the file, until it's canceled.
pub fn watch(file: Path) {
  file_watch.watch(file, () => read(file), date => apply(date))
}
