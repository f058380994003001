// Has a running server take each new list from the --leaps file.
import settings
import ./in_force { InForce }
import ./local_clock { Sample }
import ./options as command_line { Options }
import ./smear { Schedule }

// Returns when it's canceled. `change_list` carries the clock over from one list to the next, or
// returns false.
pub fn watch(options: Options, change_list: nonblocking fn(Schedule, Schedule, Sample) -> Bool) {
  file = options.leaps.path()
  settings.on_reload(
    [file],
    1s,
    _ => command_line.load_schedule(file, options.window),
    next => {
      if not offer(file, next, change_list) {
        Log.line("{file}: the new list would move the served time")
      }
    },
  )
}

// Returns whether `next` is now in force. Nothing here waits, so the clock and the list change
// together.
fn offer(
  file: Path,
  next: Schedule,
  change_list: nonblocking fn(Schedule, Schedule, Sample) -> Bool,
) -> Bool {
  service = InForce.service()
  if next == service.schedule { return true }
  if not change_list(service.schedule, next, local_clock.sample()) { return false }
  InForce.replace_list(next)
  count = next.leaps.size
  noun: Literal = if count == 1 { "leap" } else { "leaps" }
  if next.expires is some(expiry) {
    Log.line("took a new leap list, with {count} {noun}, which expires at {expiry}")
  } else {
    Log.line("took a new leap list, with {count} {noun} and no expiry")
  }

  command_line.log_if_expired(file, next)
  true
}
