// Has a running server take each new list from the --leaps file.
import tasks
import ./clocks { Sample }
import ./file_watch
import ./in_force { InForce }
import ./leap_file { LeapFile }
import ./smear { Schedule }

// Returns when it's canceled. `change_list` carries the clock over from one list to the next, or
// returns false.
pub fn watch(
  file: LeapFile,
  change_list: concurrent nonblocking fn(Schedule, Schedule, Sample) -> Bool,
) {
  tasks.cancel_when(
    () => file_watch.watch(
      file.path,
      () => file.reload(),
      next => offer(file, Frozen.of(next), change_list),
    ),
    () => {
      while tasks.sleep(1s) is :woke {
        if InForce.service().schedule.waiting is some(next) { offer(file, next, change_list) }
      }
    },
  )
}

// Puts `next` in force, or else leaves it waiting. No other task runs meanwhile, so the clock and
// the list change together.
fn offer(
  file: LeapFile,
  next: Frozen<Schedule>,
  change_list: concurrent nonblocking fn(Schedule, Schedule, Sample) -> Bool,
) {
  schedule = InForce.service().schedule
  if next.leaps == schedule.leaps and next.expires == schedule.expires {
    InForce.set_waiting(none)  // The file has the list in force, so no other is wanted.
  } else if change_list(schedule, next.value, clocks.sample()) {
    InForce.put_in_force(next.value)
    log_taken(next.value)
    file.log_if_expired(next.value)
  } else if schedule.waiting != next {
    InForce.set_waiting(next)
    Log.line("{file.path}: the new list has to wait, since taking it now would move the time")
  }
}

fn log_taken(schedule: Schedule) {
  count = schedule.leaps.size
  noun: Literal = if count == 1 { "leap" } else { "leaps" }
  if schedule.expires is some(expiry) {
    Log.line("took a new leap list, with {count} {noun}, which expires at {expiry}")
  } else {
    Log.line("took a new leap list, with {count} {noun} and no expiry")
  }
}
