// Loads the --leaps file, at the start and at each change.
import cores
import error
import io
import tasks
import ./leap_list
import ./smear { Schedule, WindowSeconds }

const max_file_size = 16 << 20

// The window is needed to tell whether a list can be used, since no two may overlap.
pub data LeapFile { path: Path, window: WindowSeconds }

// Blocks until the file is read. Fails if it can't be used, and returns none if it's canceled.
pub fn LeapFile.load(self) -> Schedule? fails error.Error {
  text = io.read_text(@path, max_file_size) catch e { fail error.other("{e}") }

  // A long list takes a while, and a running server has to answer meanwhile.
  parsed = cores.compute(() => leap_list.parse(text)) catch leap_list.BadList(e) {
    fail error.other("{@path}: {e}")
  }

  list = try parsed
  Schedule(list.leaps, @window, list.expires) catch e { fail error.other("{@path}: {e}") }
}

// Holds up no other task. A file that takes more memory than the server may have is just one that
// can't be used.
pub fn LeapFile.reload(self) -> Schedule fails error.Error {
  loaded = tasks.isolated(() => {
    cores.without_blocking(() => @load()) catch cores.Interrupted(_) { none }
  }) catch tasks.StopReport(stop) {
    fail error.other("{@path}: {stop}")
  }

  loaded else fail error.other("{@path}: the server is stopping")
}

pub fn LeapFile.log_if_expired(self, schedule: Schedule) {
  if schedule.expires is some(expiry) and expiry <= Clock.now() {
    Log.line("{@path}: the list expired at {expiry}, so it may lack a leap second")
  }
}
