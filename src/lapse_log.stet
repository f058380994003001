// Logs each lapse once, on the local clock or with an upstream.
import ./accuracy { Reading }
import ./lapse { Lapse }
import ./smear { Schedule }

pub shared port Lapses = LapseLog { note, start_over }

pub type LapseLog { is_noted: Bool }

pub fn LapseLog.new() -> LapseLog { LapseLog { is_noted: false } }

// Returns a lapse that's new. A new leap list can end one, and then it can come again.
fn LapseLog.note(edit self, schedule: Schedule, reading: Reading) -> Lapse? {
  why = lapse.why(schedule, reading)
  was_noted = replace(edit @is_noted, why is not none)
  if was_noted { none } else { why }
}

// Has to be called for each new confirmation or good answer, since that may lapse before it's seen.
pub fn LapseLog.start_over(edit self) { @is_noted = false }

pub fn log_if_new(schedule: Schedule, reading: Reading) {
  if Lapses.note(schedule, reading) is some(why) {
    Log.line("the confirmation lapsed because {why.reason}")
  }
}
