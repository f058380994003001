import ./client { utc }

pub fn sample_at(date: Str, uptime: Duration) -> Sample {
  Sample { date: utc(date), steady: MonotonicTime.distant_past() + uptime }
}
