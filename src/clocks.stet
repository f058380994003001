// The machine's two clocks: the date, which can jump, and the steady clock, which can't.

// Both of them, read together.
pub data Sample { date: Moment, steady: MonotonicTime }

pub fn sample() -> Sample { Sample { steady: Clock.monotonic(), date: Clock.now() } }

// In microseconds since 1970.
pub type Date = Int where -(1 << 62) <= it <= 1 << 62

// What the date would be at `steady`, if it hadn't jumped since this sample.
pub fn Sample.date_at(self, steady: MonotonicTime) -> Date {
  @date.micros() + (steady - @steady).micros()
}

// How many microseconds the date has jumped ahead, which is negative if it has jumped back.
pub fn Sample.change_since(self, earlier: Sample) -> Int {
  @date.micros() - earlier.date_at(@steady)
}

// Stops the server if the steady clock has gone back, since all of its times rest on that one.
pub fn Sample.check_follows(self, earlier: Sample) {
  if @steady < earlier.steady { panic("the steady clock never goes back") }
}
