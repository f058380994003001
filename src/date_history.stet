// Remembers how the machine's date has run, to tell whether it has jumped since it was checked.
//
// A confirmation only says what the date showed, and a date that's set back shows the same times
// again. Dates here are microseconds since 1970.
import ./clocks { Date, Sample }

// The two clocks are read one after the other, so a smaller change than this may not be a jump.
pub const resolution = 1ms

// A confirmation that's this close to the present date is taken to have been made within this time.
const max_delay = 10s

// The time from one sample to the next. The date may have jumped at any point in it.
type Stretch { began: Sample, ended: MonotonicTime }

fn jump_between(earlier: Sample, later: Sample) -> Int { later.change_since(earlier).abs() }

fn Stretch.last_date(self) -> Date { @began.date_at(@ended) }

pub type DateHistory {
  pub readonly latest: Sample,
  settled: Sample,  // the first sample since the last jump
  highest: Date,    // the latest date that may have been shown so far
  highest_before_jump: Date? = none,
  recent: List<Stretch> = [],  // those that ended within `max_delay` of the latest sample
  all: ProofOnly<List<Stretch>> = proof_only([]),
}
  claim jump_between(@settled, @latest) <= 1000
  claim every stretch in @recent { stretch.ended <= @latest.steady }
  claim every stretch in @all { stretch.last_date() <= @highest }
  claim every stretch in @all { @recent.has(stretch) or @latest.steady - stretch.ended > 10s }
  claim every stretch in @all {
    jump_between(@settled, stretch.began) <= 1000
      or (@highest_before_jump is some(highest) and stretch.last_date() <= highest)
  }

pub fn DateHistory.new(now: Sample) -> DateHistory {
  DateHistory { latest: now, settled: now, highest: now.date.micros() }
}

pub fn DateHistory.observe(edit self, now: Sample) {
  claim @continues(old self, now)

  now.check_follows(@latest)
  stretch = Stretch { began: @latest, ended: now.steady }
  @latest = now
  @highest = max(@highest, stretch.last_date())
  @all = proof_only(@all + [stretch])
  @recent.push(stretch)
  @recent.retain(kept => now.steady - kept.ended <= max_delay)
  if jump_between(@settled, now) > resolution.micros() {
    @settled = now
    @highest_before_jump = @highest
  }
}

// Whether this is `before` with one more sample, and nothing forgotten.
pub spec fn DateHistory.continues(self, before: DateHistory, now: Sample) -> Bool {
  @latest == now and @all == before.all + [Stretch { began: before.latest, ended: now.steady }]
}

// How far the date may have jumped between showing `confirmed` and the latest sample. Returns none
// if the confirmation is an old one that may be from before a jump, since those aren't kept.
pub fn DateHistory.jump_since(self, confirmed: Moment) -> Duration? {
  require confirmed <= @latest.date
  claim if result is some(jump) { jump >= 0s and @covers(confirmed, jump) }
  claim if @latest.date - confirmed <= 10s { result is not none }

  if @latest.date - confirmed > max_delay {
    if @highest_before_jump is some(highest) and confirmed.micros() <= highest { return none }
    return 0s
  }

  var largest = 0
  for stretch in @recent {
    age = stretch.began.date_at(@latest.steady) - confirmed.micros()
    if confirmed.micros() <= stretch.last_date() and age <= max_delay.micros() {
      largest = max(largest, jump_between(stretch.began, @latest))
    }
  }

  largest * 1us
}

// Whether the latest date is within `jump` of the confirmed one, whenever that was checked. It
// allows 2 ms for the changes that are too small to tell from reading the clocks.
pub spec fn DateHistory.covers(self, confirmed: Moment, jump: Duration) -> Bool {
  every stretch in @all { stretch.is_covered(@latest, confirmed, jump.micros() + 2000) }
}

// The check may have been made in any stretch by whose end the date had reached `confirmed`, unless
// the confirmation is prompt and that was over ten seconds ago.
spec fn Stretch.is_covered(self, now: Sample, confirmed: Moment, jump: Int) -> Bool {
  date_at_end = @began.date.micros() + (@ended - @began.steady).micros()
  date_by_now = @began.date.micros() + (now.steady - @began.steady).micros()
  is_prompt = now.date.micros() - confirmed.micros() <= 10_000_000
  is_long_ago = date_by_now - confirmed.micros() > 10_000_000
  if confirmed.micros() <= date_at_end and not (is_prompt and is_long_ago) {
    (date_by_now - now.date.micros()).abs() <= jump
  }
}
