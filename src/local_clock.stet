// Keeps time from this machine's clocks, and judges the operator's confirmations of its date.
//
// The time is counted from an anchor, which is set at the start and at each confirmation.
import tasks
import ./accuracy { Reading }
import ./clocks { Sample }
import ./count { Count }
import ./date_history { DateHistory }
import ./lapse
import ./near_leap
import ./smear { AtomicTime, Leap, Schedule }
import ./standstill

// A jump of the date that's this close to a leap's second is taken to be the step for it.
const step_tolerance = 100ms

pub shared port Machine = LocalClock { read, observe, confirm, change_list }

pub type LocalClock {
  count: Count,
  history: DateHistory,
  started: MonotonicTime,
  left_over: Moment? = none,  // what the file held at the start, which never counts
  stepped: List<Leap> = [],   // the leaps for which the date has stepped since the anchor
  confirmed: Moment? = none,
  unchecked_jump: Duration = 0s,  // how far the date may have jumped between that and the anchor
  last_seen: Moment? = none,      // the latest confirmation, even if it was ignored
}
  claim @unchecked_jump >= 0s
  // A confirmation that's in force was new since the start, and no older than the server when read.
  claim if @confirmed is some(date) {
    date != @left_over and @count.anchor.date - date <= @count.anchor.steady - @started
  }

pub fn LocalClock.new(now: Sample) -> LocalClock {
  LocalClock { count: Count(now), history: DateHistory(now), started: now.steady }
}

// Returns none near a leap. A clock that began in the repeated second would take it for the one
// before, and be a second behind.
fn LocalClock.start_at(schedule: Schedule, now: Sample) -> LocalClock? {
  claim (result is not none) == every leap in schedule.leaps {
    (now.date.micros() - leap.midnight.micros()).abs() >= 2_000_000
  }

  if near_leap.touches_listed_leap(schedule, now.date, now.date) { return none }
  LocalClock(now)
}

// Waits until the date tells which second it is, and then until it has passed any time that was
// served before a restart, since a leap may have left it behind. Returns none if it's canceled.
pub fn start(schedule: Schedule, left_over: Moment?) -> LocalClock? {
  claim if result is some(clock) {
    last LocalClock.start_at(_, _) returned some(started)
      and clock.count.anchor == started.count.anchor
  }

  claim if result is some(clock) { clock.has_waited() }
  claim if result is some(clock) { clock.confirmed is none and clock.left_over == left_over }

  began = Clock.monotonic()
  var clock = try start_clear_of_leaps(schedule)
  clock.started = began
  clock.left_over = left_over
  clock.last_seen = left_over
  while clock.history.latest.steady - clock.count.anchor.steady < standstill.longest {
    if tasks.sleep(100ms) is not :woke { return none }
    clock.observe(schedule, clocks.sample())
  }

  clock
}

fn start_clear_of_leaps(schedule: Schedule) -> LocalClock? {
  loop {
    if LocalClock.start_at(schedule, clocks.sample()) is some(clock) { return clock }
    if tasks.sleep(100ms) is not :woke { return none }
  }
}

pub fn LocalClock.time(self, schedule: Schedule, now: Sample) -> AtomicTime {
  @count.time(schedule, now)
}

pub fn LocalClock.read(self, schedule: Schedule, now: Sample) -> Reading {
  claim result.confirmed == @confirmed.map(date => schedule.atomic(date))

  // A check that was made before a leap and read after it doesn't count under a list that has that
  // leap, whichever list it was read under. Nor does one that was made or read close to it.
  claim result.touches_listed_leap
    == (@confirmed is some(checked) and any leap in schedule.leaps {
      checked.micros() - 2_000_000
        < leap.midnight.micros()
        < @count.anchor.date.micros() + 2_000_000
    })

  // The error has all that parts the time from the confirmed date, counted on by the steady clock.
  claim if @is_in_range(now) {
    elapsed = (now.steady - @count.anchor.steady).micros()
    held = result.now.since_1970.micros()
      - schedule.atomic(@count.anchor.date).since_1970.micros()
      - elapsed
    doubt = held + @unchecked_jump.micros()
    held >= 0 and min(result.doubt.micros(), 1 << 59) == min(doubt, 1 << 59)
  }

  // It also has all that the date has jumped since, but for the step for each leap.
  claim if @is_in_range(now) {
    steps = 1_000_000 * @stepped.sum(leap => leap.kind.seconds)
    excused = result.jump.micros() - moved(@count.anchor, now) - steps
    excused == 0 or any leap in schedule.leaps {
      @is_step_for(leap, now) and excused == 1_000_000 * leap.kind.seconds
    }
  }

  time = @time(schedule, now)
  Reading {
    now: time,
    confirmed: @confirmed.map(date => schedule.atomic(date)),
    jump: @jump(schedule, now),
    doubt: time.since_1970 - @count.counted(schedule, now).since_1970 + @unchecked_jump,
    touches_listed_leap: @confirmed is some(date)
      and near_leap.touches_listed_leap(schedule, date, @count.anchor.date),
  }
}

// Arithmetic on times is clamped, so the claims above are for dates within 4,000 years of 1970.
spec fn LocalClock.is_in_range(self, now: Sample) -> Bool {
  @count.anchor.date.micros().abs() <= 1 << 57
    and now.date.micros().abs() <= 1 << 57
    and 0 <= (now.steady - @count.anchor.steady).micros() <= 1 << 57
    and @stepped.size <= smear.max_leaps
}

// How far the date has moved against the steady clock, in microseconds.
spec fn moved(from: Sample, to: Sample) -> Int {
  to.date.micros() - from.date.micros() - (to.steady - from.steady).micros()
}

// The leap is due by one of the clocks and has had no step yet, and since the last sample the date
// has jumped by its second, to within a tenth.
spec fn LocalClock.is_step_for(self, leap: Leap, now: Sample) -> Bool {
  until_leap = leap.midnight.micros() - @count.anchor.date.micros()
  elapsed = (now.steady - @count.anchor.steady).micros()
  -2_000_000 < until_leap < elapsed + max(moved(@count.anchor, @history.latest), 0) + 2_000_000
    and not @stepped.has(leap)
    and (moved(@history.latest, now) + 1_000_000 * leap.kind.seconds).abs() <= 100_000
}

// What the date would be if nothing had stepped it since the anchor.
fn LocalClock.expected_date(self, now: Sample) -> Moment {
  @count.anchor.date + (now.steady - @count.anchor.steady)
}

// The two clocks part when the date is set, or when the machine sleeps and the steady clock stops.
// Either could be the wrong one, so the gap counts as error, apart from the step for each leap.
pub fn LocalClock.jump(self, schedule: Schedule, now: Sample) -> Duration {
  newest = @new_step(schedule, now)?.kind.seconds else 0
  now.date - @expected_date(now) + (@stepped.sum(leap => leap.kind.seconds) + newest) * 1s
}

// The leap for which the date has stepped since the last sample. A machine may do that on time,
// late or never, so a step is known by its size.
fn LocalClock.new_step(self, schedule: Schedule, now: Sample) -> Leap? {
  change = now.change_since(@history.latest)
  reached = max(now.date - change * 1us, @expected_date(now))
  schedule.leaps.first_where(
    leap => (change + leap.kind.seconds * 1_000_000).abs() <= step_tolerance.micros()
      and near_leap.touches(leap, @count.anchor.date, reached)
      and not @stepped.has(leap)
  )
}

// Has to be called every second or so, to learn when the date jumps.
pub fn LocalClock.observe(edit self, schedule: Schedule, now: Sample) {
  claim identical(self, LocalClock { ..old self, history: @history, stepped: @stepped })
  claim @history.continues(old @history, now)
  claim @has_only_real_steps(old self, schedule, now)

  if @new_step(schedule, now) is some(leap) { @stepped.push(leap) }
  @history.observe(now)
}

// Whether this has the steps that `before` had, and at most the one that `now` shows.
spec fn LocalClock.has_only_real_steps(
  self,
  before: LocalClock,
  schedule: Schedule,
  now: Sample,
) -> Bool {
  if before.is_in_range(now) {
    @stepped == before.stepped or any leap in schedule.leaps {
      before.is_step_for(leap, now) and @stepped == before.stepped + [leap]
    }
  }
}

pub table Outcome       | is_accepted: Bool {
  accepted              | true
  accepted_near_jump    | true
  seen_before           | false
  in_future             | false
  touches_listed_leap   | false
  touches_possible_leap | false
  missed_leap           | false
  before_jump           | false
  left_over             | false
  before_start          | false
}

// Takes the operator's word that the date was right at `confirmed`. It's still right now, apart
// from any jump since.
pub fn LocalClock.confirm(
  edit self,
  schedule: Schedule,
  confirmed: Moment,
  now: Sample,
) -> Outcome {
  claim if result.is_accepted {
    @count.anchor == now and @confirmed == confirmed and @stepped.is_empty()
  } else {
    identical(self, LocalClock {
      ..old self,
      history: @history,
      stepped: @stepped,
      last_seen: @last_seen,
    }) and @has_only_real_steps(old self, schedule, now)
  }

  claim @started == old @started and @left_over == old @left_over

  // A time is only too old if it's further behind the date than the server has been running.
  claim if result == :before_start { now.date - confirmed > now.steady - @started }

  // One that wouldn't count never takes the place of one that does.
  claim if result.is_accepted { not @has_lapsed(schedule, now) }

  // The second that a leap repeats or skips never becomes the anchor.
  claim if result.is_accepted {
    every leap in schedule.leaps { (now.date - leap.midnight).abs() > 1s }
  }

  // No jump of the date since the operator's check is dropped from the error.
  claim @history.continues(old @history, now) or identical(@history, old @history)
  claim if result.is_accepted {
    @history.latest == now and @history.covers(confirmed, @unchecked_jump)
  }

  // Time only goes back for a date that's further behind than a leap could have left it.
  claim (old self).time(schedule, now).since_1970 <= @time(schedule, now).since_1970
    or is_set_back(old self, schedule, now)

  // Reading the file again says nothing new about a date that may have been changed since.
  if @last_seen == confirmed { return :seen_before }
  @last_seen = confirmed
  if @left_over == confirmed { return :left_over }
  if confirmed > now.date { return :in_future }

  // A date that was right before a leap is a second off if the machine ignored it.
  if near_leap.touches_listed_leap(schedule, confirmed, now.date) { return :touches_listed_leap }
  if @has_missed_leap(schedule, now) { return :missed_leap }
  @observe(schedule, now)
  unchecked_jump = @history.jump_since(confirmed) else return :before_jump

  // Nothing is known of the jumps before the start. The date at the start may have been wrong too,
  // so this compares ages and not dates.
  if now.date - confirmed > now.steady - @started { return :before_start }
  next = LocalClock {
    ..self,
    count: @count.anchored_at(schedule, now),
    stepped: [],
    confirmed,
    unchecked_jump,
  }

  // This goes by the time that would be served, since the time so far may be what was wrong.
  if next.has_lapsed(schedule, now) { return :touches_possible_leap }
  self = next
  if @unchecked_jump > date_history.resolution { :accepted_near_jump } else { :accepted }
}

fn LocalClock.has_lapsed(self, schedule: Schedule, now: Sample) -> Bool {
  lapse.has_lapsed(schedule, @read(schedule, now))
}

// Carries the clock over from `schedule` to `next`. Returns false if that would turn the time back,
// or make it jump into the middle of a smear.
pub fn LocalClock.change_list(edit self, schedule: Schedule, next: Schedule, now: Sample) -> Bool {
  claim if not result { identical(self, old self) }
  claim if result {
    schedule.smeared((old self).read(schedule, now).now) <= next.smeared(@read(next, now).now)
  }

  // A list is only refused if it would move the time.
  claim if next.leaps == schedule.leaps and next.window == schedule.window { result }
  claim if not result
      and @is_in_range(now)
      and @time(schedule, now) == @count.counted(schedule, now) {
    next.smeared(@count.counted(next, now)) != schedule.smeared(@count.counted(schedule, now))
  }

  // A new list is never a confirmation, and never excuses a step for a leap that it doesn't have.
  claim identical(self, LocalClock { ..old self, count: @count, stepped: @stepped })
  claim @count.anchor == old @count.anchor
  claim if result {
    @stepped == (old @stepped).filter(leap => next.leaps.has(leap))
  }

  @count = @count.carried_over(schedule, next, now) else return false
  @forget_unlisted_steps(next)
  true
}

// A step of the date for a leap that's no longer listed is a jump like any other.
pub fn LocalClock.forget_unlisted_steps(edit self, schedule: Schedule) {
  @stepped.retain(leap => schedule.leaps.has(leap))
}

spec fn is_set_back(clock: LocalClock, schedule: Schedule, now: Sample) -> Bool {
  clock.time(schedule, now).since_1970.micros() - schedule.atomic(now.date).since_1970.micros()
    > 2_000_000
}

// Whether a leap has passed since a confirmed anchor with no step, and the date is within half a
// second of having run straight through it. Taking that date would add the second all at once.
// But if a list that waits has no such leap, it may be the list in force that's wrong.
fn LocalClock.has_missed_leap(self, schedule: Schedule, now: Sample) -> Bool {
  if schedule.waiting is some(next) and @agrees_with_date(next.value, now) { return false }
  @confirmed is not none
    and @jump(schedule, now).abs() < 500ms
    and not @agrees_with_date(schedule, now)
}

fn LocalClock.agrees_with_date(self, schedule: Schedule, now: Sample) -> Bool {
  (schedule.atomic(now.date).since_1970 - @count.counted(schedule, now).since_1970).abs() <= 500ms
}

// Served time doesn't run backward between two samples, whatever the date does between them.
pub proof fn never_runs_backward(
  clock: LocalClock,
  schedule: Schedule,
  first: Sample,
  next: Sample,
) {
  require first.steady <= next.steady
  claim schedule.smeared(clock.read(schedule, first).now)
    <= schedule.smeared(clock.read(schedule, next).now)

  smear.never_runs_backward(schedule, clock.time(schedule, first), clock.time(schedule, next))
}

// Nor does it run backward across a confirmation, unless that's of a date over two seconds behind.
pub fn never_runs_backward_when_confirmed(
  clock: LocalClock,
  schedule: Schedule,
  confirmed: Moment,
  first: Sample,
  now: Sample,
  next: Sample,
) -> ProofOnly<Bool> {
  claim if first.steady <= now.steady <= next.steady and not is_set_back(clock, schedule, now) {
    result
  }

  var after = copy clock
  _ = after.confirm(schedule, confirmed, now)
  earlier = clock.read(schedule, first).now
  later = after.read(schedule, next).now
  prove if earlier.since_1970 <= later.since_1970 {
    schedule.smeared(earlier) <= schedule.smeared(later)
  } by {
    smear.never_runs_backward(schedule, earlier, later)
  }

  proof_only(schedule.smeared(earlier) <= schedule.smeared(later))
}

// Nor across a restart, unless the date at the start is over two seconds behind the last reply.
pub proof fn never_runs_backward_when_restarted(
  schedule: Schedule,
  last_reply: AtomicTime,
  clock: LocalClock,
  next: Sample,
) {
  require clock.has_waited(), clock.history.latest.steady <= next.steady
  require last_reply.since_1970 <= schedule.atomic(clock.count.anchor.date).since_1970 + 2s
  claim schedule.smeared(last_reply) <= schedule.smeared(clock.read(schedule, next).now)

  smear.never_runs_backward(schedule, last_reply, clock.time(schedule, next))
}

spec fn LocalClock.has_waited(self) -> Bool { @history.latest.steady - @count.anchor.steady >= 2s }
