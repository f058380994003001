// Keeps time from this machine's clocks, and judges the operator's confirmations of its date.
//
// The time is counted from an anchor, which is set at the start and at each confirmation.
import ./accuracy { Reading }
import ./clocks { Sample }
import ./count { Count }
import ./date_history { DateHistory }
import ./jump_meter { JumpMeter }
import ./lapse
import ./near_leap
import ./smear { AtomicTime, Schedule }
import ./startup { Start }

pub shared port Machine = LocalClock { read, observe, confirm, change_list }

pub type LocalClock {
  count: Count,
  jumps: JumpMeter,
  history: DateHistory,
  started: MonotonicTime,
  left_over: Moment?,  // what the file held at the start, which never counts
  confirmed: Moment? = none,
  unchecked_jump: Duration = 0s,  // how far the date may have jumped between that and the anchor
  last_seen: Moment?,             // the latest confirmation, even if it was ignored
}
  claim @jumps.anchor == @count.anchor and @jumps.latest == @history.latest
  claim @unchecked_jump >= 0s
  // A confirmation that's in force was new since the start, and no older than the server when read.
  claim if @confirmed is some(date) {
    date != @left_over and @count.anchor.date - date <= @count.anchor.steady - @started
  }

pub fn LocalClock.new(start: Start, left_over: Moment?) -> LocalClock {
  claim result.confirmed is none and result.left_over == left_over
  claim result.count.anchor == start.anchor and result.has_waited() == start.has_waited()

  LocalClock {
    count: Count(start.anchor),
    jumps: start.jumps,
    history: start.history,
    started: start.began,
    left_over,
    last_seen: left_over,
  }
}

pub fn LocalClock.read(self, schedule: Schedule, now: Sample) -> Reading {
  claim result.confirmed == @confirmed.map(date => schedule.atomic(date))

  // A check that was made before a leap and read after it doesn't count under a list that has that
  // leap, whichever list it was read under. Nor does one that was made or read close to it.
  claim result.touches_listed_leap
    == (@confirmed is some(checked) and any leap in schedule.leaps {
      checked.micros() - 2_000_000
        < leap.midnight.micros()
        < @count.anchor.date.micros() + 2_000_000
    })

  // The error has all that parts the time from the confirmed date, counted on by the steady clock.
  claim if @jumps.is_in_range(now) {
    elapsed = (now.steady - @count.anchor.steady).micros()
    held = result.now.since_1970.micros()
      - schedule.atomic(@count.anchor.date).since_1970.micros()
      - elapsed
    doubt = held + @unchecked_jump.micros()
    held >= 0 and min(result.doubt.micros(), 1 << 59) == min(doubt, 1 << 59)
  }

  // It also has all that the date has jumped since, but for the step for each leap.
  claim @jumps.is_whole_jump(result.jump, schedule, now)

  time = @count.time(schedule, now)
  Reading {
    now: time,
    confirmed: @confirmed.map(date => schedule.atomic(date)),
    jump: @jumps.jump(schedule, now),
    doubt: time.since_1970 - @count.counted(schedule, now).since_1970 + @unchecked_jump,
    touches_listed_leap: @confirmed is some(date)
      and near_leap.touches_listed_leap(schedule, date, @count.anchor.date),
  }
}

// Has to be called every second or so, to learn when the date jumps.
pub fn LocalClock.observe(edit self, schedule: Schedule, now: Sample) {
  claim identical(self, LocalClock { ..old self, history: @history, jumps: @jumps })
  claim @history.continues(old @history, now)
  claim @jumps.has_only_real_steps(old @jumps, schedule, now)

  @jumps.observe(schedule, now)
  @history.observe(now)
}

pub table Outcome       | is_accepted: Bool {
  accepted              | true
  accepted_near_jump    | true
  seen_before           | false
  in_future             | false
  touches_listed_leap   | false
  touches_possible_leap | false
  missed_leap           | false
  before_jump           | false
  left_over             | false
  before_start          | false
}

// Takes the operator's word that the date was right at `confirmed`. It's still right now, apart
// from any jump since.
pub fn LocalClock.confirm(
  edit self,
  schedule: Schedule,
  confirmed: Moment,
  now: Sample,
) -> Outcome {
  claim if result.is_accepted {
    @count.anchor == now and @confirmed == confirmed and @jumps.stepped.is_empty()
  } else {
    identical(self, LocalClock {
      ..old self,
      history: @history,
      jumps: @jumps,
      last_seen: @last_seen,
    }) and @jumps.has_only_real_steps(old @jumps, schedule, now)
  }

  claim @started == old @started and @left_over == old @left_over

  // A time is only too old if it's further behind the date than the server has been running.
  claim if result == :before_start { now.date - confirmed > now.steady - @started }

  // One that wouldn't count never takes the place of one that does.
  claim if result.is_accepted { not @has_lapsed(schedule, now) }

  // The second that a leap repeats or skips never becomes the anchor.
  claim if result.is_accepted {
    every leap in schedule.leaps { (now.date - leap.midnight).abs() > 1s }
  }

  // No jump of the date since the operator's check is dropped from the error.
  claim @history.continues(old @history, now) or identical(@history, old @history)
  claim if result.is_accepted {
    @history.latest == now and @history.covers(confirmed, @unchecked_jump)
  }

  // Time only goes back for a date that's further behind than a leap could have left it.
  claim (old @count).time(schedule, now).since_1970 <= @count.time(schedule, now).since_1970
    or is_set_back(old self, schedule, now)

  // Reading the file again says nothing new about a date that may have been changed since.
  if @last_seen == confirmed { return :seen_before }
  @last_seen = confirmed
  if @left_over == confirmed { return :left_over }
  if confirmed > now.date { return :in_future }

  // A date that was right before a leap is a second off if the machine ignored it.
  if near_leap.touches_listed_leap(schedule, confirmed, now.date) { return :touches_listed_leap }
  if @has_missed_leap(schedule, now) { return :missed_leap }
  @observe(schedule, now)
  unchecked_jump = @history.jump_since(confirmed) else return :before_jump

  // Nothing is known of the jumps before the start. The date at the start may have been wrong too,
  // so this compares ages and not dates.
  if now.date - confirmed > now.steady - @started { return :before_start }
  next = LocalClock {
    ..self,
    count: @count.anchored_at(schedule, now),
    jumps: JumpMeter(now),
    confirmed,
    unchecked_jump,
  }

  // This goes by the time that would be served, since the time so far may be what was wrong.
  if next.has_lapsed(schedule, now) { return :touches_possible_leap }
  self = next
  if @unchecked_jump > date_history.resolution { :accepted_near_jump } else { :accepted }
}

fn LocalClock.has_lapsed(self, schedule: Schedule, now: Sample) -> Bool {
  lapse.has_lapsed(schedule, @read(schedule, now))
}

// Carries the clock over from `schedule` to `next`. Returns false if that would turn the time back,
// or make it jump into the middle of a smear.
pub fn LocalClock.change_list(edit self, schedule: Schedule, next: Schedule, now: Sample) -> Bool {
  claim if not result { identical(self, old self) }
  claim if result {
    schedule.smeared((old self).read(schedule, now).now) <= next.smeared(@read(next, now).now)
  }

  // A list is only refused if it would move the time.
  claim if next.leaps == schedule.leaps and next.window == schedule.window { result }
  claim if not result
      and @jumps.is_in_range(now)
      and @count.time(schedule, now) == @count.counted(schedule, now) {
    next.smeared(@count.counted(next, now)) != schedule.smeared(@count.counted(schedule, now))
  }

  // A new list is never a confirmation, and never excuses a step for a leap that it doesn't have.
  claim identical(self, LocalClock { ..old self, count: @count, jumps: @jumps })
  claim @count.anchor == old @count.anchor
  claim if result {
    @jumps.stepped == (old @jumps.stepped).filter(leap => next.leaps.has(leap))
  }

  @count = @count.carried_over(schedule, next, now) else return false
  @jumps.forget_unlisted_steps(next)
  true
}

spec fn is_set_back(clock: LocalClock, schedule: Schedule, now: Sample) -> Bool {
  clock.count.time(schedule, now).since_1970.micros()
      - schedule.atomic(now.date).since_1970.micros()
    > 2_000_000
}

// Whether a leap has passed since a confirmed anchor with no step, and the date is within half a
// second of having run straight through it. Taking that date would add the second all at once.
// But if a list that waits has no such leap, it may be the list in force that's wrong.
fn LocalClock.has_missed_leap(self, schedule: Schedule, now: Sample) -> Bool {
  if schedule.waiting is some(next) and @agrees_with_date(next.value, now) { return false }
  @confirmed is not none
    and @jumps.jump(schedule, now).abs() < 500ms
    and not @agrees_with_date(schedule, now)
}

fn LocalClock.agrees_with_date(self, schedule: Schedule, now: Sample) -> Bool {
  (schedule.atomic(now.date).since_1970 - @count.counted(schedule, now).since_1970).abs() <= 500ms
}

// Served time doesn't run backward between two samples, whatever the date does between them.
pub proof fn never_runs_backward(
  clock: LocalClock,
  schedule: Schedule,
  first: Sample,
  next: Sample,
) {
  require first.steady <= next.steady
  claim schedule.smeared(clock.read(schedule, first).now)
    <= schedule.smeared(clock.read(schedule, next).now)

  smear.never_runs_backward(
    schedule,
    clock.count.time(schedule, first),
    clock.count.time(schedule, next),
  )
}

// Nor does it run backward across a confirmation, unless that's of a date over two seconds behind.
pub fn never_runs_backward_when_confirmed(
  clock: LocalClock,
  schedule: Schedule,
  confirmed: Moment,
  first: Sample,
  now: Sample,
  next: Sample,
) -> ProofOnly<Bool> {
  claim if first.steady <= now.steady <= next.steady and not is_set_back(clock, schedule, now) {
    result
  }

  var after = copy clock
  _ = after.confirm(schedule, confirmed, now)
  earlier = clock.read(schedule, first).now
  later = after.read(schedule, next).now
  prove if earlier.since_1970 <= later.since_1970 {
    schedule.smeared(earlier) <= schedule.smeared(later)
  } by {
    smear.never_runs_backward(schedule, earlier, later)
  }

  proof_only(schedule.smeared(earlier) <= schedule.smeared(later))
}

// Nor across a restart, unless the date at the start is over two seconds behind the last reply.
pub proof fn never_runs_backward_when_restarted(
  schedule: Schedule,
  last_reply: AtomicTime,
  clock: LocalClock,
  next: Sample,
) {
  require clock.has_waited(), clock.history.latest.steady <= next.steady
  require last_reply.since_1970 <= schedule.atomic(clock.count.anchor.date).since_1970 + 2s
  claim schedule.smeared(last_reply) <= schedule.smeared(clock.read(schedule, next).now)

  smear.never_runs_backward(schedule, last_reply, clock.count.time(schedule, next))
}

spec fn LocalClock.has_waited(self) -> Bool { @history.latest.steady - @count.anchor.steady >= 2s }
