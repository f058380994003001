// A clock that follows a script, for rehearsing a leap. Each line says what happens, and how long
// after the server starts:
//
//     0s set 2016-12-31T11:00:00Z
//     0s confirm
//     10s speed 3600
import error
import io
import time
import ./accuracy { Reading }
import ./smear { AtomicTime, Schedule }

const max_file_size = 16 << 20

// How many seconds pass on the clock in each real one.
type Speed = Size

type Action = set(AtomicTime) | confirm | speed(Speed)
type Event { at: Duration, action: Action }

// The clock from one event until the next.
type Stage { begins: Duration, reading: Reading, speed: Speed }

fn Stage.read(self, uptime: Duration) -> Reading {
  Reading { ..@reading, now: @reading.now.plus((uptime - @begins) * @speed) }
}

fn Stage.after(self, event: Event) -> Stage {
  var next = Stage { begins: event.at, reading: @read(event.at), speed: @speed }
  match event.action {
    :set(now) => next.reading = Reading { now, confirmed: none }
    :confirm => next.reading.confirmed = next.reading.now
    :speed(speed) => next.speed = speed
  }

  next
}

pub type Script { first: Stage, later: List<Stage> }

pub fn Script.read(self, uptime: Duration) -> Reading {
  begun = @later[..@later.partition_point(stage => stage.begins <= uptime)]
  (begun.last() else @first).read(uptime)
}

table Problem  | message: Literal {
  no_start     | "a script begins with `0s set TIME`"
  bad_event    | "expected a duration, and then `set TIME`, `confirm` or `speed NUMBER`"
  out_of_order | "this comes before the line above it"
}

pub type BadScript { line_number: Int, problem: Problem }

BadScript is Shown {
  fn text(self) -> LogLine { "line {@line_number}: {@problem.message}" }
}

pub fn load(file: Path, schedule: Schedule) -> Script fails io.Error | error.Error {
  parse(io.read_text(file, max_file_size), schedule) catch BadScript(e) {
    fail error.other("{file}: {e}")
  }
}

pub fn parse(text: Str, schedule: Schedule) -> Script fails BadScript {
  var stages = List<Stage>()
  for index, line in text.lines() {
    line_number = index + 1
    words = line.cut('#').0.words().list()
    if words.is_empty() { continue }
    event = parse_event(words, schedule) else fail BadScript { line_number, problem: :bad_event }
    if stages.last() is some(stage) {
      if event.at < stage.begins { fail BadScript { line_number, problem: :out_of_order } }
      stages.push(stage.after(event))
    } else if event.at == 0s and event.action is :set(now) {
      stages.push(Stage { begins: 0s, reading: Reading { now, confirmed: none }, speed: 1 })
    } else {
      fail BadScript { line_number, problem: :no_start }
    }
  }

  first = stages.first() else fail BadScript { line_number: 1, problem: :no_start }
  Script { first, later: stages[1..] }
}

fn parse_event(words: [Str], schedule: Schedule) -> Event? {
  action: Action = match words {
    [_, "set", date] => :set(try parse_time(date, schedule))
    [_, "confirm"] => :confirm
    [_, "speed", number] => :speed(try Speed.of(try number.to_int()))
    else => return none
  }

  Event { at: try time.parse_duration(words[0]), action }
}

// `time.parse` takes 23:59:60 for the second after it, so that's counted on from the one before.
fn parse_time(text: Str, schedule: Schedule) -> AtomicTime? {
  date = try time.parse(text)
  if text.contains(":60") { schedule.atomic(date - 1s).plus(1s) } else { schedule.atomic(date) }
}
