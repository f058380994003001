import ./client { utc }

// The date is sampled each second for `uptime`, and jumps by `step` between seconds 100 and 101.
fn history(step: Duration, uptime: Int) -> DateHistory {
  start = Sample { date: utc("2020-06-01T00:00:00Z"), steady: MonotonicTime.distant_past() }
  var history = DateHistory(start)
  for second in 1..=uptime {
    date = start.date + second * 1s + if second > 100 { step } else { 0s }
    history.observe(Sample { date, steady: start.steady + second * 1s })
  }

  history
}

// `confirmed` is counted from the date at the start.
fn jump_since(step: Duration, uptime: Int, confirmed: Duration) -> Duration? {
  history(step, uptime).jump_since(utc("2020-06-01T00:00:00Z") + confirmed)
}

test "an old confirmation counts only if the date never showed it before a jump" {
  expect jump_since(0s, 200, -1h) == 0s
  expect jump_since(1h, 200, -1m) is none
  expect jump_since(1h, 200, 101s) is none
  expect jump_since(1h, 200, 1h + 102s) == 0s
  expect jump_since(-1m, 200, 101s) is none
  expect jump_since(-1m, 200, 101s + 1us) == 0s
}

test "a change of up to a millisecond isn't a jump" {
  sign = each(1, -1)
  expect jump_since(1ms * sign, 200, 50s) == 0s
  expect jump_since(1001us * sign, 200, 50s) is none
}

test "small changes that add up are a jump" {
  start = Sample { date: utc("2020-06-01T00:00:00Z"), steady: MonotonicTime.distant_past() }
  var creeping = DateHistory(start)
  for n in 1..=20 {
    creeping.observe(Sample { date: start.date + n * (1s + 500us), steady: start.steady + n * 1s })
  }

  expect creeping.jump_since(start.date) is none
}

test "a date that was set far back can be confirmed within ten seconds" {
  expect jump_since(-1h, 102, -1h + 101s) == 0s
  expect jump_since(-1h, 200, -1h + 190s) == 0s
  expect jump_since(-1h, 200, -1h + 190s - 1us) is none
}

test "a new confirmation that may be from just before a jump doesn't cover it" {
  step = each(500ms, -500ms)
  expect jump_since(step, 102, 100s) == 500ms
  expect jump_since(step, 109, 101s) == 500ms
  expect jump_since(step, 109, 101s + 1us) == 0s
  expect jump_since(-2s, 111, 101s) == 2s
}

test "only the last ten seconds are kept" { expect history(1h, 1000).recent.size == 11 }
