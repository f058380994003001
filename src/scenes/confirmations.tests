// Which of the operator's confirmations count.
import server/scenarios {
  checkpoint, move_clock, reload_config, send_sigterm, start, start_command, wait, write_file,
}
import /src/sample_lists { june_inserted, june_unknown }
import ./helpers/any_server { ask, times_logged }
import ./helpers/local_server {
  confirm, local_options, offset, restart, stated_error, told_at, wait_for_date, with_list,
  with_local_clock,
}

with scenarios

test "a date that jumped isn't vouched for after a restart, until it's set right and confirmed" {
  with_local_clock("2027-01-06T09:00:00Z", () => {
    confirm()
    move_clock(1h)
    since = checkpoint()
    restart()
    expect ask().is_unconfirmed() and offset() == 0s
    expect since.was_logged("a new confirmation is needed")
    reload_config([])
    expect ask().is_unconfirmed()
    move_clock(-1h)
    wait(15s)
    write_file("confirmed", "{Clock.now().round_down(1s)}")
    wait(2s)
    expect ask().is_synchronized() and offset() == 0s
  })
}

test "a future time that the file holds at the start never counts" {
  with_local_clock("2027-01-06T08:59:00Z", () => {
    send_sigterm()
    write_file("confirmed", "2027-01-06T09:00:30Z")
    wait_for_date("2027-01-06T09:00:00Z")
    start([])
    wait_for_date("2027-01-06T09:00:35Z")
    for written in ["2027-01-06T09:00:30Z", "2028-01-01T00:00:00Z", "2027-01-06T10:00:30+01:00"] {
      write_file("confirmed", written)
      wait(3s)
      expect ask().is_unconfirmed()
    }

    wait_for_date("2027-01-06T09:01:00Z")
    restart()
    wait(3s)
    expect ask().is_unconfirmed()
  })
}

test "a time that's written late counts only if it's from since the start" {
  with_local_clock("2027-01-06T09:00:03Z", () => {
    wait_for_date("2027-01-06T09:10:00Z")
    since = checkpoint()
    write_file("confirmed", "2027-01-06T08:59:00Z")
    wait_for_date("2027-01-06T09:11:00Z")
    expect ask().is_unconfirmed()
      and since.was_logged("ignored the confirmation at 2027-01-06T08:59:00")
    write_file("confirmed", "2027-01-06T09:05:00Z")
    wait_for_date("2027-01-06T09:15:00Z")
    expect ask().vouched_error() == 19ms
  })
}

test "a check that's made as soon as the server listens counts, though it's cut to whole seconds" {
  with_local_clock(each("2020-06-01T00:00:00.999Z", "2016-12-31T23:59:58.999Z"), () => {
    send_sigterm()
    process = start_command(local_options)
    while process.stdout() == "" { wait(10ms) }
    confirm()
    expect ask().is_synchronized()
  })
}

type Offset = Int where -8 <= it <= 8  // in quarters of a minute

type Act =
  | jump(Offset)
  | write(Offset)    // the file gets the present date, and this much more
  | write_again(u8)  // it gets one of the times that it has had before
  | hang_up
  | stop_and_start

type Acts = List<Act> where it.size <= 12

test "whatever the operator does, only a confirmation since the start synchronizes" (acts: Acts) {
  with_local_clock(options: "--max-error 1h", () => {
    var started = Clock.monotonic() - 3s, written: List<Moment> = [Clock.now().round_down(1s)]
    var at_start: Moment? = none, was_confirmed = true
    confirm()
    for act in acts {
      date = Clock.now().round_down(1s)
      var time: Moment? = none
      match act {
        :jump(offset) => move_clock(offset * 15s)
        :write(offset) => time = date + offset * 15s
        :write_again(n) => time = written[n % written.size]
        :hang_up => reload_config([])
        :stop_and_start => {
          started = Clock.monotonic()
          at_start = written.last()
          was_confirmed = false
          restart()
        }
      }

      is_fresh = time == date and not written.has(date)
      if time is some(checked) {
        if checked != at_start and date - checked <= Clock.monotonic() - started {
          was_confirmed = true
        }

        write_file("confirmed", "{checked}")
        written.push(checked)
      }

      wait(8s)
      if is_fresh { expect ask().is_synchronized() }
      if not was_confirmed { expect ask().is_unconfirmed() }
    }
  })
}

test "a confirmation that can't be used leaves the last one in force" {
  with_local_clock(options: "--drift 10000", () => {
    confirm()
    write_file("confirmed", each("2020-06-01T00:00:30Z", "yesterday", ""))
    wait(50s)
    reload_config([])
    expect ask().is_synchronized() and stated_error() == 500ms
  })
}

test "an older confirmation replaces a newer one" {
  with_local_clock("2027-03-01T00:00:00Z", leaps: june_unknown, () => {
    wait_for_date("2027-03-01T10:00:00Z")
    confirm()
    expect told_at("2027-03-01T10:00:05Z") == (0s, some(10ms))
    write_file("confirmed", "2027-03-01T00:00:10Z")
    expect told_at("2027-03-01T10:00:10Z") == (0s, some(550ms))
  })
}

test "a date that was set is only served once it's confirmed" {
  step = each(1h, -1h)
  with_local_clock(() => {
    confirm()
    move_clock(step)
    reload_config([])
    expect not ask().is_synchronized() and offset() == -step
    confirm()
    expect ask().is_synchronized() and offset() == 0s
  })
}

test "a confirmation that's written late counts only if it was made after the date jumped" {
  with_local_clock(() => {
    confirm()
    wait(1m)
    before = Clock.now().round_down(1s)
    wait(1m)
    step = each(1h, 500ms, -500ms)
    move_clock(step)
    wait(3s)
    after = Clock.now().round_down(1s)
    wait(1m)
    since = checkpoint()
    write_file("confirmed", "{before}")
    wait(3s)
    expect since.was_logged("the date may have jumped since")
    expect offset() == -step and stated_error() == step.abs()
    write_file("confirmed", "{after}")
    wait(3s)
    expect offset() == 0s and stated_error() == 0s
  })
}

test "a jump between a check and the reading of its confirmation stays in the error" {
  with_local_clock(() => {
    wait(5s)
    since = checkpoint()
    write_file("confirmed", "{Clock.now().round_down(1s) - 1s}")
    move_clock(each(500ms, -500ms))
    wait(3s)
    expect since.was_logged("confirm again") and stated_error() == 500ms
    confirm()
    expect stated_error() == 0s
  })
}

test "a check that's made over a second after a jump covers it" {
  with_local_clock(() => {
    wait(each(0..8) * 250ms)
    move_clock(200ms)
    wait(1s)
    write_file("confirmed", "{Clock.now()}")
    wait(3s)
    expect offset() == 0s and stated_error() == 0s
  })
}

test "a date that missed the leap isn't confirmed, even if it was also set a little" {
  with_local_clock("2016-12-31T23:59:50Z", "--window 2s", () => {
    confirm()
    move_clock(200ms)
    wait(1m)
    since = checkpoint()
    confirm()
    expect since.was_logged("the date missed the leap") and offset() == -1.2s
  })
}

test "a date that missed a leap isn't confirmed, if no list that waits says that it's right" {
  with_list(june_inserted, "2027-06-30T23:00:00Z", () => {
    confirm()
    wait_for_date("2027-07-01T13:00:00Z")
    confirm()
    expect times_logged("the date missed the leap") == 1
    expect told_at("2027-07-01T13:00:10Z") == (-1s, some(766ms))
  })
}

test "a date that stepped for the leap can be corrected, and then confirmed" {
  with_local_clock("2016-12-31T23:59:50Z", "--window 2s", () => {
    confirm()
    wait(7s)
    move_clock(-1s)
    wait(1m)
    move_clock(650ms)
    wait(1m)
    confirm()
    expect offset() == 0s and stated_error() == 0s
  })
}
