// Options that stop the start, and signals.
import server/scenarios { reload_config, send_sigterm, start_command, wait }
import /src/fake_upstream { World }
import /src/sample_lists { leaps_both_ways, never_expires }
import ./helpers/any_server { expect_clean_stop, refusal, times_logged }
import ./helpers/following_server { Setup, ask_at, upstream_options, with_upstream }
import ./helpers/local_server { local_options, offset, with_local_clock }
import ./helpers/scripted_server { script_options }

with scenarios, World = fake_upstream.new_world()

test "a bad option or file stops the server from starting" {
  (options, message) = each(
    ("--window 1s", "whole seconds"),
    ("--window 2.5s", "whole seconds"),
    ("--drift 0", "--drift"),
    ("--max-error 19h", "--max-error"),
    ("--base-error 2s", "--base-error is above --max-error"),
    ("--confirmed garbage", "expected a time"),
    ("--script garbage", "either --confirmed or --script"),
    ("--burst 0", "--burst"),
    ("--min-interval 0s", "--min-interval"),
    ("--min-interval 1us", "whole milliseconds"),
    ("--min-interval 1.5ms", "whole milliseconds"),
    ("--leaps missing", "no such file"),
    ("--leaps garbage", "line 1: expected"),
    ("--leaps close --window 25h", "overlaps"),
  )
  files: List<(Str, [u8])> = [
    ("leaps", leaps_both_ways),
    ("garbage", "what?"),
    ("close", "0 1\n86400 2\n172800 3\n"),
  ]
  expect refusal("{local_options} {options}", files).contains(message)
}

test "a bad script stops the server from starting" {
  files: List<(Str, [u8])> = [("leaps", leaps_both_ways), ("script", "0s go")]
  said = refusal(script_options, files)
  expect said.contains("line 1: expected a duration")
}

test "a bad upstream or interval stops the server from starting" {
  (options, message) = each(
    ("--confirmed confirmed", "or else --upstream"),
    ("--script script", "or else --upstream"),
    ("--upstream localhost:123", "numeric IPv4"),
    ("--upstream [::1]:123", "numeric IPv4"),
    ("--upstream [::ffff:127.0.0.1]:123", "numeric IPv4"),
    ("--upstream 127.1:123", "--upstream"),
    ("--upstream 127.0.0.1", "--upstream"),
    ("--upstream 127.0.0.1:0", "--upstream"),
    ("--upstream-interval 0s", "whole seconds"),
    ("--upstream-interval 1500ms", "whole seconds"),
    ("--upstream-interval 1025s", "whole seconds"),
  )
  expect refusal("{upstream_options} {options}", [("leaps", never_expires)]).contains(message)
}

test "SIGTERM stops the server cleanly" { with_local_clock(() => expect_clean_stop(100ms)) }

test "SIGTERM stops a server that's waiting to listen, at a leap or not" {
  with_local_clock(each("2016-12-31T23:59:50Z", "2020-06-01T00:00:00Z"), () => {
    send_sigterm()
    wait(9s)
    process = start_command(local_options)
    wait(1s)
    process.signal(:term)
    expect process.wait_for_exit(100ms) == 0 and process.stdout() == ""
  })
}

test "SIGHUP doesn't stop a server that's waiting to listen" {
  with_local_clock(() => {
    send_sigterm()
    process = start_command(local_options)
    wait(1s)
    process.signal(:hup)
    wait(2s)
    expect offset() == 0s
  })
}

test "SIGTERM stops the server cleanly, whether it's waiting for an answer or not, and SIGHUP doesn't" {
  at = each(500ms, 10s)
  with_upstream(Setup { upstream_starts: each(0s, 1h), responses: [] }, () => {
    reload_config([])
    expect ask_at(at).reply.is_unconfirmed()
    expect_clean_stop(100ms)
    expect times_logged("no good answer") == if at < 1s { 0 } else { 1 }
  })
}
