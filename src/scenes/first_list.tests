// Which leap lists the server starts with.
import server/scenarios { checkpoint, send_sigterm, start }
import /src/client { utc }
import /src/sample_lists { expired_in_2026, june_unknown, never_expires }
import ./helpers/any_server { refusal }
import ./helpers/local_server { offset, with_local_clock }
import ./helpers/scripted_server { reply_after, script_options }

with scenarios

test "a list is used if its hash is right, or if it's handwritten" {
  middle = expired_in_2026.lines()[1..4].join("\n")
  leaps = each<Text>(
    expired_in_2026,
    "#$ 3961785600\n{middle}\n#h 7357769 5E413598 cb6fa162 9aa3f54a f190f17d",
    middle,
    "#handwritten\n{middle}",
  )
  reply = reply_after(leaps, "2016-12-31T23:00:00Z", 50_400)
  expect reply.time() == utc("2017-01-01T12:59:59Z") and reply.vouched_error() == 766ms
}

test "an indented list keeps its expiry" {
  leaps = "  #@ 4023129600\n  3644697600 36\n  3692217600 37"
  reply = reply_after(leaps, "2027-06-30T23:00:00Z", 7200)
  expect reply.time() == utc("2027-07-01T01:00:00Z") and reply.is_unconfirmed()
}

test "a published list with no `#@` line is used, and never expires" {
  leaps = "#$ 3992371200\n{never_expires}#h 0320d2a5 fd317903 47b83821 57d57583 927aac3b\n"
  reply = reply_after(leaps, "2027-06-30T23:00:00Z", 7200)
  expect reply.time() == utc("2027-07-01T01:00:00Z") and reply.vouched_error() == 118ms
}

test "an expired list is logged, and still used" {
  with_local_clock("2040-01-01T00:00:00Z", () => {
    expect offset() == 0s
    send_sigterm()
    since = checkpoint()
    start([])
    expect since.was_logged("the list expired at 2031-01-01")
  })
}

test "a published list that's cut short or changed stops the server from starting" {
  (leaps, message) = each(
    (expired_in_2026.lines()[..4].join("\n"), "the hash is missing"),
    (expired_in_2026.lines()[..3].join("\n"), "the hash is missing"),
    (expired_in_2026.replace("3692217600", "3692304000"), "the hash is wrong"),
  )
  files: List<(Str, [u8])> = [("damaged", leaps), ("script", "0s set 2016-12-31T23:00:00Z")]
  said = refusal("--listen 127.0.0.1:8090 --leaps damaged --script script", files)
  expect said.contains("damaged") and said.contains(message)
}

test "a list with a second `#$` or `#@` line stops the server from starting" {
  leaps = each(june_unknown.replace("#@", "#$"), "#@ 4023129600\n#@ 4038940800\n{never_expires}")
  files: List<(Str, [u8])> = [("leaps", leaps), ("script", "0s set 2027-06-30T23:00:00Z")]
  said = refusal(script_options, files)
  expect said.contains("line 2: there's more than one")
}
