# Notes

## What must always hold
1. The time that I'm served never runs backward because of a leap second.
2. Outside a leap's window I'm served plain UTC, and inside it the second is spread evenly.
3. Every reply gives me back my transmit timestamp, bit for bit.
4. The stated error grows with the time since the last confirmation, apart from a gap that's being
   closed, and is never understated.
5. Once the error passes the limit, the server tells me that it's unsynchronized.
6. If I poll too often I'm told to back off, and if I don't, I never am.
7. Nobody can use the server to flood me: a reply is never larger than its request, and a reply is
   never answered.
8. Unless it runs a script, I'm only told that the server is synchronized if it was confirmed since it
   started. An upstream's good answer is a confirmation.
9. A published list that's cut anywhere before the end of its hash is never used.
10. No confirmation vouches for the time across a possible leap.
11. If the upstream is within its stated error, and my machine within `--drift`, I'm served time within
    the error that I'm told, also during a slew.
12. Once an upstream has set the time and it's moving, it never jumps, stops or runs backward, except
    at a logged step, which a leap alone can't cause.
13. A datagram that doesn't echo the server's latest request never changes the time, the error or the
    asking.
14. A list that isn't taken never stops the server, or changes the time or the error that I'm told. The
    one exception is the possible leaps of a list that waits.
15. A new list is never a confirmation: the error goes on growing from the last real one.
16. If the list in force or the one that waits is right about a leap, and my checks are true, that leap
    never leaves the server synchronized and outside its stated error, smear aside.
17. Once the server listens, no file keeps me waiting for a reply.
18. No change of one byte in a published list gets it used with other leaps or another expiry.

README.md gives the exceptions to these, under "Limits".

## Other rules
- Clients (mode 3) and active peers (mode 1) of versions 1 to 4 are answered. Anything after the
  first 48 bytes is ignored, so there's no authentication. A request from `[::]:0` is ignored.
- A synchronized reply never announces a leap, its root delay is 0, and its root dispersion is the
  error. With no upstream, it has stratum 1 and the reference id `LOCL`, and its reference timestamp is
  the last confirmation. With one, it has the last good answer's stratum plus one, the upstream's
  address, and the time that was served just after that answer was taken.
- An unsynchronized reply still has the time, and its reference id is `LOCL`. With no confirmation, its
  error is the largest possible.
- A confirmation in the file is ignored, and logged, if it's in the future, if a leap has come since it
  was made, if it's made or read within two seconds of a leap, or if a server that had been confirmed
  saw the date go through a leap with no step, and it has been set by less than half a second either
  way. That last doesn't apply if a list that waits has no such leap, and so agrees with the date.
- The time that the file holds at the start never counts in that run, even if it's written again. A
  malformed file stops the start.
- A confirmation that would have lapsed as soon as it was read is ignored, and logged. That's judged
  by the time that it would have the server give, so a clock that ran past a possible leap by mistake
  can be set back and confirmed. Each lapse is logged once, and not for a script.
- Unless it runs a script, a server starts to listen after two seconds, or up to seven around a leap.
- A confirmation only covers the jumps of the date that came before its check. If it's within ten
  seconds of the present date, it's taken to have been made in the last ten, and a jump that may have
  followed it stays in the error, and is logged. An older one is ignored if the date had got that far
  before a jump.
- For that, the date is compared with the steady clock once a second. A jump that's undone within
  that second isn't seen, and one of up to a millisecond doesn't stop an older confirmation.
- While the server runs, a confirmation that's ignored, unreadable or removed leaves the last one in
  force.
- If the machine's date jumps, served time doesn't follow until the next confirmation, and the gap is
  added to the error. Jumps in opposite directions cancel.
- If a confirmed date is up to two seconds behind, time stands still until the date catches up, and
  what's left of the gap counts as error. For those moments rule 1 comes before rule 2.
- A script begins with `0s set TIME`, at speed 1. Each `set` cancels the confirmation, a speed is a
  whole number, and 0 stops the clock. `#` begins a comment. `23:59:60` is the leap second, or midnight
  if the list has none there.
- Polling is counted by address, whatever the port, and in real time even under a script. A refused
  request isn't counted. The latest 250,000 addresses are remembered, and any other starts afresh.
- A kiss has none of the server's time in it, and its poll field is an interval that would be served.
- A window is whole seconds, from 2 seconds to 365 days, and windows may not overlap. Leaps have to
  be at midnight UTC.
- `#$` and `#h` lines are known by their first word. Every `#h` line has to be the SHA-1 of the numbers
  on the `#$` line, the `#@` line and the entries, as written and in the file's order. It's five
  hexadecimal words, in either case, with or without leading zeros. It's checked before the entries.
- Any line of a list may be indented. A list is refused if it has more than one `#$` line, more than one
  `#@` line, or more than one number on its `#$` line.
- A file that's slow to open or read holds up no reply, request to the upstream or SIGTERM, and nor the
  other file. It's read once it can be. The start does wait for its files.
- The exit code is 2 for a bad option or file at the start, 1 for any other failure, and 0 after SIGTERM.

## Rules for a new leap list
- Unless it runs a script, the server reads the list again within five seconds of a change or a SIGHUP,
  or of listening if that's later. It's checked as at the start. It's new if its leaps or its expiry
  differ from those of the list in force, and then replaces both.
- The confirmation, any slew, the asking of the upstream and the count of each client's polling go on.
- Possible leaps are those of the list in force, and each midnight where it and a list that waits disagree
  about a leap or its direction. So a new list can make a confirmation lapse, or count again with the
  error that it would have had. One that was ignored stays ignored.
- A check that was made before a leap and read after it has lapsed under any list that has that leap, even
  one that came later. So has a check or an upstream's answer from less than two seconds on either side.
- A new list *waits* for as long as taking it would move the served time. But unless an upstream has set
  the time, it may move it forward to plain UTC, as when an inserted second is withdrawn. The server
  never joins a smear that has begun.
- A list that waits is logged once, and tried each second. The next usable file takes its place, even
  one with the list in force. A file that's missing or can't be used is logged, and changes nothing.
- A step of the date counts as error if a new list drops its leap, or if it came before that was listed.
- Each list that's taken is logged once, with its number of leaps and any expiry, and so is its having
  expired.

## Rules for an upstream
These take the place of the rules above about the file's confirmations.
- Exactly one of `--upstream`, `--confirmed` and `--script` is given. Without the first,
  `--upstream-interval` is checked and has no effect.
- The server sends a version 4 client request once it listens, and then an interval after each one.
  Each is from a new port, and has a random transmit timestamp. Clients never wait for the upstream.
- The answer is the first datagram from the upstream's address and port, within a second, that has at
  least 48 bytes, mode 4 and that timestamp echoed. Anything else changes nothing, and nor does a report
  that the port is closed.
- An answer of stratum 0 is a kiss. `RATE` doubles the interval for the rest of the run, up to 1024s,
  and `DENY` or `RSTR` stops the asking. Any other is just an answer that isn't good.
- An answer is good unless its leap indicator is 3, its stratum isn't 1 to 14, its receive or transmit
  timestamp is zero, its hold is negative or longer than the round trip, its time is less than two
  seconds from a listed or possible leap, or its error is above `--max-error`.
- A good answer replaces the last. It says that midway through the round trip, UTC was midway between
  its two timestamps, in the NTP era nearest the machine's date. The *gap* is how far the server's own
  clock is from that time, counted on. The smear comes afterward, and an announced leap is ignored.
- An answer's error is `--base-error`, its root dispersion, half its root delay, and half of the round
  trip less the hold. The stated error adds what's left of the gap, and the drift and any jump of the
  date since the request was sent.
- A leap's step is excused as on the local clock, so the machine's date says when it's due. A step that
  comes after a request from past the leap has been answered is error, until the next good answer.
- An answer lapses from two seconds before a possible leap, by the server's own clock, unless its own
  time is at least two seconds after it. One that lapses at once still counts toward a slew or a step.
- Until the first good answer, the server is unconfirmed and counts on from the date at its start. That
  answer sets the time. If it's up to two seconds behind, time stands still for that long, and an answer
  that comes meanwhile has its gap measured as if the wait were over.
- After that, a gap of up to two seconds is closed at 500 microseconds a second, with no overshoot, even
  if the upstream falls silent. Meanwhile rule 12 comes before rule 2.
- A larger gap isn't closed, and stops any slew. When the last three good answers each showed one, and
  those are within a second of each other, the time steps to the third. The next step takes three more.
- The setting of the time is logged, and so is each step, obeyed kiss and lapse. Of a run of requests
  with no good answer, the first is logged, and why. A kiss is part of such a run.
- Each change between synchronized and unsynchronized is logged. The server looks once a second, and
  just before and after each answer, so it can miss one that's undone in between.
