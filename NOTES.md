# Notes
README.md explains the terms, and gives the exceptions to these rules under "Limits".

## What must always hold
1. The time that I'm served never runs backward because of a leap second.
2. Outside a leap's window I'm served plain UTC, and inside it the second is spread evenly. This gives way
   while time stands still, or while a gap is being closed.
3. Every reply gives me back my transmit timestamp, bit for bit.
4. The stated error grows with the time since the last confirmation, apart from a gap that's being closed.
   A new list is never a confirmation.
5. The error is never understated. If the source is within its own error, and my machine within `--drift`,
   I'm served time within the error that I'm told, smear aside, also while a gap is being closed.
6. I'm only told that the server is synchronized while the error is within the limit and, unless it runs a
   script, it has been confirmed since it started.
7. No confirmation vouches for the time across a possible leap. If the list in force or the one that waits
   is right about a leap, and my checks are true, that leap never leaves the server synchronized and
   outside its stated error, smear aside.
8. If I poll too often I'm told to back off, and if I don't, I never am.
9. Nobody can use the server to flood me: a reply is never larger than its request, and a reply is never
   answered.
10. A published list that's cut anywhere before the end of its hash is never used, and no change of one byte
    gets it used with other leaps or another expiry.
11. A list that isn't taken never stops the server, or changes the time or the error that I'm told. The one
    exception is the possible leaps of a list that waits.
12. Once the server listens, no file keeps me waiting for a reply, and nor does the upstream.
13. Once an upstream has set the time and it's moving, it never jumps, stops or runs backward, except at a
    logged step, which a leap alone can't cause.
14. A datagram that doesn't echo the server's latest request never changes the time, the error or the asking.

## Other rules
### Requests and replies
- Clients (mode 3) and active peers (mode 1) of versions 1 to 4 are answered. Anything after the first 48
  bytes is ignored, so there's no authentication. A request from `[::]:0` is ignored.
- A synchronized reply never announces a leap, its root delay is 0, and its root dispersion is the error.
  With no upstream, it has stratum 1 and the reference id `LOCL`, and its reference timestamp is the last
  confirmation. With one, that timestamp is the time that was served just after the last good answer.
- An unsynchronized reply still has the time, and its reference id is `LOCL`.
- Polling is counted by address, whatever the port, and in real time even under a script. A refused request
  isn't counted. The latest 250,000 addresses are remembered, and any other starts afresh.
- A kiss has none of the server's time in it, and its poll field is an interval that would be served.

### Starting and stopping
- Around a leap, the wait before the server listens can last up to seven seconds.
- The start waits for a slow file. After that, one holds up neither the other file, a request to the
  upstream nor SIGTERM.
- The exit code is 2 for a bad option or file at the start, including a malformed confirmation. It's 1 for
  any other failure, and 0 after SIGTERM.
- A window is whole seconds, from 2 seconds to 365 days, and windows may not overlap.
- Without `--upstream`, `--upstream-interval` is checked and has no effect.

### Confirmations on the local clock
- A confirmation is ignored, and logged, in each of these cases:
  - It's in the future, or from before the start. The time that the file held at the start never counts
    in that run, even if it's written again.
  - A listed leap has come since it was made, or it's made or read within two seconds of one.
  - It would have lapsed as soon as it was read. That's judged by the time that it would have the server
    give, so a clock that ran past a possible leap by mistake can be set back and confirmed.
  - A confirmed server saw the date go through a leap with no step, and the date has been set by less than
    half a second either way. That doesn't apply if a list that waits has no such leap.
  - It's over ten seconds behind the present date, and the date had got that far before a jump.
- A confirmation that's ignored, unreadable or removed leaves the last one in force. One that was ignored
  stays ignored under a new list.
- A confirmation only covers the jumps of the date that came before its check. If it's within ten seconds
  of the present date, it's taken to have been made in the last ten, and a jump that may have followed it
  stays in the error, and is logged.
- For that, the date is compared with the steady clock once a second. A jump that's undone within that
  second isn't seen, and one of up to a millisecond doesn't stop an older confirmation.

### Lapses
- Each lapse is logged once, with its reason, except under a script. One that a new list ended is logged
  again if it comes back, and so is that of each later confirmation or good answer.

### Leap lists
- Leaps have to be at midnight UTC. Any line may be indented. A `#$` line may not have more than one number.
- `#$` and `#h` lines are known by their first word. Every `#h` line has to be the SHA-1 of the numbers on
  the `#$` line, the `#@` line and the entries, as written and in the file's order. It's five hexadecimal
  words, in either case, with or without leading zeros. It's checked before the entries.
- A new list is checked as at the start. One that comes before the server listens is read within five
  seconds of its listening.
- Whatever it changes, a list waits for as long as taking it would move the served time, but for README.md's
  move forward to plain UTC. So a running server never joins a smear that has begun.
- A list that waits is logged once, and tried each second. The next usable file takes its place, even one
  with the list in force.
- Each new list that's taken is logged once, with its number of leaps and any expiry.
- A step of the date counts as error if a new list drops its leap, or if it came before that was listed.

### Scripts
- A script begins with `0s set TIME`, at speed 1. Each `set` cancels the confirmation, a speed is a whole
  number, and 0 stops the clock. `#` begins a comment.
- `23:59:60` is the second that a leap inserts, or midnight if the list has no leap there.

### With an upstream
- Each request is a version 4 client's, comes from a new port, and has a random transmit timestamp. The
  interval is counted from one request to the next.
- The answer is the first datagram from the upstream's address and port, within a second, that has at least
  48 bytes, mode 4 and that timestamp echoed. Anything else changes nothing, and nor does a report that the
  port is closed.
- An answer of stratum 0 is a kiss. Any but `RATE`, `DENY` and `RSTR` is just an answer that isn't good.
- An answer is good unless its leap indicator is 3, its stratum isn't 1 to 14, its receive or transmit
  timestamp is zero, its hold (the time between those) is negative or longer than the round trip, its time
  is less than two seconds from a listed or possible leap, or its error is above `--max-error`.
- A good answer replaces the last. It says that midway through the round trip, UTC was midway between its two
  timestamps, in the NTP era nearest the machine's date. The gap is measured from that time, counted on, and
  the smear comes afterward.
- An answer's error is `--base-error`, its root dispersion, half its root delay, and half of the round trip
  less the hold. The stated error adds what's left of the gap, and the drift and any jump of the date since
  the request was sent. A leap's step is excused as on the local clock, so the date says when it's due.
- Until the first good answer, the server counts on from the date at its start. If time then stands still, an
  answer that comes meanwhile has its gap measured as if the wait were over.
- A small gap goes on being closed if the upstream falls silent, with no overshoot, and a larger gap stops
  that. After a step, the next takes three more answers. An answer that lapses at once still counts toward
  closing a gap or a step.
- The first of a run of failed requests is logged with its reason. A kiss is part of such a run.
- The server looks for a change between synchronized and unsynchronized once a second, and just before and
  after each answer, so the log can miss one that's undone in between.
