# Reviews
Each says what was true at its commit. Bugs 1, 2, 7, 8 and 10 have been fixed since.

## 2027-01-06, at b87680f
Lists A, B and C are those of src/sample_lists.tests. A has the leap of 2016, and expires on 2027-06-28.
B adds a second at the end of 2027-06-30, and C doesn't. Both expire on 2027-12-28. Times are UTC, and
options are the defaults unless they're given.

### What I tried
- **The built server:** a list that's renamed, rewritten, cut, doubled, removed, or replaced by a pipe or
  a folder; swapped links and folders; tzdata's list, CR LF and a byte-order mark; 6,000 changes with
  SIGHUPs, between requests; a new list and an upstream during a flood; every first byte of a datagram,
  at seven sizes up to 65,507; 270,000 addresses; extreme options and script speeds; the end of the NTP
  era; and both kinds of smear against exact arithmetic, for windows from 2 s to 365 days.
- **The real main on a simulated clock,** in tests that I didn't commit: lists that add, withdraw and
  restore a leap during and after its window, with confirmations and with an upstream, and the gaps below.

### Bugs, worst first
**1. If a deleted leap is withdrawn after its window begins, the new list is never taken, and true
confirmations are ignored.** Seen on the simulated clock.
- Input: use `--confirmed`, and start with the lines `#@ 4038940800`, `3644697600 36`, `3692217600 37` and
  `4023388800 36`, which delete a second at the end of 2027-06-30. Confirm at 10:00 that day. C comes at
  13:00. There's no leap, and the machine's date stays right. Confirm at 23:00, and at 13:00 on 1 July.
- Right: README.md says that a list which waits is taken "once the window is over and it has had a
  confirmation… from after the leap", and that one which withdraws a leap "waits in the same way". So
  just after 13:00 on 1 July, C is taken, and the server gives plain UTC with 10 ms of error.
- Seen: that confirmation and each later one is ignored, with "the date missed the leap". At 13:00:10 the
  server is **1 s ahead of UTC, and says that it's synchronized, with 766 ms of error.** By 18:00 it's
  unsynchronized. On 2 July, after another list, another confirmation and a SIGHUP, it's still 1 s ahead
  and unsynchronized, and has taken no list. A restart and a confirmation put it right. The case under
  Limits with the same message is another one: here the machine neither missed a leap nor drifted.

**2. A published list with one byte changed is taken, and loses its expiry.** The damage is unlikely.
- Input: tzdata's list that expires on 2026-06-28, with the `#@` that begins its expiry line changed to
  `#$`. The script is `0s set 2026-06-30T23:00:00Z`, `0s confirm`, `0s speed 7200` and `1s speed 0`.
- Right: README.md says that a published list "isn't misread if a line is lost or a byte is changed". So
  it's refused, or else the server is unconfirmed at 01:00, as it is with the whole list (rule 10).
- Seen: nothing is logged, and at 01:00 the server is synchronized, with 118 ms of error, across a possible
  leap. A running server that's given A with that change logs "took a new leap list, with 1 leap and no
  expiry".

**3. A list that's emptied while the server waits to listen isn't logged.**
- Input: start with A, and `--confirmed` or `--upstream`. A second later, rename an empty file over it.
- Right: the file is read within five seconds of listening, and one that can't be used is logged (NOTES.md,
  "Rules for a new leap list"). That happens if it's emptied a few seconds later.
- Seen: nothing about the file in 70 s, so nothing warns that the next start will exit with 2. A SIGHUP
  gets it logged. The server goes on answering, and takes a later list.

### For the owner to decide
README.md or NOTES.md names all of these but the last. I saw each, and each could hurt a user.
- **A list that's five seconds late costs the whole smear.** This is the open question in NOTES.md. With an
  upstream and A, B comes at 12:00:05, when it would move the time by about 60 microseconds. It waits a
  day. At 18:00 the server is synchronized with 10 ms of error, but is 250 ms from one that got B in time,
  and at midnight it's unsynchronized for over a minute. If C replaces B that late, a leap that doesn't
  exist is smeared all day. With `--window 365d`, B is already too late on 6 January.
- **A list that waits doesn't make a confirmation lapse at its leap.** Start with a list that has no
  expiry, let B come at 12:00:05, and confirm at 23:00. If the machine ignores the leap, then at 13:00
  the server is a second off, and synchronized with 766 ms of error, though it has read of that leap.
- **An older list that's in place for ten seconds ends a smear for good.** On the local clock with B, A
  comes at 18:00:00, as from a package that's rolled back, and B again at 18:00:10. The expired A is taken,
  time jumps 250 ms while synchronized, and B has to wait. After the window, if the last confirmation was
  before the leap, A's "move forward to plain UTC" puts the server 1 s *ahead* of UTC, and unsynchronized,
  until it's confirmed again. Should an older list replace a newer one at all?
- **Opposite jumps cancel.** After an hour's sleep, a date that's wrongly set back an hour leaves the
  server an hour slow, and synchronized with 11 ms of error.
- **True confirmations can be ignored after a leap,** if the machine ignored it and is then set by 400 ms.
- **A confirmation can turn time back,** by 5 s for a date that was set back 5 s.
- **A confirmation file that's rewritten in place every second isn't read.** The server logs that "a file
  keeps changing", and stays unsynchronized. README.md shows a rename, but doesn't say that it matters.

## 2027-01-06, a second review, at a8f5c53
The code is the same, so the three bugs above are still open. Lists A, B and C are as above, but without
their `#$` and `#h` lines on the built server. D is the list of bug 1 above, which deletes a second.

### What I tried
- **The built server:** a confirmation file that's a link, a pipe, a folder or junk, or whose folder comes
  and goes; such files at the start; files that are mended after 70 s of failures; one SIGHUP for both
  files, and one under a script; 16 MB lists, a million leaps, and SIGTERM during a parse; handwritten
  lists; `23:59:60` in scripts; 20,000 polls a second from one address; IPv6; and two servers on one port.
- **An upstream on real sockets:** one that's closed, sends a flood of junk, is the server itself or is
  another smeard; odd addresses; and a server that's suspended for up to 3 s during a round trip.
- **The real main on a simulated clock,** in tests that I didn't commit: the gaps below, and 420 runs in
  which an inserted or deleted leap is listed before, during or after its window. They varied when the
  machine stepped, how wrong its date was, and when confirmations or answers came. In each, the list was
  taken, time never went back, and synchronized replies under the new list were within their error.

### Bugs, worst first
Each needs an unusual setup. I found none in ordinary use.

**4. If the list is a pipe or a device when the server starts to listen, later lists are never noticed.**
- Input: `mkfifo leaps`, start with `--leaps leaps` and an upstream, and write A to the pipe. Three
  seconds after the server listens, rename an ordinary file that holds B over it.
- Right: B is taken within five seconds. The ticket says that after a file that can't be used, the
  server "still takes a later one".
- Seen: nothing is taken or logged in 15 s. A SIGHUP logs that the ordinary file "is a pipe, which can
  only be read once", and so does another after C comes. So only a restart gets the next leap smeared.
- It's the same if the server starts on an ordinary file, and a pipe replaces that a second later. If
  that's done to the `--confirmed` file, no later confirmation is read. With `ln -sf /dev/null leaps` in
  place of the pipe, a SIGHUP does get B taken, but C is then missed too, and nothing is logged.

**5. A leap turns time back across a restart, if the new server is started before the old one stops.**
Seen on the simulated clock. An operator might do that to avoid the two seconds without answers.
- Input: use D and `--window 20s`, and confirm at 23:50 on 2027-06-30. The machine ignores the leap. At
  00:01:00 by its date, start a second server with the same options. Send the first SIGTERM 1.8 s later.
- Right: no reply is earlier than the one before (SPEC.md, and rule 1). README.md calls that proved across
  a restart with the same list and window, unless the date is over two seconds behind. Here it's one.
- Seen: the old server gives 00:01:02.800, and 0.4 s later the new one gives 00:01:02.203, which is
  **597 ms earlier.** That reply is unsynchronized, as it is after any restart.

**6. README.md's command for confirming may never be read, if it's run twice a second.**
- Input: on ext4, run `date -u +%FT%TZ > confirmed.new && mv confirmed.new confirmed` every 500 ms.
- Right: "The server notices within two seconds" (README.md).
- Seen: in two runs of four, none was read in 20 s or more, and the server stayed unsynchronized. Its log
  said that "a file keeps changing". A third run stalled partway, and a fourth was fine, as was one at
  once a second. The last is read once the loop stops. The first review saw this only without a rename.

### For the owner to decide
I saw each of these. README.md or NOTES.md names the first five, at least in part.
- **An upstream's announcement of an unlisted leap isn't even logged.** With a list that has no expiry,
  a machine that ignores the leap and `--upstream-interval 1024s`, the server is 1 s ahead at 00:15, and
  synchronized with 24 ms of error.
- **A second's sleep at a leap's step also gets a true confirmation ignored.** README.md says that the
  sleep can be missed. The server is then 1 s slow and synchronized, with 20 ms of error, and a
  confirmation of the machine's right date is refused, with "the date missed the leap".
- **An old check vouches for a date that's wrongly set back to it.** Check at 10:00, let the date go from
  11:00 back to 10:00, and then write the check. The server is an hour slow, with 10 ms of error.
- **Setting the machine's date right unsynchronizes a server that follows an upstream.** A correction of
  30 s counts as error until the next answer, up to 17 minutes later, though the served time is right.
- **But if that date is left 30 s slow, a restart serves it,** as unsynchronized, until an answer comes.
- **A handwritten list loses its expiry if it's indented.** With two spaces before each of A's lines, the
  entries are read and the `#@` line isn't. A confirmation from 23:00 on 2027-06-30 then still counts at
  01:00, across a possible leap, and nothing is logged at the start. Of two `#@` lines, the last wins.
- **A handwritten list of just the new leap has no leaps,** since the first entry only starts the count.
  README.md doesn't say so, and the number of leaps isn't logged at the start.
- **An older confirmation replaces a newer one.** On a server that has run for 20 hours, writing a check
  from its first minute just after a fresh one takes the error from 10 ms to 1.09 s, and unsynchronizes it.
- **A list that expires while the server runs isn't logged then,** so the first warning is the lapse.
- **A short window puts a deleted leap's smear further from UTC than README.md's "half a second".** At
  midnight it's 556 ms behind with `--window 10s`, and 1 s behind with `--window 2s`.

## 2027-01-07, a third review, at 6466272
The code is the same, so the six bugs above are still open. Lists A to D are as above.

### What I tried
- **The built server:** a file that's slow to open; a server that's suspended while clients poll; the time
  to notice 20 confirmations; a confirmation during the wait to listen; `cp -p`, `tar x` and a writer that
  pauses; closed or full standard streams; and the largest IPv6 datagram. Its memory and descriptors didn't
  grow over 600,000 requests and 1,200 changes of the list.
- **A release build:** twelve ways to replace a file, a link or a folder, including Kubernetes's, which
  all worked as with `stet build`; and one core with 24 descriptors.
- **The parser,** on 146,885 copies of tzdata's list, with a byte changed, added or dropped at each place.
  Only the change of bug 2 was misread.
- **The real main on a simulated clock,** in tests that I didn't commit: a leap's step that's split or
  undone; a deleted leap that's listed late; a wrong first answer; and the gaps below.

### Bugs, worst first
Each needs an unusual setup. I found none in ordinary use.

**7. While the list or the confirmation file is slow to open, no client is answered.**
- Input: start with A, and confirm. Then have another process take a write lease on the list, as a file
  server can for its client, and keep it for 55 s without changing the file. In Python, that's
  `signal(SIGIO, SIG_IGN); fcntl(os.open("leaps", os.O_RDWR), F_SETLEASE, F_WRLCK); sleep(55)`. Send a
  request 1.5 s later.
- Right: an answer at once. The ticket says that with an unreadable file the server "goes on with the list
  that it has", and that a list that isn't taken never stops the server (rule 14).
- Seen: **the reply took 44.6 s,** until Linux broke the lease, and nothing was logged. It was synchronized,
  with 11 ms of error, but its receive timestamp was as late, so a client that waited would work out an
  offset of 22 s. SIGTERM took 44 s too.
- It's the same in a release, for the `--confirmed` file, and with an upstream, which isn't asked meanwhile.
  Under `--script` the reply came at once. I couldn't try a stalled disk or network mount.

**8. A check from before a leap vouches for the time after it, under a list that has the leap.** Seen on
the simulated clock.
- Input: use `--confirmed`, and start with just the lines `3644697600 36` and `3692217600 37`. B comes at
  23:10 on 2027-06-30, and has to wait. The machine ignores the leap. Check its date at 23:59:50, when it's
  still right, and write that check 15 s later.
- Right: README.md says that B is taken once the server "has had a confirmation… from after the leap", and
  there's been none. If B is in force, the server is unsynchronized or within its error (rule 4). One that
  starts with B ignores this check.
- Seen: B is taken once the window is over. At 13:00 the server is **1 s ahead of UTC, and synchronized,
  with 712 ms of error.** The first review's gap about a list that waits has the same result, but there B
  isn't in force, and README.md's limit on a list with no expiry applies.

**9. A client that keeps to its interval gets a `RATE` kiss after the server stalls.**
- Input: send a request every 9 s, with the default of 8 s. Send the server SIGSTOP just before the first,
  and SIGCONT 78 s later.
- Right: the request at 81 s gets the time. Rule 6 says that if I don't poll too often, I'm never told to
  back off.
- Seen: it gets a kiss, and the one at 90 s gets the time. In another run, the last three of eleven
  requests that had waited, 8.2 s apart, got kisses too.

**10. With an upstream, an answer's second lapse isn't logged.** Seen on the simulated clock.
- Input: start with A at 23:50 on 2027-06-30. The upstream answers once, and falls silent. C comes at
  00:02, and A again at 00:04.
- Right: two lapses are logged, as they are with `--confirmed`. NOTES.md says that each one is.
- Seen: the replies are right, but only the lapse at midnight is logged. After A, the log just says that
  the list has expired, and that the server is unsynchronized.

**11. A script's `23:59:60` is a second late at a deleted leap.** It's unlikely to be written.
- Input: use D and `--window 2s`, with the script `0s set 2027-06-30T23:59:60Z` and `0s speed 0`.
- Right: that day has no such second, so it means midnight (NOTES.md).
- Seen: the time that `set 2027-07-01T00:00:01Z` gives, and not that of `set 2027-07-01T00:00:00Z`.

### For the owner to decide
I saw each of these. README.md or NOTES.md gives the rule behind most of them.
- **A list that's unpacked with a fixed modification time can be missed.** A and C have the same size. With
  the same time too, neither `cp -p` nor `tar x` got C taken in ten seconds, and nothing was logged. README.md
  warns of a rewrite, but `tar x` removes the file and makes another.
- **A handwritten list is taken half written.** A writer that paused for 4 s before B's last entry had the
  leap withdrawn, and then restored. Inside the window, that would be the first review's rollback.
- **A late step for a leap unsynchronizes a server that follows an upstream.** With `--upstream-interval
  1024s`, a step seven minutes late did so for 17 minutes, though the served time was right.
- **A leap's step that's spread over one second works only by luck.** Ten steps of 100 ms were excused in one
  run. In another, which began half a second later, they left the server unsynchronized.
- **An upstream that smears goes unnoticed.** With both windows an hour long, the server is 774 ms behind
  UTC at 23:53, where it should be 389 ms behind, and is synchronized with 14 ms of error.
- **A fast drift is never stepped out.** On a machine that loses 600 microseconds a second, with `--drift
  1000 --upstream-interval 1024s`, three large gaps never agree. After a day of good answers the server is
  45 s slow, and unsynchronized. Four `RATE` kisses would lead to that interval too.
- **From 2038, a machine that boots at 1970 doesn't smear.** It takes its upstream's time for 1902. At 18:00
  before a listed leap it gives plain UTC, 250 ms from the smear, and is synchronized with 10 ms of error.
- **One `DENY` is final.** The server is unsynchronized 19 hours later, though the upstream would answer.
- **An unlisted leap can turn time back by over two seconds.** On top of a gap of 1.3 s, it caused a logged
  step of 2.3 s.
- **A sleep carries a confirmation across a possible leap.** With `--max-error 2h`, the server is still
  synchronized at 00:30, after sleeping for an hour. That hour is in its error.
- **A date that was once too far ahead spoils slow confirmations until it's reached.** After a date four days
  ahead was put right, a true check that took 12 s to write was ignored an hour later.
- **With `--burst 1`, a client that obeys the kiss is kissed again.** On a timetable of exactly 8 s, which
  is the kiss's poll field, ordinary jitter got 2 of 12 requests refused.
- **On the local clock, nothing is logged when the error passes the limit,** or when the date jumps by an
  hour. So the log gives no sign that a confirmation is overdue. With an upstream, the change is logged.
- **`--window` can't be over 184 days with the published list,** since the two leaps of 1972 then overlap.
  The server exits with 2, though NOTES.md allows 365 days.
