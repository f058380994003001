# Reviews

## 2027-01-06, at b87680f
Lists A, B and C are those of src/sample_lists.tests. A has the leap of 2016, and expires on 2027-06-28.
B adds a second at the end of 2027-06-30, and C doesn't. Both expire on 2027-12-28. Times are UTC, and
options are the defaults unless they're given.

### What I tried
- **The built server:** a list that's renamed, rewritten, cut, doubled, removed, or replaced by a pipe or
  a folder; swapped links and folders; tzdata's list, CR LF and a byte-order mark; 6,000 changes with
  SIGHUPs, between requests; a new list and an upstream during a flood; every first byte of a datagram,
  at seven sizes up to 65,507; 270,000 addresses; extreme options and script speeds; the end of the NTP
  era; and both kinds of smear against exact arithmetic, for windows from 2 s to 365 days.
- **The real main on a simulated clock,** in tests that I didn't commit: lists that add, withdraw and
  restore a leap during and after its window, with confirmations and with an upstream, and the gaps below.

### Bugs, worst first
**1. If a deleted leap is withdrawn after its window begins, the new list is never taken, and true
confirmations are ignored.** Seen on the simulated clock.
- Input: use `--confirmed`, and start with the lines `#@ 4038940800`, `3644697600 36`, `3692217600 37` and
  `4023388800 36`, which delete a second at the end of 2027-06-30. Confirm at 10:00 that day. C comes at
  13:00. There's no leap, and the machine's date stays right. Confirm at 23:00, and at 13:00 on 1 July.
- Right: README.md says that a list which waits is taken "once the window is over and it has had a
  confirmation… from after the leap", and that one which withdraws a leap "waits in the same way". So
  just after 13:00 on 1 July, C is taken, and the server gives plain UTC with 10 ms of error.
- Seen: that confirmation and each later one is ignored, with "the date missed the leap". At 13:00:10 the
  server is **1 s ahead of UTC, and says that it's synchronized, with 766 ms of error.** By 18:00 it's
  unsynchronized. On 2 July, after another list, another confirmation and a SIGHUP, it's still 1 s ahead
  and unsynchronized, and has taken no list. A restart and a confirmation put it right. The case under
  Limits with the same message is another one: here the machine neither missed a leap nor drifted.

**2. A published list with one byte changed is taken, and loses its expiry.** The damage is unlikely.
- Input: tzdata's list that expires on 2026-06-28, with the `#@` that begins its expiry line changed to
  `#$`. The script is `0s set 2026-06-30T23:00:00Z`, `0s confirm`, `0s speed 7200` and `1s speed 0`.
- Right: README.md says that a published list "isn't misread if a line is lost or a byte is changed". So
  it's refused, or else the server is unconfirmed at 01:00, as it is with the whole list (rule 10).
- Seen: nothing is logged, and at 01:00 the server is synchronized, with 118 ms of error, across a possible
  leap. A running server that's given A with that change logs "took a new leap list, with 1 leap and no
  expiry".

**3. A list that's emptied while the server waits to listen isn't logged.**
- Input: start with A, and `--confirmed` or `--upstream`. A second later, rename an empty file over it.
- Right: the file is read within five seconds of listening, and one that can't be used is logged (NOTES.md,
  "Rules for a new leap list"). That happens if it's emptied a few seconds later.
- Seen: nothing about the file in 70 s, so nothing warns that the next start will exit with 2. A SIGHUP
  gets it logged. The server goes on answering, and takes a later list.

### For the owner to decide
README.md or NOTES.md names all of these but the last. I saw each, and each could hurt a user.
- **A list that's five seconds late costs the whole smear.** This is the open question in NOTES.md. With an
  upstream and A, B comes at 12:00:05, when it would move the time by about 60 microseconds. It waits a
  day. At 18:00 the server is synchronized with 10 ms of error, but is 250 ms from one that got B in time,
  and at midnight it's unsynchronized for over a minute. If C replaces B that late, a leap that doesn't
  exist is smeared all day. With `--window 365d`, B is already too late on 6 January.
- **A list that waits doesn't make a confirmation lapse at its leap.** Start with a list that has no
  expiry, let B come at 12:00:05, and confirm at 23:00. If the machine ignores the leap, then at 13:00
  the server is a second off, and synchronized with 766 ms of error, though it has read of that leap.
- **An older list that's in place for ten seconds ends a smear for good.** On the local clock with B, A
  comes at 18:00:00, as from a package that's rolled back, and B again at 18:00:10. The expired A is taken,
  time jumps 250 ms while synchronized, and B has to wait. After the window, if the last confirmation was
  before the leap, A's "move forward to plain UTC" puts the server 1 s *ahead* of UTC, and unsynchronized,
  until it's confirmed again. Should an older list replace a newer one at all?
- **Opposite jumps cancel.** After an hour's sleep, a date that's wrongly set back an hour leaves the
  server an hour slow, and synchronized with 11 ms of error.
- **True confirmations can be ignored after a leap,** if the machine ignored it and is then set by 400 ms.
- **A confirmation can turn time back,** by 5 s for a date that was set back 5 s.
- **A confirmation file that's rewritten in place every second isn't read.** The server logs that "a file
  keeps changing", and stays unsynchronized. README.md shows a rename, but doesn't say that it matters.
