# Notes

## Open questions
None.

## What must always hold
1. The time that I'm served never runs backward because of a leap second.
2. Outside a leap's window I'm served plain UTC, and inside it the second is spread evenly.
3. Every reply gives me back my transmit timestamp, bit for bit.
4. The stated error grows with the time since the last confirmation, and is never understated.
5. Once the error passes the limit, the server tells me that it's unsynchronized.
6. If I poll too often I'm told to back off, and if I don't, I never am.
7. Nobody can use the server to flood me: a reply is never larger than its request, and a reply is
   never answered.
8. On the local clock, I'm only told that the server is synchronized if it was confirmed since it
   started.
9. A published list that's cut anywhere before the end of its hash is never used.
10. No confirmation vouches for the time across a possible leap.

README.md gives the exceptions to these, under "Limits".

## Other rules
- Clients (mode 3) and active peers (mode 1) of versions 1 to 4 are answered. Anything after the
  first 48 bytes is ignored, so there's no authentication. A request from `[::]:0` is ignored.
- A synchronized reply has stratum 1 and the reference id `LOCL`, and never announces a leap. Its
  reference timestamp is the last confirmation, and its root dispersion is the error.
- An unsynchronized reply still has the time. With no confirmation, its error is the largest possible.
- A confirmation is ignored, and logged, if it's in the future, if a leap has come since it was made,
  if it's made or read within two seconds of a leap, or if a server that had been confirmed saw the
  date go through a leap with no step, and it has been set by less than half a second either way.
- The time that the file holds at the start never counts in that run, even if it's written again. A
  malformed file stops the start.
- A confirmation that would have lapsed as soon as it was read is ignored, and logged. That's judged
  by the time that it would have the server give, so a clock that ran past a possible leap by mistake
  can be set back and confirmed. A lapse is logged once for each confirmation, and not for a script.
- A server on the local clock starts to listen after two seconds, or up to seven around a leap.
- A confirmation only covers the jumps of the date that came before its check. If it's within ten
  seconds of the present date, it's taken to have been made in the last ten, and a jump that may have
  followed it stays in the error, and is logged. An older one is ignored if the date had got that far
  before a jump.
- For that, the date is compared with the steady clock once a second. A jump that's undone within
  that second isn't seen, and one of up to a millisecond doesn't stop an older confirmation.
- While the server runs, a confirmation that's ignored, unreadable or removed leaves the last one in
  force.
- If the machine's date jumps, served time doesn't follow until the next confirmation, and the gap is
  added to the error. Jumps in opposite directions cancel.
- If a confirmed date is up to two seconds behind, time stands still until the date catches up, and
  what's left of the gap counts as error. For those moments rule 1 comes before rule 2.
- A script begins with `0s set TIME`, at speed 1. Each `set` cancels the confirmation, a speed is a
  whole number, and 0 stops the clock. `#` begins a comment. `23:59:60` is the leap second, or midnight
  if the list has none there.
- Polling is counted by address, whatever the port, and in real time even under a script. A refused
  request isn't counted. The latest 250,000 addresses are remembered, and any other starts afresh.
- A kiss has none of the server's time in it, and its poll field is an interval that would be served.
- A window is whole seconds, from 2 seconds to 365 days, and windows may not overlap. Leaps have to
  be at midnight UTC.
- `#$` and `#h` lines are known by their first word. Every `#h` line has to be the SHA-1 of the numbers
  on the `#$` line, the `#@` line and the entries, as written and in the file's order. It's five
  hexadecimal words, in either case, with or without leading zeros. It's checked before the entries.
- The exit code is 2 for a bad option or file, 1 for any other failure, and 0 after SIGTERM.
