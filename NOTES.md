# Notes

## Open questions
SPEC.md is a short brief, so these were decided here. The owner may want them otherwise.

- **How does the operator confirm the reference?** By writing the time of the check to a file.
- **Is a time close to the present date a recent check?** It's trusted to be, so that a date that was
  set far back can be confirmed. If the date is wrongly set back to within ten seconds of an old
  check, and that's only then written to the file, the wrong date is served with no jump in its error.
- **What if a machine ignores a leap, but had drifted nearly to the right time?** If it then needs
  setting by less than half a second, true confirmations are ignored until a restart, since they look
  like those of a date that nobody corrected. The alternative is to take the operator's word.
- **Does the smear count as error?** No. The stated error is measured from the smeared time, which is
  itself up to half a second from UTC. Otherwise a tight limit would take the server out of service
  at every leap.
- **Where does the window lie?** It's centered on the leap, and the smear is linear. The default of
  24 hours, from noon to noon UTC, is what the large public smearing servers use.
- **May a confirmation turn time back?** Only if the confirmed date is more than two seconds behind,
  which no leap explains. If it's less, time stands still until the date catches up, and what's left
  of the gap counts as error. For those moments rule 1 comes before rule 2. A late step for a leap,
  with over a second's correction on top, does go back. Holding still for any gap would close that,
  but a date that was an hour ahead would then stop the clock for an hour.
- **May a restart turn time back?** Only if the date is more than two seconds behind, as for a
  confirmation. Nothing is saved, so the price is that every start on the local clock waits two seconds.
- **Which jump is the step for a leap?** The first, once the leap is due, that's within 100 ms of a
  second in its direction. That second isn't error, and every other jump is. So, despite rule 4, a
  second can go missing if the machine sleeps within the same second as its step, or ignores a deleted
  leap and then sleeps for about a second. Closing that takes an option that says whether it steps.

## What must always hold
1. The time that I'm served never runs backward because of a leap second.
2. Outside a leap's window I'm served plain UTC, and inside it the second is spread evenly.
3. Every reply gives me back my transmit timestamp, bit for bit.
4. The stated error grows with the time since the last confirmation, and is never understated.
5. Once the error passes the limit, the server tells me that it's unsynchronized.
6. If I poll too often I'm told to back off, and if I don't, I never am.
7. Nobody can use the server to flood me: a reply is never larger than its request, and a reply is
   never answered.
8. On the local clock, I'm only told that the server is synchronized if it was confirmed since it
   started.
9. A published list that's cut anywhere before the end of its hash is never used.
10. No confirmation vouches for the time across a possible leap.

## Other rules
- Clients (mode 3) and active peers (mode 1) of versions 1 to 4 are answered. Anything after the
  first 48 bytes is ignored, so there's no authentication. A request from `[::]:0` is ignored.
- A synchronized reply has stratum 1 and the reference id `LOCL`, and never announces a leap. Its
  reference timestamp is the last confirmation, and its root dispersion is the error.
- An unsynchronized reply still has the time. With no confirmation, its error is the largest possible.
- A confirmation is ignored, and logged, if it's in the future, if a leap has come since it was made,
  if it's made or read within two seconds of a leap, or if the running server saw the date go through
  a leap with no step, and it has been set by less than half a second either way.
- The time that the file holds at the start never counts in that run, even if it's written again. A
  malformed file stops the start.
- A confirmation that would have lapsed as soon as it was read is ignored, and logged. That's judged
  by the time that it would have the server give, so a clock that ran past a possible leap by mistake
  can be set back and confirmed. A lapse is logged once for each confirmation, and not for a script.
- A server on the local clock starts to listen after two seconds, or up to seven around a leap.
- A confirmation only covers the jumps of the date that came before its check. If it's within ten
  seconds of the present date, it's taken to have been made in the last ten, and a jump that may have
  followed it stays in the error, and is logged. An older one is ignored if the date had got that far
  before a jump.
- For that, the date is compared with the steady clock once a second. A jump that's undone within
  that second isn't seen, and one of up to a millisecond doesn't stop an older confirmation.
- While the server runs, a confirmation that's ignored, unreadable or removed leaves the last one in
  force.
- If the machine's date jumps, served time doesn't follow until the next confirmation, and the gap is
  added to the error. Jumps in opposite directions cancel.
- A script begins with `0s set TIME`, at speed 1. Each `set` cancels the confirmation, a speed is a
  whole number, and 0 stops the clock. `#` begins a comment. `23:59:60` is the leap second, or midnight
  if the list has none there.
- Polling is counted by address, whatever the port, and in real time even under a script. A refused
  request isn't counted. The latest 250,000 addresses are remembered, and any other starts afresh.
- A kiss has none of the server's time in it, and its poll field is an interval that would be served.
- A window is whole seconds, from 2 seconds to 365 days, and windows may not overlap. Leaps have to
  be at midnight UTC.
- `#$` and `#h` lines are known by their first word. Every `#h` line has to be the SHA-1 of the numbers
  on the `#$` line, the `#@` line and the entries, as written and in the file's order. It's five
  hexadecimal words, in either case, with or without leading zeros. It's checked before the entries.
- The exit code is 2 for a bad option or file, 1 for any other failure, and 0 after SIGTERM.
