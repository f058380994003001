# Notes

## Open questions
SPEC.md is a short brief, so these were decided here. The owner may want them otherwise.

- **How does the operator confirm the reference?** By writing the time of the check to a file. A
  restart therefore doesn't reset the error, and a server that was never confirmed is unsynchronized.
- **Does the smear count as error?** No. The stated error is measured from the smeared time, which is
  itself up to half a second from UTC. Otherwise a tight limit would take the server out of service
  at every leap.
- **Where does the window lie?** It's centered on the leap, and the smear is linear. The default of
  24 hours, from noon to noon UTC, is what the large public smearing servers use.

## What must always hold
1. The time that I'm served never runs backward because of a leap second.
2. Outside a leap's window I'm served plain UTC, and inside it the second is spread evenly.
3. Every reply gives me back my transmit timestamp, bit for bit.
4. The stated error grows with the time since the last confirmation, and is never understated.
5. Once the error passes the limit, the server tells me that it's unsynchronized.
6. If I poll too often I'm told to back off, and if I don't, I never am.
7. Nobody can use the server to flood me: a reply is never larger than its request, and a reply is
   never answered.
