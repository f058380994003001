# smeard

smeard is a time server for programs that can't cope with a repeated second. Now and then, UTC gains or
loses a *leap second* at midnight, and most clocks jump when it does. smeard instead spreads that second
over a *window* of hours, so that its time bends gently around the leap. This is called a *smear*.

It speaks SNTP, the simple form of the Network Time Protocol (NTP), over UDP. Each reply also says how wrong
the time may be, and a client that asks too often is told to back off.

## A first run
You need Stet, Python 3, and a *leap list*, which is a file of the leap seconds so far and any that's been
announced. The IERS, which decides on leap seconds, publishes one, and most systems keep a copy at the path
below. Run this in the project's folder:

```sh
stet build
tmp/main --listen 127.0.0.1:12300 --leaps /usr/share/zoneinfo/leap-seconds.list --confirmed tmp/confirmed &
sleep 3  # The server waits two seconds before it listens.

# Tell the server that this machine's clock is right, and give it time to notice.
date -u +%FT%TZ > tmp/confirmed.new && mv tmp/confirmed.new tmp/confirmed
sleep 3

# Ask it for the time.
python3 - <<'END'
import socket, struct, time
client = socket.socket(socket.AF_INET, socket.SOCK_DGRAM)
client.settimeout(5)
client.sendto(b"\x23" + bytes(47), ("127.0.0.1", 12300))
flags, error, seconds = struct.unpack(">B7xI28xI4x", client.recv(48))
print("unsynchronized" if flags >> 6 == 3 else "synchronized",
      time.strftime("%FT%TZ", time.gmtime(seconds - 2208988800)), f"error {error / 65.536:.0f} ms")
END
kill $!
```

After the server's log, this prints a line like `synchronized 2027-01-07T09:30:03Z error 10 ms`. Real clients
expect port 123. Don't let one mix this server with servers that don't smear.

## How it keeps time
A machine has two clocks. Its *date* is its time of day, which can jump. Its *steady clock* counts the time
that has passed, can't be set, and stops while the machine sleeps. The server counts on the steady clock, and
gets its starting point from exactly one of three sources:

- With `--confirmed`, it uses the machine's date, and you vouch for that. This is called the *local clock*.
- With `--upstream`, it follows another time server, which is called the *upstream*.
- With `--script`, it follows a file, so that you can rehearse a leap.

A *confirmation* is word from the source that the time was right at some moment. Each reply states an *error*,
which is how wrong the time may be, and which grows from the last confirmation. The server is *synchronized*
while that error is within a limit. Otherwise it's *unsynchronized*, and its replies tell clients not to trust
them, with NTP's leap indicator 3 and stratum 16. (A *stratum* counts the servers between a client and a
reference clock.) If no confirmation counts, the server is also *unconfirmed*, and states the largest error
that it can.

At a leap, the machine's date may *step*, which is to jump by the leap's second, or it may ignore the leap. But
**the machine mustn't smear the leap or work it in gradually**, or the second is taken out twice.

| Option | Default | Meaning |
|-|-|-|
| `--window` | 24h | A smear takes this long, and is centered on its leap. |
| `--base-error` | 10ms | This is the error at the moment of a confirmation. |
| `--drift` | 15 | The error grows by this many microseconds each second. |
| `--max-error` | 1s | Above this error, the server is unsynchronized. |
| `--burst` | 8 | An address may send this many requests at once. |
| `--min-interval` | 8s | An address earns another request this often. |

An address with no requests left gets a *kiss*, short for kiss-o'-death, which is a reply that has an order in
place of the time. The server's order is `RATE`, which means "ask less often".

## Confirming the local clock
The server is unconfirmed until you *check* the machine's date against a clock that you trust. If the date is
right, write the time of your check to the `--confirmed` file, as the first run does. The server notices
within two seconds, unless the file keeps changing. With the defaults, a confirmation lasts about 18 hours.

If you had to set the date by ten seconds or less, wait that long and two seconds more before you confirm it.
Otherwise the server can't tell which came first, and keeps the jump in its error.

**Confirm again after every start,** since the server can't see what happened to the date before. The
time that the file holds at the start doesn't count, and nor does one that's further behind the
present date than the server has been running. So make your check once the server is listening.

## Following an upstream
With an upstream, the server keeps itself right, and nobody has to confirm it. Give a numeric IPv4 address
and a port:

    tmp/main --listen 127.0.0.1:12300 --leaps /usr/share/zoneinfo/leap-seconds.list --upstream 192.0.2.1:123

**The upstream isn't authenticated, and mustn't smear. The server can't detect either fault.** Whoever
can read its requests can forge the answers, and a smeared second would be taken out twice. So don't
point it at another smeard.

The server asks once it listens, and then every `--upstream-interval`, which is whole seconds from 1s to
1024s, and 64s by default. A `RATE` kiss doubles that for the rest of the run, up to 1024s, and a `DENY` or
`RSTR` kiss stops the asking until a restart.

A *good answer* is one that comes within a second and passes the tests in NOTES.md. Each is a confirmation, and
the first sets the time. After that, the *gap* is how far the server's own clock is from the last good answer.
A gap of up to two seconds is closed at 500 microseconds a second. For a larger one, the time *steps*, or jumps
to the answer, once three good answers in a row agree to within a second. The error has the upstream's own,
half the time that the request and its answer were in flight, and what's left of the gap.

The server logs the setting of the time, each step, each kiss that it obeys, the first of a run of failed
requests, and each change between synchronized and unsynchronized.

## Rehearsing a leap
Each line of a script has a time since the server started, and then `set TIME`, `confirm` or `speed NUMBER`.
This plays the leap of 2016 at an hour a second:

    printf '0s set 2016-12-31T11:00:00Z\n0s confirm\n0s speed 3600\n12s confirm\n26s speed 1\n' > tmp/rehearsal
    tmp/main --listen 127.0.0.1:12300 --leaps /usr/share/zoneinfo/leap-seconds.list --script tmp/rehearsal

## The leap list
Each *entry* of a list has a midnight, in seconds since 1900, and how many seconds atomic time is ahead of UTC
from then on. A line that begins with `#@` gives the list's *expiry*, after which there may be leaps that it
doesn't have.

A *published* list also has a `#$` line, which says when it was updated, and then it has to have a `#h` line
with a hash of its numbers. If the hash is missing or wrong at the start, the server exits with 2. It does so
too for a list with two `#$` lines or two `#@` lines. A *handwritten* list leaves out the `#$` and `#h` lines,
so remove them if you edit a list.

### Updating it
Replace the `--leaps` file, as a system update does. The server reads it again within five seconds of a
change or a SIGHUP, unless it runs a script:

    cp leap-seconds.list /usr/share/zoneinfo/leap-seconds.list.new
    mv /usr/share/zoneinfo/leap-seconds.list.new /usr/share/zoneinfo/leap-seconds.list

The list that the server goes by is the one *in force*. If the file's leaps or its expiry differ from that
one's, the server takes both, and logs "took a new leap list". It keeps its confirmation, and goes on closing
any gap, asking its upstream and counting each client's requests.

If the file is missing or can't be used, the server goes on with the list in force. It logs why at each of its
tries, which slow to one a minute. If this file or the `--confirmed` one is slow to open, the server goes on
answering, and reads it once it can.

**Update the list before a new leap's window begins,** which by default is at noon UTC on its day. Later, the
list would move the time, so it *waits*: the server logs that it "has to wait", and doesn't smear that leap. It
takes the list once the window is over and it has had a confirmation from after the leap. To join the smear
sooner, restart it. A list that withdraws a leap waits in the same way. But unless an upstream has set the
time, a list that moves it forward to plain UTC is taken at once.

### When a confirmation lapses
An expired list is logged when it's taken, and still used. But the server then can't be sure of every leap. A
midnight UTC is a *possible leap* in either of two cases, and nothing is smeared for one:

- It begins 1 January or 1 July, is at or after the expiry of the list in force, and isn't a listed leap.
- A list that waits and the list in force disagree about a leap there, or about its direction.

Two seconds before a possible leap, by the server's own clock, the confirmation *lapses*. The server is then
unconfirmed until it has one that was made at least two seconds after that midnight. That goes for all three
sources.

A confirmation also lapses if a list is taken that has a leap between a check and the server's reading of it,
or less than two seconds from either, or from an upstream's answer. If a later list rules the leap out, a
confirmation that lapsed counts again, with the error that it would have had.

## Limits
### The smear
- **The smear isn't in the error.** The error is measured from the smeared time, which is up to about half a
  second from UTC. At a deleted leap, a window of a few seconds puts it up to a whole second from UTC.
- **The published list allows a window of 184 days at most,** since the two leaps of 1972 would overlap.
- **A script's `23:59:60` is a second late at a deleted leap.** It gives 00:00:01, and not midnight.

### Restarts
- **Stop the old server before you start the new one.** A server that's started sooner can turn time back
  after a leap. The proved rule for restarts needs the old one stopped first.
- **A restart turns time back if the date is more than two seconds behind.** A late step for a leap, with over
  a second's correction on top, is enough. To cover a smaller difference, the server waits two seconds before
  it listens, unless it runs a script.
- **Following an upstream doesn't set the machine's date.** After a restart, unsynchronized replies have
  that date until the first good answer, so time goes back if it's over two seconds out.

### Leap lists
- **An unlisted leap is only allowed for at the end of June or December,** and only from the list's expiry on.
  So a list with no expiry allows for none. If the machine steps for any other, the second counts as error.
  If it doesn't, the server is a second off and says that it's synchronized.
- **A list's first entry only starts the count,** and isn't a leap. So a list of just the new leap has no leaps.
- **An older list replaces a newer one.** On the local clock, an older list that comes inside a window can end
  the smear for good, since the newer one then has to wait.
- **A handwritten list has no hash,** so nothing notices if it has lost its last lines.
- **The hash only covers a list's numbers.** A list with a `#$` line and no `#@` line, which the IERS doesn't
  publish, is still used. If its `$` is changed to `@`, that goes unnoticed, and gives it an expiry.

### Files
- **Renaming a list into place is safer than rewriting it.** A handwritten one can be taken half
  written, if the writer pauses. A rewrite that keeps both the file's size and its modification time is
  only read after a SIGHUP.
- **A confirmation file that changes every second or faster may never be read,** even if it's renamed into
  place.
- **A file that's a pipe as the server starts to listen isn't watched again,** even if an ordinary file
  takes its place. Restart the server.

### Confirmations
- **An older confirmation replaces a newer one,** and the error then counts from the older.
- **A confirmation turns time back if the date is more than two seconds behind.** If it's less far behind, time
  stands still until the date catches up.
- **Sometimes only a restart gets a confirmation accepted.** If a confirmed server's machine ignores a
  listed leap, but had drifted so that it needs setting by less than half a second, true confirmations
  look like those of a date that nobody corrected. They're ignored, with "the date missed the leap".
  Restart the server, and then confirm.
- **A time within ten seconds of the present date is trusted to be a recent check.** If the date is
  wrongly set back to near an old check, and you only then write that to the file, the wrong date is
  served with no jump in its error. The same goes for a check from before the start, if the date was
  set back before the start too. So write each check at once.

### Sleeps and jumps of the date
- **A second of sleep can be missing from the error.** The first jump of 0.9 to 1.1 seconds in a listed
  leap's direction, once it's due, is taken for its step, and every other jump is error. So a sleep can
  be missed if it shares a second with the step, or if the machine ignores a deleted leap and then
  sleeps for about a second. A rougher step counts whole, until you confirm.
- **The server's own clock doesn't follow a sleep or a jump of the date,** so it may reach a possible
  leap late. The jump is in the error, but with a `--max-error` above two seconds, replies can still be
  synchronized meanwhile. The same goes for a clock that's behind its upstream.

### With an upstream
- **Setting the machine's date counts as error until the next good answer,** even if it sets the date right.
  So does a late step of the date for a leap, if the upstream has answered since the leap.
- **A drift above 500 microseconds a second may never be corrected.** The gap grows faster than it's closed,
  and three large gaps may never agree.
- **A leap that the upstream announces is ignored.** Only the list says what's smeared.
- **An unlisted leap can help to cause a step,** if the server was already more than a second from its
  upstream in the same direction.
- **From 2038, a machine that boots at 1970 doesn't smear.** NTP's timestamps repeat every 136 years, so the
  server takes its upstream's time for one that's 136 years earlier.

### Clients that ask often
- **Requests that queue while the server is stalled count as a burst,** so a client that keeps to its interval
  can then get a kiss.
- **With `--burst 1`, jitter can earn a kiss,** for a client that asks exactly once an interval.

### What isn't logged
- **A list's expiring isn't logged as it happens,** so the first sign of it may be a lapse.
- **On the local clock, a jump of the date isn't logged, and nor is the error's passing the limit.**
- **A list that's emptied while the server waits to listen isn't logged,** though the next start will fail.

## What's proved
A *proved* rule is one that Stet has shown to hold for every input, and `stet prove` checks them all. The rules
about the time and its error go by the leap list in force, and one that waits only adds possible leaps. Some are
only proved for dates within 4,000 years of 1970. The proofs cover keeping the time and building a reply. That
the server passes the time and its error from one to the other unchanged is only tested.

### The time
- The smear never runs backward, for any leaps and window. It gives exactly UTC outside the windows,
  and spreads the second evenly inside one. Each window has the chosen length, and is centered on its leap.
- While the server runs, the local clock's time never runs backward, whatever the machine's date
  does, unless you confirm a date that's more than two seconds behind it.
- It doesn't run backward across a restart with the same list and window either, if the old server is
  stopped first, unless the date is more than two seconds behind the last reply, smear aside. That's why the
  server waits two seconds before it listens. That one leap can't leave the date so far behind is only tested.
- A reply that gives the time has the clock's smeared time in it, in NTP's format.

### The error
- A reply that gives the time says that it's synchronized exactly when the clock has a confirmation
  that hasn't lapsed, and the error is within the limit. It then states that whole error.
- The error has the base error, and the drift since the confirmation, which grows each second. On the
  local clock it also has any jump of the date, and how far ahead the time is while it stands still.
- A confirmation lapses when the server's clock comes within two seconds of a possible leap, unless it
  was made at least two seconds after that leap. That includes a midnight that a waiting list disputes.
  It has also lapsed if the list in force, whenever it came, has a leap between the check and its reading,
  or less than two seconds from either, or from an upstream's answer. Nothing else makes it lapse. Replies
  then have the largest error. Which midnights begin 1 January and 1 July, and that the clock and the
  replies are told which list waits, is only tested.
- The local clock starts unconfirmed. It never takes the time that the file held at the start, or one
  that's further behind the date than the server has been running. That it's told rightly what the file
  held, and when the server started, is only tested.
- On the local clock, the jump is how far the date has moved against the steady clock since the
  confirmation was read, so opposite jumps cancel. At most one second is left out for each leap since
  then, and only for a jump of 0.9 to 1.1 seconds in that leap's direction, whatever caused it.
- A jump that may have come between your check and the reading of its confirmation is in the error
  too, to within 2 ms, or else the confirmation is ignored. That's for the jumps that show in the
  server's samples of the date, and it trusts that a time within ten seconds of the present date was
  checked in the last ten.

### Following an upstream
- An answer is good exactly when it passes the tests in NOTES.md, and its time and error are as given
  there.
- The time, smear aside, is within its error of the truth, however the round trip was split, and while
  a gap is being closed. That assumes that the upstream was within its own stated error, and that since
  the request, the steady clock has kept within `--drift` and the list has been right about leaps. That
  it also holds after a sleep, or just after a new list, is only tested.
- The first good answer sets the time, or leaves it standing if it's up to two seconds behind. A later
  one doesn't move it, unless it's the third in a row with a large gap and the three agree. The time then
  steps to it. That the step is logged, and that a leap alone causes none, is only tested.
- Between answers, served time never runs backward. Once it's moving, the time, smear aside, keeps
  within 500 microseconds a second of the steady clock. A gap of up to two seconds shrinks at that rate
  until it's gone, and a larger one stays.
- Only a datagram that has at least 48 bytes, is marked as a server's answer (NTP's mode 4) and echoes the
  request just sent is handed to the clock, or obeyed as a kiss.
- A synchronized reply has the upstream's address, and its stratum plus one. That the clock remembers
  those rightly is only tested.

### A new leap list
- Taking a list never turns the served time back, and doesn't move it at all once an upstream has set it.
  That's checked each time that a list is tried, and one that fails leaves the clock exactly as it was.
- A new list is never a confirmation. The local clock keeps the confirmation that it had, and the moment that it
  counts from. An upstream's last answer keeps its age and its own error. That the stated error and the
  closing of a gap then go on as before is only tested.
- A list that differs only in its expiry never has to wait. That one with other leaps is taken in time is
  only tested.
- No text can crash the list's parser, given enough memory.

### The replies
- No client's datagram can crash the server, and nor can reading an upstream's answer, judging it or setting
  the clock by it. That obeying a kiss and logging don't crash it is only tested.
- Each request that's parsed gets one reply. It's counted against its own sender's address, and gets
  the time unless the rate limiter refuses it.
- The rate limiter never refuses an address that's new, or whose last request the server read at least an
  interval ago, whatever other addresses send.
- Every reply is 48 bytes, goes to the request's sender, echoes the timestamp that the client sent, and isn't
  itself a request. Nothing shorter counts as a request.

No index or sum in this project's code can be out of range. That doesn't cover the libraries.

## What's only tested
These rules have only been tried on examples, some of them generated. `stet test --scripts` runs the tests.

- A whole burst is served, and a client who then asks too often is told to back off. That's compared with a
  plain model.
- The other rules in NOTES.md about which confirmations count, and about what's logged, are followed. Time that
  stands still for a confirmation moves on within two seconds.
- A published list is refused wherever it's cut, and isn't misread if a line is lost or any one byte is
  changed, added or lost. Its hash, SHA-1, is compared with that standard's examples.
- The local clock is within its error of the true time, under generated jumps, sleeps and confirmations, and
  the step for a leap adds nothing to the error.
- If the list in force or the one that waits is right about a leap, synchronized time is within its error of
  the true time, under generated lists, checks and answers. A true check after the window then gets plain UTC.
- The upstream is asked on time, and its kisses are obeyed. Only the first answer from its address and port
  within a second counts, and the answer's fields and the round trip are read rightly. Served time is also
  compared with the true time, under generated answers, forgeries, drift and sleeps.
- A changed list is noticed, the clock and the replies change to it together, one that waits is tried again,
  and a file that can't be used changes nothing.
- A file that hangs holds up no reply, request to the upstream or SIGTERM.
- Each datagram is handed to the parser as it came.
- The server reads the machine's clocks afresh for each request, and once a second.
- The options reach the rules, the leap list, the script and the confirmation are read rightly, and a script
  is followed.
- The server starts and stops as it should.

The server checks once a second that the steady clock hasn't gone back, and stops if it has. Nothing can check
that your confirmation is true, or that the machine drifts no faster than `--drift`.

The tests in src/scenes run the whole server on a simulated network and clock, with a file for each subject.
src/server.tests runs its loop with several addresses, and test/run.stet runs the built server. test/lease.py
runs it while another process keeps its files from opening.
