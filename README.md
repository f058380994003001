# smeard

An SNTP server for programs that can't cope with a repeated second. It spreads each listed leap
second over a window, states an error that grows until you or an upstream server next confirm its
clock, and tells clients that poll too often to back off.

## Running it
    stet build
    tmp/main --listen 127.0.0.1:12300 --leaps /usr/share/zoneinfo/leap-seconds.list --confirmed confirmed

Clients expect port 123. The server says that it's unsynchronized until you confirm the reference. So
check this machine's clock against one that you trust, and if it's right, write down when:

    date -u +%FT%TZ > confirmed.new && mv confirmed.new confirmed

The server notices within two seconds. With the defaults, a confirmation lasts about 18 hours. If you
had to set the clock by ten seconds or less, wait that long and two seconds more before you confirm
it. Otherwise the server can't tell which came first, and keeps the jump in its error.

**Confirm again after every start,** since the server can't see what happened to the date before. The
time that the file holds at the start doesn't count, and nor does one that's further behind the
present date than the server has been running. So make your check once the server is listening.

| Option | Default | Meaning |
|-|-|-|
| `--window` | 24h | How long a smear takes, centered on its leap |
| `--base-error` | 10ms | The error at the moment of a confirmation |
| `--drift` | 15 | How many microseconds the error grows each second |
| `--max-error` | 1s | Above this, replies have leap indicator 3 and stratum 16 |
| `--burst` | 8 | How many requests an address may send at once |
| `--min-interval` | 8s | How often it earns another. With none left, it gets a `RATE` kiss-o'-death |

The machine's own clock may step for a leap or ignore it, but **mustn't smear or slew it**, or the
second is taken out twice. Don't let a client mix this server with ones that don't smear.

A published list, which has a `#$` line, has to have its `#h` hash too. If that's missing or wrong at
the start, the server exits with 2. It does so too for a list with two `#$` lines or two `#@` lines. To
write or edit a list by hand, leave out the `#$` and `#h` lines.

An expired list is logged when it's taken, and still used. But each midnight UTC that begins 1 January or
1 July, is at or after the expiry and isn't a listed leap, is a *possible leap*. Nothing is smeared for
one. From two seconds before it, by the server's own clock, the server is unconfirmed until you give
it a check that was made at least two seconds after it. That goes for a script too.

## Updating the leap list
Replace the `--leaps` file, as a system update does. The server reads it again within five seconds of a
change or a SIGHUP, unless it runs a script:

    cp leap-seconds.list /usr/share/zoneinfo/leap-seconds.list.new
    mv /usr/share/zoneinfo/leap-seconds.list.new /usr/share/zoneinfo/leap-seconds.list

If the leaps or the expiry differ, it logs "took a new leap list". It keeps its confirmation, and one that
had lapsed counts again if the new list rules that leap out. If the file is missing or can't be used, it
logs why, at each of its tries, which slow to one a minute, and goes on with the list that it has.
If this file or the confirmation's is slow to open, the server goes on answering, and reads it once it can.

**Update the list before a new leap's window begins,** which by default is at noon UTC on its day. Later,
the list would move the time, so the server logs that it "has to wait", and doesn't smear that leap. It
takes the list once the window is over and it has had a confirmation, or a good answer, from after the
leap. To join the smear sooner, restart it. A list that withdraws a leap waits in the same way. But unless
an upstream has set the time, a list that moves it forward to plain UTC is taken at once.

While a list waits, each midnight where it and the list in force disagree about a leap is a possible leap
too. So the server is unconfirmed from two seconds before it, until a check or an answer from after it. A
check that was made before a leap and read after it stops counting if a list with that leap is taken later.

## Following an upstream
With `--upstream` in place of `--confirmed`, the server keeps itself right, and nobody has to confirm
it. Give a numeric IPv4 address and a port:

    tmp/main --listen 127.0.0.1:12300 --leaps /usr/share/zoneinfo/leap-seconds.list --upstream 192.0.2.1:123

**The upstream isn't authenticated, and mustn't smear. The server can't detect either fault.** Whoever
can read its requests can forge the answers, and a smeared second would be taken out twice. So don't
point it at another smeard.

It asks once it listens, and then every `--upstream-interval`, which is whole seconds from 1s to 1024s,
and 64s by default. A `RATE` kiss doubles that, and `DENY` or `RSTR` stops the asking until a restart.

The server is unsynchronized until the first good answer, which sets the time. After that, a gap of up
to two seconds is closed at 500 microseconds a second. For a larger one, the time steps once three good
answers in a row agree to within a second. The stated error has the upstream's own, half the time that
the request and its answer were in flight, and what's left of the gap. Steps, kisses, the first of a run
of failed requests, and changes between synchronized and unsynchronized are logged. NOTES.md has the
exact rules.

## Limits
- **The smear isn't in the error.** That's measured from the smeared time, which is up to half a
  second from UTC.
- **An unlisted leap in another month isn't allowed for,** only one at the end of June or December.
  Nor is any that's missing from a list with no expiry, or from before the expiry. If the machine steps
  for such a leap, the second counts as error. If it doesn't, the server is a second off and says that
  it's synchronized. A handwritten list has no hash, so nothing notices if it has lost its last lines.
- **The hash only covers a list's numbers.** So in a list with a `#$` line and no `#@` line, which the
  IERS doesn't publish, a `$` that's changed to `@` goes unnoticed, and gives it an expiry.
- **Renaming a list into place is safer than rewriting it.** A handwritten one can be taken half
  written, if the writer pauses. A rewrite that keeps both the file's size and its modification time is
  only read after a SIGHUP.
- **Sometimes only a restart gets a confirmation accepted.** If a confirmed server's machine ignores a
  listed leap, but had drifted so that it needs setting by less than half a second, true confirmations
  look like those of a date that nobody corrected. They're ignored, with "the date missed the leap".
  Restart the server, and then confirm.
- **A time within ten seconds of the present date is trusted to be a recent check.** If the date is
  wrongly set back to near an old check, and you only then write that to the file, the wrong date is
  served with no jump in its error. The same goes for a check from before the start, if the date was
  set back before the start too. So write each check at once.
- **A confirmation or a restart turns time back if the date is more than two seconds behind.** A late
  step for a leap, with over a second's correction on top, is enough. For a smaller gap, time stands
  still after a confirmation, and every start on the local clock waits two seconds before it listens.
- **A second of sleep can be missing from the error.** The first jump of 0.9 to 1.1 seconds in a listed
  leap's direction, once it's due, is taken for its step, and every other jump is error. So a sleep can
  be missed if it shares a second with the step, or if the machine ignores a deleted leap and then
  sleeps for about a second. A rougher step counts whole, until you confirm.
- **The server's own clock doesn't follow a sleep or a jump of the date,** so it may reach a possible
  leap late. The gap is in the error, but with a `--max-error` above two seconds, replies can still be
  synchronized meanwhile. The same goes for a clock that's behind its upstream.
- **Following an upstream doesn't set the machine's date.** After a restart, unsynchronized replies have
  that date until the first good answer, so time goes back if it's over two seconds out.
- **An unlisted leap can help to cause a step,** if the server was already more than a second from its
  upstream in the same direction.
- **A late step of the machine's date for a leap can count as error,** if the upstream has answered since
  the leap. That lasts until its next good answer.

## Rehearsing a leap
With `--script` in place of `--confirmed`, the clock follows a file. Each line has a time since the
server started, and then `set TIME`, `confirm` or `speed NUMBER`. This plays the leap of 2016 at an
hour a second:

    printf '0s set 2016-12-31T11:00:00Z\n0s confirm\n0s speed 3600\n12s confirm\n26s speed 1\n' > rehearsal
    tmp/main --listen 127.0.0.1:12300 --leaps /usr/share/zoneinfo/leap-seconds.list --script rehearsal

## What's proved
The rules about the time and its error go by the leap list in force, and one that waits only adds possible
leaps. Some are only proved for dates within 4,000 years of 1970. The proofs cover keeping the time and
building a reply. That the server passes the time and its error from one to the other unchanged is only
tested.

The *date* is the machine's time of day, which can jump. The *steady clock* is its count of the time that
has passed, which can't be set, and stops while the machine sleeps.

**The time**
- The smear never runs backward, for any leaps and window. It gives exactly UTC outside the windows,
  and spreads the second evenly inside one. Each window has the chosen length, and is centered on its leap.
- While the server runs, the local clock's time never runs backward, whatever the machine's date
  does, unless you confirm a date that's more than two seconds behind it.
- Nor does it across a restart with the same list and window, unless the date is more than two seconds
  behind the last reply, smear aside. That's why the server waits two seconds before it listens. That one
  leap can't leave the date so far behind is only tested.
- A reply that gives the time has the clock's smeared time in it, in NTP's format.

**The error**
- A reply that gives the time says that it's synchronized exactly when the clock has a confirmation
  that hasn't lapsed, and the error is within the limit. It then states that whole error.
- The error has the base error, and the drift since the confirmation, which grows each second. On the
  local clock it also has any jump of the date, and how far ahead the time is while it stands still.
- A confirmation lapses when the server's clock comes within two seconds of a possible leap, unless it
  was made at least two seconds after that leap. That includes a midnight that a waiting list disputes.
  It has also lapsed if the list in force, whenever it came, has a leap between the check and its reading,
  or less than two seconds from either, or from an upstream's answer. Nothing else makes it lapse. Replies
  then have the largest error. Which midnights begin 1 January and 1 July, and that the clock and the
  replies are told which list waits, is only tested.
- The local clock starts unconfirmed. It never takes the time that the file held at the start, or one
  that's further behind the date than the server has been running. That it's told rightly what the file
  held, and when the server started, is only tested.
- On the local clock, the jump is how far the date has moved against the steady clock since the
  confirmation was read, so opposite jumps cancel. At most one second is left out for each leap since
  then, and only for a jump of 0.9 to 1.1 seconds in that leap's direction, whatever caused it.
- A jump that may have come between your check and the reading of its confirmation is in the error
  too, to within 2 ms, or else the confirmation is ignored. That's for the jumps that show in the
  server's samples of the date, and it trusts that a time within ten seconds of the present date was
  checked in the last ten.

**Following an upstream**
- An answer is good exactly when it passes the tests in NOTES.md, and its time and error are as given
  there.
- The time, smear aside, is within its error of the truth, however the round trip was split, and while
  a gap is being closed. That assumes that the upstream was within its own stated error, and that since
  the request, the steady clock has kept within `--drift` and the list has been right about leaps. That
  it also holds after a sleep, or just after a new list, is only tested.
- The first good answer sets the time, or leaves it standing if it's up to two seconds behind. A later
  one doesn't move it, unless it's the third in a row with a large gap and the three agree. The time then
  steps to it. That the step is logged, and that a leap alone causes none, is only tested.
- Between answers, served time never runs backward. Once it's moving, the time, smear aside, keeps
  within 500 microseconds a second of the steady clock. A gap of up to two seconds shrinks at that rate
  until it's gone, and a larger one stays.
- Only a datagram of at least 48 bytes and mode 4 that echoes the request just sent is handed to the
  clock, or obeyed as a kiss.
- A synchronized reply has the upstream's address, and its stratum plus one. That the clock remembers
  those rightly is only tested.

**A new leap list**
- Taking one never turns the served time back, and doesn't move it at all once an upstream has set it.
  That's checked each time that a list is tried, and one that fails leaves the clock exactly as it was.
- It's never a confirmation. The local clock keeps the confirmation that it had, and the moment that it
  counts from. An upstream's last answer keeps its age and its own error. That the stated error and any
  slew then go on as before is only tested.
- A list that differs only in its expiry never has to wait. That one with other leaps is taken in time is
  only tested.
- No text can crash the list's parser, given enough memory.

**The replies**
- No client's datagram can crash the server. Nor can reading an upstream's answer, judging it or setting
  the clock by it. That obeying a kiss and logging don't crash it is only tested.
- Each request that's parsed gets one reply. It's counted against its own sender's address, and gets
  the time unless the rate limiter refuses it.
- The rate limiter never refuses an address that's new, or that has waited an interval since its last
  request, whatever other addresses send.
- Every reply is 48 bytes, goes to the request's sender, echoes its transmit timestamp, and isn't itself
  a request. Nothing shorter counts as a request.

No index or sum in this project's code can be out of range. That doesn't cover the libraries.

## What's only tested
- That a whole burst is served, and that a client who then polls too often is told to back off. That's
  compared with a plain model.
- Which other confirmations count, what's logged, and that time which stands still for a confirmation
  moves on within two seconds.
- That a published list is refused wherever it's cut, and isn't misread if a line is lost or any one
  byte is changed, added or lost. SHA-1 is compared with its published examples.
- That the local clock is within its error of the true time, under generated jumps, sleeps and
  confirmations, and that the step for a leap adds nothing to the error.
- That if the list in force or the one that waits is right about a leap, synchronized time is within its
  error of the true time, under generated lists, checks and answers. A true check after the window then
  gets plain UTC.
- When the upstream is asked, which kisses are obeyed and how, that only the first answer from its
  address and port within a second counts, and that the answer's fields and the round trip are read
  rightly. Served time is also compared with the true time, under generated answers, forgeries, drift
  and sleeps.
- That a changed list is noticed, that the clock and the replies change to it together, that one which
  waits is tried again, and that a file which can't be used changes nothing.
- That a file which hangs holds up no reply, request to the upstream or SIGTERM.
- That each datagram is handed to the parser as it came.
- That the server gives the clock fresh samples, for each request and once a second.
- That the options reach the rules, reading the leap list, the script and the confirmation, and
  running a script.
- Starting and stopping.

That the steady clock never goes back is checked once a second, and the server stops if it does.
Nothing can check that your confirmation is true, or that the machine drifts no faster than `--drift`.

src/main.tests runs the whole server on a simulated network and clock, and src/upstream.tests does so
beside a fake upstream. src/server.tests runs its loop with several addresses, and test/run.stet runs
the built one. test/lease.py runs it while another process holds a lease on its files.
