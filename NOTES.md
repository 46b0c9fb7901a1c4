# Notes

## Rules that must always hold
The first two go by the site file's word on which gates are stuck.

1. **No surge.** Between two gate orders, as the gates receive them, the total outflow never changes by more than the ramp-rate limit times the time between them. That's so whichever gates are stuck, whichever copies are late or lost, whatever the operators send and however often the server restarts. Holding the outflow saves up no ramp.
2. **The river never runs short.** Outflow never falls below the minimum environmental flow, whichever gates are stuck, whatever the operators send and whatever the deadband is. If the minimum is raised above the outflow, rule 1 wins.
3. **Old news never moves the gates.** That's a report with a sequence number that its station has already sent, or one older than its newest.
4. **One bad gauge, or a stranger, can't steer the dam.** For a gauge, that takes a quorum of at least two.
5. **A power cut changes nothing.** The controller resumes from the gate settings that it last ordered, and still knows what each station and operator has sent, and any manual release.
6. **A start that's refused, or can't listen, never changes what the gates are later ordered.** It saves no order and ends no release.
7. **Regulators can trace everything.** Every report that's accepted or rejected, and every gate order, is on record with its reason. For a manual order, that includes who asked for it, and why.
8. **No new order asks a stuck gate to move,** whatever the operators send.
9. **Flow passes from gate to gate gradually.** No order moves a gate by more than a step, which is one interval's share of the ramp, except as far as a lowered capacity or a stuck gate forces it.
10. **Nothing new is ordered until the last order is confirmed.** The one exception is the replacement of an order that asks a stuck gate to move, at least one interval after a start.
11. **Only a listed operator's own fresh command starts a manual release.** One that has ended never comes back, whether by a replay, a restart or the date being set back.
12. **A change within the deadband is all that the band ever holds back.** It never holds an outflow that's outside the limits. Nor does it hold back a manual release, a rise when the most that the limits and the gates allow is wanted, or a fall when the least is.
13. **Older site files and saved data still work.**

## Other rules
These are the ones that neither SPEC.md nor README.md gives.

### Reports and levels
- A signed datagram that begins with `REPORT`, a name and a number is a report, however garbled the rest is. If its time is missing or can't be read, it's a `bad_time`.
- A level that's missing, is followed by more words or is finer than a millimeter is a `bad_level`. It isn't rounded.
- A report that's rejected still uses up its sequence number, even from a station that isn't listed. One whose number has passed changes nothing, even if it has a later time.
- A report that's dated in the future doesn't use up its time. One with the same time as its station's newest can be accepted.
- A station's number may jump by any amount. One whose counter was reset, or that has sent a huge number, needs a new name.
- The stations share one key, so whoever takes it from one station can speak for all of them.
- With an even number of readings, the median is the lower of the middle two.
- Days, for the rule curve and the trail's files, are in UTC. The curve counts them as in a leap year, so a date has the same target every year.

### Orders
- The interval counts from when the gates confirm an order, and begins again after a restart.
- A site has at most 100 gates, so that an order fits in a datagram.
- A gate that the last order doesn't name counts as having had a flow of 0.
- If a new site file lowers a gate's capacity, the last order is still sent as it was. The next one fits the new capacity.
- If a lowered capacity or a stuck gate forces the others to move by more than a step, each of them first goes a whole step, or as far as it can. The rest of a rise goes to the gates that are listed first, and the rest of a fall comes from those that are listed last.
- While flow is passing between gates, they fill in order at each step, so one whose usual share is 0 may open for a while. Those orders have the reason that any decision would have then.

### Replacing a jammed order
- The trail marks the gates as silent before a replacement, even if they had confirmed the order before the start, and however short the interval is.
- A replacement comes within two intervals and two minutes of the start. If the disk fails before it's saved, the sending and the wait begin again. The minute's silence doesn't begin while no socket to the gates can be opened.
- If a confirmation prevents the replacement, the next ordinary order gives the stuck gate its flow.
- A replacement has the reason `gate_stuck` even during a manual release.

### Screens and commands
- The screens show that the gates are silent five seconds after the order is next sent.
- The summary says that the wanted outflow is within the deadband as soon as the last order of a ramp is made, unless the gates are silent or the decision is out of date.
- A screen is disconnected after a minute's silence, or any line but `STATUS` or a signed command. A line is only a command if its first word is `RELEASE` or `AUTO`.
- A command's 512 bytes include its signature, but not the line's ending. A longer line closes the connection, with no reply and no entry.
- A command is `malformed` if it isn't UTF-8, or its flow is finer than 0.001. A negative flow is a `bad_flow`. One whose number can't be read is `malformed`, and uses up no number.
- UNTIL goes by the server's date. If that's set back while a release is in force, or is lost in a power cut that outlasts UNTIL, the release lasts that much longer, and `AUTO` only ends it if that's dated by the server's wrong time, which the reply doesn't give.
- A release has ended at the very moment of its UNTIL. If it has expired at a start that also leaves out its operator, the cause is `expired`.

### The trail
- Every signed datagram that the server reads, and every signed command, has its own entry, and so does each repeat. So both ports have to be kept on the district's own network: repeats of one captured message can fill the disk, and a heavy flood of any datagrams makes the system drop good reports unseen.
- Each port records 60 unsigned messages a minute, and keeps its own count of the rest. A crash loses that minute's count.
- A release that's replaced by another has no `manual_ended` entry.

### Starts
- With nothing saved, `--initial-outflow` is sent as order 1. After that, the log says that it's ignored even if it's the same as the saved outflow, or the site file doesn't fit.
- The server won't start if the site file leaves out a gate that's open, or if its gates can't pass the last order. To retire a gate, lower `maximum_flow` if need be, then give the gate a capacity of 0 until it has closed.
- A start that's refused for not fitting the last order waits five seconds for a lock on a trail file, and then says that it can't be filed. One that's refused for a fault in the site file itself, or fails in any other way, files nothing.
- A trail file that can't be read is logged at a start, and doesn't stop it. Only files that end in `.jsonl` are compared with the state.

### A full or failing disk
- The gates hold, and the server can't be started.
- Reports and commands are only logged, and don't use up their numbers. So a repeat of such a report can be accepted later, despite rule 3.
- A start that fails because the disk does may have been saved all the same.
- If the disk fails just as a command is written, the connection is closed with no reply. A disk that was already full or failing gives an `error`.
- If the disk is full or failing at UNTIL, the release's end is saved once it recovers, even if the date has been set back meanwhile. A restart before then forgets that UNTIL was reached.
