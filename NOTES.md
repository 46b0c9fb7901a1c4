# Notes

## Open questions
- **Should a manual release end if the date is set back while it's in force?** UNTIL goes by the server's date, so for now the release lasts that much longer, and `AUTO` ends it. That includes a power cut that outlasts UNTIL and also loses the date, since the server can't tell that UNTIL has passed. The other way is to end a release whenever the date is before its SENT, but then it wouldn't survive such a power cut at all.
- **What should the reply be if the disk fails just as a command is written?** The server can't then tell whether it will be saved, and an `error` would say that nothing has changed. So it closes the connection with no reply, as a crash would. A disk that was already full or failing does give an `error`.
- **Should a jammed order's replacement wait for a slow link too?** It goes out one interval after the start, so the two orders are far enough apart as they're sent. But if the jammed one was held up on the way, the gates can get them closer together than that. Waiting a minute longer would rule that out.

## Rules that must always hold
1. **No surge downstream.** Between two gate orders, the total outflow never changes by more than the ramp-rate limit times the time between them, whichever gates are stuck and however often the server restarts.
2. **The river never runs short.** Outflow never falls below the minimum environmental flow, whichever gates are stuck.
3. **Old news never moves the gates.** That's a report with a sequence number that its station has already sent, or one older than its newest.
4. **One bad gauge, or a stranger, can't steer the dam.** For a gauge, that takes a quorum of at least two.
5. **A power cut changes nothing.** The controller resumes from the gate settings that it last ordered, and still knows what each station and operator has sent, and any manual release.
6. **Regulators can trace everything.** Every report that's accepted or rejected, and every gate order, is on record with its reason.
7. **No new order asks a stuck gate to move.**
8. **Nothing new is ordered until the last order is confirmed.** The one exception is the replacement of an order that asks a stuck gate to move, one interval after a start.
9. **Only a listed operator's own fresh command starts a manual release.** One that has ended never comes back, whether by a replay, a restart or the date being set back.
10. **No command breaks rule 1, 2 or 7.**
11. **Regulators can tell who asked for every manual order, and why.**

## Other rules
- The interval counts from when the gates confirm an order, and begins again after a restart. The screens show that the gates are silent five seconds after the order is next sent.
- An order that asks a stuck gate to move is replaced even if the gates had confirmed it before the start. The trail marks them as silent first, however short the interval is.
- If the disk fails while such an order is being sent, its interval begins again.
- If the gates do confirm such an order after the start, it isn't replaced, and the next ordinary order gives the stuck gate its flow.
- A stuck gate that the last order doesn't name counts as having had a flow of 0.
- The server won't start if a site file marks a gate as stuck and cuts the other gates' capacities, so that the nearest flow they could pass is more than one interval's share of the ramp from the last order.
- The gates hold when no level can be trusted, even in a flood that silences the gauges, unless a manual release is in force.
- If the minimum flow is raised above the present outflow, the ramp limit wins, and the outflow climbs to the new minimum as fast as that allows.
- Days, for the rule curve and the trail's files, are in UTC. The curve counts them as in a leap year, so a date has the same target every year.
- With an even number of readings, the median is the lower of the middle two.
- A report that's rejected still uses up its sequence number, even from a station that isn't listed. One with the same time as its station's newest can be accepted.
- A report that's dated in the future uses up its sequence number but not its time. One whose number has passed changes nothing, even if it has a later time.
- A station whose counter was reset needs a new name.
- Every signed datagram that the server reads has its own entry, and so does each repeat of it. Of the unsigned, 60 a minute are recorded and the rest are counted. A crash loses that minute's count.
- The stations' port has to be kept on the district's own network. Repeats of one captured report can fill the disk, and a heavy flood of anything makes the system drop good reports unseen.
- The stations share one key, so whoever takes it from one station can speak for all of them.
- A signed datagram that begins with `REPORT`, a name and a number is a report, however garbled the rest is. If its time is missing or can't be read, it's a `bad_time`.
- A level that's missing, is followed by more words or is finer than a millimeter is a `bad_level`. It isn't rounded.
- A first start needs no step of its own: with nothing saved, `--initial-outflow` is sent as order 1. Once anything is saved, it's ignored.
- If a new site file lowers a gate's capacity, the last order is still sent as it was. The next one fits the new capacity.
- The server won't start if the site file leaves out a gate that's open, or if its gates can't pass the last order. To retire a gate, lower `maximum_flow` if need be, then give the gate a capacity of 0 until it has closed.
- A trail file that can't be read is logged at a start, and doesn't stop it. Only files that end in `.jsonl` are compared with the state.
- While the disk is full or failing, the gates hold, reports and commands are only logged and don't use up their numbers, and the server can't be started.
- A site has at most 100 gates, so that an order fits in a datagram.
- A screen is disconnected after a minute's silence, or any line but `STATUS` or a signed command. A line is only a command if its first word is `RELEASE` or `AUTO`.
- A command's 512 bytes include its signature, but not the line's ending. A longer line closes the connection, with no reply and no entry.
- A command is `malformed` if it isn't UTF-8, or its flow is finer than 0.001. A negative flow is a `bad_flow`. One whose number can't be read is `malformed`, and uses up no number.
- A release has ended at the very moment of its UNTIL. If it has expired at a start that also leaves out its operator, the cause is `expired`.
- If the disk is full or failing at UNTIL, the release's end is saved once it recovers, even if the date has been set back meanwhile. A restart before then forgets that UNTIL was reached.
- A release that's replaced by another has no `manual_ended` entry.
- An order that replaces a jammed one has the reason `gate_stuck`, even during a manual release.
- Unsigned commands have their own 60 entries a minute, and their own count of the rest. Each repeat of a signed one has an entry, so the screens' port has to be kept on the district's own network too.
