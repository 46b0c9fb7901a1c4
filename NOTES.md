# Notes

## Open questions
None.

## Rules that must always hold
1. **No surge downstream.** Between two gate orders, as the gates receive them, the total outflow never changes by more than the ramp-rate limit times the time between them, whichever gates are stuck, whichever copies are late or lost, and however often the server restarts.
2. **The river never runs short.** Outflow never falls below the minimum environmental flow, whichever gates are stuck and whatever the deadband is.
3. **Old news never moves the gates.** That's a report with a sequence number that its station has already sent, or one older than its newest.
4. **One bad gauge, or a stranger, can't steer the dam.** For a gauge, that takes a quorum of at least two.
5. **A power cut changes nothing.** The controller resumes from the gate settings that it last ordered, and still knows what each station and operator has sent, and any manual release.
6. **Regulators can trace everything.** Every report that's accepted or rejected, and every gate order, is on record with its reason.
7. **No new order asks a stuck gate to move.**
8. **Nothing new is ordered until the last order is confirmed.** The one exception is the replacement of an order that asks a stuck gate to move, at least one interval after a start.
9. **Only a listed operator's own fresh command starts a manual release.** One that has ended never comes back, whether by a replay, a restart or the date being set back.
10. **No command breaks rule 1, 2 or 7.**
11. **Regulators can tell who asked for every manual order, and why.**
12. **A change within the deadband is all that the band ever holds back,** and holding saves up no ramp. It never holds an outflow that's outside the limits. Nor does it hold back a manual release, a rise when the most that the limits and the gates allow is wanted, or a fall when the least is.
13. **Older site files and saved data still work.** With no `deadband`, they give the same outflows as before there was one, since it's then 0.
14. **A start that's refused, or can't listen, never changes what the gates are later ordered.** It saves no order and ends no release.
15. **No order moves a gate by more than a step,** which is one interval's share of the ramp, except as far as a lowered capacity or a stuck gate forces it. The total moves as it would without this rule.

## Other rules
- The interval counts from when the gates confirm an order, and begins again after a restart. The screens show that the gates are silent five seconds after the order is next sent.
- An order that asks a stuck gate to move is replaced even if the gates had confirmed it before the start. The trail marks them as silent first, however short the interval is.
- Such an order is sent for one interval. If its replacement has the same total, that follows at once. Otherwise nothing is sent for a minute, which is the longest that a copy can be on its way, and then for one more interval. It comes within two intervals and two minutes of the start.
- If the server restarts or the disk fails before the replacement is saved, all of that begins again. The minute doesn't begin while no socket to the gates can be opened.
- If the gates do confirm such an order after the start, even while nothing is being sent, it isn't replaced, and the next ordinary order gives the stuck gate its flow.
- A gate that the last order doesn't name counts as having had a flow of 0.
- If a lowered capacity or a stuck gate forces the others to move by more than a step, each of them first goes a whole step, or as far as it can. The rest of a rise goes to the gates that are listed first, and the rest of a fall comes from those that are listed last.
- Rules 1 and 2 go by the site file's word on which gates are stuck. A gate that's wrongly taken for mended can leave the river a step off, even below the minimum.
- While flow is passing between gates, they fill in order at each step, so one whose usual share is 0 may open for a while. Those orders have the reason that any decision would have then.
- The server won't start if a site file marks a gate as stuck and cuts the other gates' capacities, so that the nearest flow they could pass is more than one interval's share of the ramp from the last order.
- The gates hold when no level can be trusted, even in a flood that silences the gauges, unless a manual release is in force.
- If the minimum flow is raised above the present outflow, the ramp limit wins, and the outflow climbs to the new minimum as fast as that allows, even within the deadband.
- The deadband only holds the total. If a new site file shares that differently among the gates, there are still orders for it. If a stuck gate keeps the gates from passing that total, the order is what it would be with no band.
- The summary says that the wanted outflow is within the deadband as soon as the last order of a ramp is made, unless the gates are silent or the decision is out of date.
- Days, for the rule curve and the trail's files, are in UTC. The curve counts them as in a leap year, so a date has the same target every year.
- With an even number of readings, the median is the lower of the middle two.
- A report that's rejected still uses up its sequence number, even from a station that isn't listed. One with the same time as its station's newest can be accepted.
- A report that's dated in the future uses up its sequence number but not its time. One whose number has passed changes nothing, even if it has a later time.
- A station whose counter was reset needs a new name.
- Every signed datagram that the server reads has its own entry, and so does each repeat of it. Of the unsigned, 60 a minute are recorded and the rest are counted. A crash loses that minute's count.
- The stations' port has to be kept on the district's own network. Repeats of one captured report can fill the disk, and a heavy flood of anything makes the system drop good reports unseen.
- The stations share one key, so whoever takes it from one station can speak for all of them.
- A signed datagram that begins with `REPORT`, a name and a number is a report, however garbled the rest is. If its time is missing or can't be read, it's a `bad_time`.
- A level that's missing, is followed by more words or is finer than a millimeter is a `bad_level`. It isn't rounded.
- A first start needs no step of its own: with nothing saved, `--initial-outflow` is sent as order 1. Once an order is saved, the log says that it's ignored, even if it's the same as the saved outflow, or the site file then doesn't fit.
- A start that's refused for not fitting the last order waits five seconds for a lock on a trail file, and then says that it can't be filed. One that's refused for a fault in the site file itself, or fails in any other way, files nothing.
- A start that fails because the disk does may have been saved all the same.
- If a new site file lowers a gate's capacity, the last order is still sent as it was. The next one fits the new capacity.
- The server won't start if the site file leaves out a gate that's open, or if its gates can't pass the last order. To retire a gate, lower `maximum_flow` if need be, then give the gate a capacity of 0 until it has closed.
- A trail file that can't be read is logged at a start, and doesn't stop it. Only files that end in `.jsonl` are compared with the state.
- While the disk is full or failing, the gates hold, reports and commands are only logged and don't use up their numbers, and the server can't be started.
- A site has at most 100 gates, so that an order fits in a datagram.
- A screen is disconnected after a minute's silence, or any line but `STATUS` or a signed command. A line is only a command if its first word is `RELEASE` or `AUTO`.
- A command's 512 bytes include its signature, but not the line's ending. A longer line closes the connection, with no reply and no entry.
- A command is `malformed` if it isn't UTF-8, or its flow is finer than 0.001. A negative flow is a `bad_flow`. One whose number can't be read is `malformed`, and uses up no number.
- If the disk fails just as a command is written, the connection is closed with no reply, since the command may still be saved. A disk that was already full or failing gives an `error`.
- UNTIL goes by the server's date. If that's set back while a release is in force, or is lost in a power cut that outlasts UNTIL, the release lasts that much longer, and `AUTO` ends it.
- A release has ended at the very moment of its UNTIL. If it has expired at a start that also leaves out its operator, the cause is `expired`.
- If the disk is full or failing at UNTIL, the release's end is saved once it recovers, even if the date has been set back meanwhile. A restart before then forgets that UNTIL was reached.
- A release that's replaced by another has no `manual_ended` entry.
- An order that replaces a jammed one has the reason `gate_stuck`, even during a manual release.
- Unsigned commands have their own 60 entries a minute, and their own count of the rest. Each repeat of a signed one has an entry, so the screens' port has to be kept on the district's own network too.
