# Notes

## Open questions
- **What should happen when a gate jams?** Nothing new is ordered until the last order is confirmed, so one jammed gate freezes them all, even in a flood, and even after its capacity is set to 0. The other way is to let an operator say what the gates are passing, and ramp from that. Today that takes the steps in README.md under "Lost data".
- **Should a first start be a step of its own?** It isn't, so if `--initial-outflow` is left in a start-up script and the whole data folder is missing, that flow is sent as order 1. Only `DATA_THERE=1`, or the gates' own count of orders, then prevents a surge.
- **What should the gates do when no level can be trusted?** They hold. In a flood that also silences the gauges, or takes the lake above `highest_level`, the district may prefer that they open.
- **What if the minimum flow is raised above the present outflow?** The ramp limit and the minimum can't both hold then. The ramp limit wins, and the outflow climbs to the new minimum as fast as that allows.
- **How does a station whose counter was reset get back in?** By the spec its low numbers can never count, so it needs a new name.
- **Is a report that's dated in the future its station's "newest"?** No. It uses up its sequence number but not its time, or one wrong date would silence the station until then.
- **Is a report whose number has passed its station's "newest", if it has a later time?** No. It changes nothing, or a replay could have a good report rejected.
- **Must every datagram be traceable?** Every signed one that the server reads is. Of the unsigned, 60 a minute are recorded and the rest are counted, so that a stranger can't quickly fill the disk. A crash loses that minute's count.
- **Can the stations' port be open to strangers?** No, so keep it on the district's own network. Repeats of one captured report can fill the disk, which stops the gates, and a heavy flood of anything makes the system drop good reports unseen. The other way is to count repeats as the unsigned are counted, though they'd then not each be traceable.
- **Should the trail keep a garbled report's own words?** It has the station, number, sender and verdict, and leaves out a time or level that couldn't be read.
- **Should each station have its own key?** They share one, so whoever takes it from one station can speak for all of them.

## Rules that must always hold
1. **No surge downstream.** Between two gate orders, the total outflow never changes by more than the ramp-rate limit times the time between them.
2. **The river never runs short.** Outflow never falls below the minimum environmental flow.
3. **Old news never moves the gates.** That's a report with a sequence number that its station has already sent, or one older than its newest.
4. **One bad gauge, or a stranger, can't steer the dam.** For a gauge, that takes a quorum of at least two.
5. **A power cut changes nothing.** The controller resumes from the gate settings that it last ordered, and still knows what each station has sent.
6. **Regulators can trace everything.** Every report that's accepted or rejected, and every gate order, is on record with its reason.

## Other rules
- The interval counts from when the gates confirm an order, and begins again after a restart. Nothing new is ordered while they're silent, which the screens show five seconds after the order is next sent.
- Days, for the rule curve and the trail's files, are in UTC. The curve counts them as in a leap year, so a date has the same target every year.
- With an even number of readings, the median is the lower of the middle two.
- A report that's rejected still uses up its sequence number, even from a station that isn't listed. One with the same time as its station's newest can be accepted.
- A signed datagram that begins with `REPORT`, a name and a number is a report, however garbled the rest is. If its time is missing or can't be read, it's a `bad_time`.
- A level that's missing, is followed by more words or is finer than a millimeter is a `bad_level`. It isn't rounded.
- Once anything is saved, `--initial-outflow` is ignored.
- If a new site file lowers a gate's capacity, the last order is still sent as it was. The next one fits the new capacity.
- The server won't start if the site file leaves out a gate that's open, or if its gates can't pass the last order. To retire a gate, lower `maximum_flow` if need be, then give the gate a capacity of 0 until it has closed.
- A trail file that can't be read is logged at a start, and doesn't stop it. Only files that end in `.jsonl` are compared with the state.
- While the disk is full or failing, the gates hold, reports are only logged and don't use up their numbers, and the server can't be started.
- A site has at most 100 gates, so that an order fits in a datagram.
- A screen is disconnected after a minute's silence, or any line but `STATUS`.
