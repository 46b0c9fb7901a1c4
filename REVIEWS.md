# Reviews

## 2027-01-07, at f7fc21d
I ran the built server on real sockets, beside gauges and gates that keep to README.md's protocols. The cases below use the example site with a rule curve that's flat at 100, and gates that confirm, unless they say otherwise.

Nothing went wrong with:
- the edges of levels, times, numbers, flows, `deadband` and a command's length, or with empty, forged and garbled messages
- a deadband through ripple, the end of a ramp, a kill and a manual release
- the timing of replacements at intervals of 10, 61 and 65 seconds, one with the server paused
- data from four older builds, a state file cut short, a linked data folder, a trail file moved while in use, and writes that fail and then recover
- 400,000 reports waiting to be filed, 50 busy screens, and a log that nobody reads

I didn't try a change of the server's date, or a real power cut. No order that I saw broke the ramp limit or the minimum.

### Bugs
**1. After a crash, README.md's steps for a badly jammed gate lose the last order and reports from the trail.**
- *Input:* Start at 20 with the lake at 109. Kill the server with SIGKILL as soon as the gates get order 3, for `outlet=12.000 spillway=10.000`. Restart with the spillway stuck at 7, which is refused with `stuck_at is further from the last order than one interval's ramp`. Do as "A jammed gate" says: check the last `order` in the trail, and then follow the three steps under "Lost data".
- *Right answer:* The trail that's kept has order 3, which the gates obeyed, and every report that was judged. SPEC.md and rule 6 ask for that. Otherwise the operator should at least be told that entries are missing.
- *What it did:* The log went up to entry 157, but the old trail ended at 146, and its last order was order 2, for 21.000. Order 3, its confirmation and the reports just before it were in neither the old trail nor the new one, with no warning and no gap in the numbers. The operator also checks `stuck_at` against the wrong order. It takes a crash within about a second of an order or a report.

**2. After a restart with new limits, the screens say that the outflow is heading the wrong way, to a flow that the site file forbids.**
- *Input:* Start at 100 with the lake at 109. After order 2, for 101.000, stop the server, lower `maximum_flow` to 50 and restart. Send `STATUS`.
- *Right answer:* The outflow is about to fall toward 50, so the summary should say that, or give no direction. The screens are to show the release and the reason for it, and lowering `maximum_flow` is README.md's own way to bring the outflow down.
- *What it did:* It said "Releasing 101.000 m3/s, rising to 150.000 at the ramp limit", with `is_out_of_date` false, until order 3 lowered the outflow to 100.000. That lasts a whole interval: with one of 120 seconds, it was still so after 115. Likewise, at 7.000 with the lake at 95 and `minimum_flow` raised to 9, it said "falling to 5.000", and the next order rose to 8.000. The orders themselves were right.

**3. With an interval of over a minute, a jammed order can be replaced even though the gates confirmed it.**
- *Input:* Start at 12 with the lake at 109, and don't confirm order 2, for 13.000. Restart with the spillway stuck at 0 and `interval_seconds` at 65. Of the 65 copies of order 2, confirm only the 60th, 10 seconds after it's sent.
- *Right answer:* Order 2 is confirmed and isn't replaced. README.md allows a round trip of under a minute, and NOTES.md says that a confirmation counts "even while nothing is being sent". With an interval of 10, one that took 55 seconds did count.
- *What it did:* The trail has order 2 as `silent` and never `confirmed`, and order 3 came for `gate_stuck` 190 seconds after the start. The same happened to a replacement with the same total, when only the 59th copy was confirmed, after 3 seconds. The ramp was kept, so the harm is a longer wait and a wrong record.

### For the owner to decide
I saw each of these. All but the first are named in README.md or NOTES.md.
1. **Should "Lost data" also say to change `GATE_KEY`?** Once the gates' count is reset, every old order is good again. I followed the three steps, started at 10, and sent the gates a captured `ORDER 5` from another socket, with no key. They went straight to 104.000 and then ignored the server, whose screens said only that they weren't answering. That breaks rules 1 and 4, and it's the worst harm that I found, though it takes someone who can capture and send on the gates' link.
2. **Should a mended gate come back gradually?** At an outflow of 5, taking out the outlet's `stuck_at` of 0 gave one order from `outlet=0.000 spillway=5.000` to `outlet=5.000 spillway=0.000`. If the outlet is in fact still shut, the river gets nothing. Putting `stuck_at` back is then refused, so it stays dry until someone follows "Lost data".
3. **Should the deadband hold the outflow above a lowered maximum?** With a band of 0.4 and `maximum_flow` lowered to 50, it stayed at 50.400. The summary doesn't say that this is over the maximum.
4. **Should it hold in a flood when a gate is stuck?** With the lake at 109 and the spillway stuck shut, it stayed at 11.600, though the outlet can pass 12.
5. **Should the gates hold when every gauge reads above `highest_level`?** With all three at 110.001, the outflow stayed at 10.000. The summary blames too few fresh gauges, and doesn't say that they read too high.
6. **Should each station have its own key, and a limit on how far its number can jump?** Two reports under the shared key, each with the highest number, raised the outflow. The station's next report was then `out_of_order`, as all will be until it has a new name.
7. **Should a report that arrived while the disk was failing count when it's sent again?** Its repeat was `accepted`, though SPEC.md says that a number already sent never moves the gates. The first copy isn't in the trail.
8. **Should a whole data folder from a backup be noticed?** The server started with no warning, and kept sending order 2 to gates that had obeyed order 6. The screens said only that they weren't answering.

## 2027-01-07, at 974f927
The code is the same as in the review above, so its findings still stand. I looked where it didn't, with the built server on real sockets. The cases use the example site with a rule curve that's flat at 100, the operators ann and bob, and gates that confirm. Some use a shorter interval, with a step that's still 1.000. To change the date, I shifted the clock of the server's process alone.

Nothing went wrong with:
- the server's date jumping a year ahead, an hour back or to 1970 while it ramps, or passing midnight, a new year and February 29
- a manual release that expired before the date was set back and the server was killed
- the order of writes and syncs: in a trace, orders were synced before they were sent, and the trail before it was marked as filed
- time zones, exponents, control characters in a reason, keys with spaces or commas, a sender's port of 0, and listening on IPv6
- 200 copies of one command from 40 callers at once, callers that hang up at once, and an idle screen
- 20,000 stations, gates that take 58 seconds to confirm, and README.md's "Try it"

I didn't try a real power cut. No order that I saw broke the ramp limit from the order before it, or the minimum.

### Bugs
**1. A first start that fails still fixes the initial outflow, so the next one can order a surge.**
- *Input:* With no data, start with `--initial-outflow 100` while the `--screens` port is in use, or with an address there that isn't the machine's. It exits with 1, never says `ready`, sends nothing to the gates and writes no trail. Later, when the gates are passing 10, correct `--screens` and start with `--initial-outflow 10`.
- *Right answer:* Order 1 is for 10.000, as it would be if the `--stations` port had been the one in use, or else the start is refused. NOTES.md says that the flag is ignored once anything is saved, but the operator has no reason to think that this start saved anything: README.md says that a refused start "leaves all that's saved as it was".
- *What it did:* It sent `ORDER 1 outlet=12.000 spillway=88.000` at once, which is 90 steps from what the gates were passing. Nothing in the log said that the flag was ignored. Step 3 of "Lost data" is such a first start too. Likewise, a restart that failed on that port, with ann left out of the site file, ended her release for good.

**2. A clean stop can put entries in the trail twice.**
- *Input:* With three stations each reporting twice a second, send SIGTERM about a second after `ready`, as the trail is being filed. Repeat that on the same data.
- *Right answer:* Each entry is there once. README.md only warns of repeats after "a crash or a failing disk", so a regulator who knows of neither would count the lines.
- *What it did:* Every stop exited with 0, but 2 of 60 repeated entries, including order 1. With about 7,500 reports a second, 5 stops of 25 did, four of them by over 7,000 lines. Nothing was lost, and going by `number` gives the right count.

**3. While a new day's trail file can't be written, the day before's last entries are added again every second.**
- *Input:* With stations reporting, put a folder where the next day's `.jsonl` file will go, and let midnight pass.
- *Right answer:* The old day's file has each entry once, or at worst "twice", as README.md says.
- *What it did:* About 20 seconds after midnight, it had 106 lines for 46 entries. The gates went on as they should.

### For the owner to decide
I saw each of these. The first three matter most.
1. **Should readings from before a power cut count when the server's clock has lost that time?** I killed the server with the lake at 109, and restarted it with its clock a day behind the stations, as if it had stopped during the cut. All three now reported 95, and were `from_the_future`. The old readings still counted as fresh, so it raised the outflow at every interval, and the screens said "The lake is at 109.000 m" with no warning. That can go on for `max_age_seconds`.
2. **Should there be a way back after the district's clocks were all wrong?** The server and the stations went a year ahead for three seconds, as a bad time source would make them. From then on every report was `out_of_order` and the gates held, even after a restart. SPEC.md asks for that, but it would last a year, and the screens only blame too few fresh gauges. README.md doesn't say that the stations need new names.
3. **Should a manual flow outlast its UNTIL when no level can be trusted?** With the gauges silent, ann's release of 15 expired, and the outflow stayed at 15.000. The screens no longer say where that flow came from. After a drawdown in a storm that takes out the gauges, the lake would go on draining.
4. **Should `AUTO` work when the server's date is wrong?** NOTES.md says that it ends a release that has outlasted its UNTIL that way. With the server a day behind, an `AUTO` with the true time was `bad_time`, and the outflow went on rising. The operator has to use the server's wrong time, which the reply doesn't give.
5. **Should a stop wait without limit for a lock on the trail?** While a reader held a shared `flock` on today's file, nothing was filed. After SIGTERM the server stopped sending orders, but was still running 70 seconds later. It logged why, and filed everything and exited once the lock was dropped.
6. **Should the screens answer while the disk hangs?** With a sync that stalled, `STATUS` got no reply in 45 seconds, where a full disk gives `is_out_of_date`. All went on once the disk answered.
7. **Should a stranger be able to take every screen's place?** With 256 file descriptors, 160 connections that had each sent one `STATUS` got ann's `RELEASE` the reply `too many screens`. The gates and the trail went on.
8. **Should a release that ends before the next decision be accepted?** With an interval of 60 seconds, one for 30 was `accepted`, and the screens said "rising to 40.000". No order followed. Restarts that come more often than the interval also stop every decision, even with the lake at 109.
9. **Should a new key clear an operator's number?** After a refused command with the highest number, ann's commands were `old_number`, even once she'd been removed, and listed again with a new key.
10. **Should repeats of one report be limited?** NOTES.md says that they can fill the disk. One sender added 65 MB to the trail in five seconds.
