// The record for regulators. An entry is saved together with the change that it describes, so
// neither can exist without the other. It then waits here until archive.stet has filed it.
import bytes { Bytes }
import format
import json { Json }
import time
import ./controller { Decision, GateReply, Order }
import ./gauges { Verdict }
import ./manual { Ended }
import ./report { Report }
import ./site { Site }
import ./units { Name }

pub data Started { site: Site }
pub data Replied { order_number: Int, reply: GateReply }

// `begins` is the report's, and is written beside the verdict, where a Discarded has its own.
pub data Judged { sender: Text, report: Report, verdict: Verdict, begins: Text? = none }

// `rested_ms` is the time since the gates confirmed the order before, by the steady clock. The
// first order and a replacement have none.
pub data Ordered { order: Order, decision: Decision, rested_ms: time.Milliseconds? }

// An operator's signed command, without its signature.
pub data Commanded { sender: Text, operator: Name, text: Text, verdict: manual.Verdict }

// A datagram that isn't a report, or an unsigned command, with its first bytes.
pub data Discarded { sender: Text, begins: Text }

pub fn Discarded.of(sender: Str, bytes: [u8]) -> Discarded {
  Discarded { sender, begins: report.excerpt(bytes) }
}

// How many unsigned messages were only counted, in a minute that had too many to record.
pub data Flood { count: Int }

pub type Event =
  | start(Started)
  | report(Judged)
  | order(Ordered)
  | gates(Replied)
  | malformed(Discarded)  // It had the stations' signature.
  | unsigned(Discarded)
  | flood(Flood)
  | command(Commanded)
  | manual_ended(Ended)

pub Event is Json { tag = :member("event") }
pub Event is Bytes

pub data Entry { number: Int, at: Moment, event: format.Flat<Event> }

pub Entry is Json, Bytes

pub type Trail { pub readonly unfiled: List<Entry> = [], pub readonly last_number: Int = 0 }
  // The entries that wait are the latest ones, in order and with no gap.
  claim every i, entry in @unfiled { entry.number == @last_number - @unfiled.size + 1 + i }

pub Trail is Bytes

pub fn Trail.new() -> Trail { Trail {} }

pub fn Trail.add(edit self, at: Moment, event: Event) -> Entry {
  claim @last_number == old @last_number + 1 and @unfiled == old @unfiled + [result]
  claim result.number == @last_number and result.at == at and result.event.value == event

  @last_number += 1
  entry = Entry { number: @last_number, at, event: format.Flat(event) }
  @unfiled.push(entry)
  entry
}

pub fn Trail.mark_filed(edit self, through: Int) {
  // Since the numbers rise, what's kept is the end of the list.
  spec filed = (through - @last_number + @unfiled.size).clamp(0, @unfiled.size)
  proof filter_none(@unfiled[..filed], entry => entry.number > through)
  prove identical(@unfiled.filter(entry => entry.number > through), @unfiled[filed..])

  @unfiled.retain(entry => entry.number > through)
}
