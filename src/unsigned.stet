// Limits how many unsigned messages the trail records. Further ones are only counted, or a stranger
// could fill the disk, which stops the gates.
import tasks
import ./engine
import ./trail { Event, Flood }

const max_per_minute = 60

// This minute's unsigned messages. The stations' and the screens' ports each provide their own.
pub shared port Unsigned = Tally { admit, take_excess }

pub type Tally { count: Int = 0 }

pub fn Tally.new() -> Tally { Tally {} }

// Counts a message, and returns whether it's one to record.
fn Tally.admit(edit self) -> Bool {
  @count += 1
  @count <= max_per_minute
}

// Returns how many weren't admitted, and begins the next minute.
fn Tally.take_excess(edit self) -> Int { max(replace(edit @count, 0) - max_per_minute, 0) }

// Runs `serve`, and records the excess after each minute. The last minute's is recorded once
// `serve` has returned, so that it covers all that was read.
pub fn record_floods_during<E>(serve: fn() fails E) fails E {
  tasks.cancel_when(serve, () => while tasks.sleep(1m) is :woke { record_flood() })
  record_flood()
}

fn record_flood() {
  count = Unsigned.take_excess()
  if count > 0 { as_cleanup(() => record(:flood(Flood { count }))) }
}

pub fn record(event: Event) {
  proved require event is :unsigned(_) | :flood(_)

  engine.execute_all([:record(event)])
}
