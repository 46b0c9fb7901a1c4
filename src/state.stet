// All that survives a restart, and the commands that change it. A restart runs the latest commands
// again, so they carry the time and the site with them.
import bytes { Bytes }
import ./gauges { Gauges }
import ./report { Report }
import ./site { Site }
import ./trail { Entry, Event, Judged, Started, Trail }

const max_entries_per_look = 10_000

pub type State { site: Site? = none, gauges: Gauges = Gauges.new(), trail: Trail = Trail.new() }

pub type Action =
  | start(Site)
  | receive(sender: Text, report: Report)
  | record(Event)  // Only adds to the trail.
  | mark_filed(through: Int)

pub data Command { at: Moment, action: Action }

pub type Query = unfiled
pub type View = unfiled(List<Entry>)

pub State is Bytes
pub Command is Bytes

pub fn State.new() -> State { State {} }

// When memory is short, only what anyone can send without limit is refused.
pub fn Command.may_grow(self) -> Bool { @action is :receive(_, _) | :record(_) }

// Returns the entry that the command added to the trail, if any.
pub fn State.execute(edit self, command: Command) -> Entry? {
  event = try @apply(command.action, command.at)
  @trail.add(command.at, event)
}

fn State.apply(edit self, action: Action, now: Moment) -> Event? {
  match action {
    :start(site) => {
      @site = site
      :start(Started { site })
    }
    :receive(sender, report) => {
      site = @site else panic("the first command is `start`")
      :report(Judged { sender, report, verdict: @gauges.receive(site.gauges, report, now) })
    }
    :record(event) => event
    :mark_filed(through) => {
      @trail.mark_filed(through)
      none
    }
  }
}

pub fn State.look_up(self, query: Query) -> View {
  match query {
    :unfiled => :unfiled(copy @trail.unfiled.first_items(max_entries_per_look))
  }
}
