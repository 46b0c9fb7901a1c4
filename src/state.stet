// All that survives a restart, and the commands that change it. A restart runs the latest commands
// again, so they carry the time and the site with them.
import bytes { Bytes }
import time
import server/config
import ./controller { Controller, GateReply, Order, Refusal }
import ./report { Report }
import ./site { Site }
import ./status { Status }
import ./trail { Entry, Event, Judged, Ordered, Replied, Started, Trail }
import ./units { Flow }

const max_entries_per_look = 10_000

// There's no controller until the first `start`.
pub type State { controller: Controller? = none, trail: Trail = Trail.new() }

pub type Action =
  | start(site: Site, initial_outflow: Flow?)
  | receive(sender: Text, report: Report)
  | note_reply(order_number: Int, reply: GateReply)
  | decide(rested: time.Milliseconds)
  | record(Event)  // Only adds to the trail.
  | mark_filed(through: Int)

pub data Command { at: Moment, action: Action }

pub type Query = order | status | unfiled
pub type View = order(Order) | status(Status) | unfiled(List<Entry>)

pub State is Bytes
pub Command is Bytes

pub fn State.new() -> State { State {} }

// When memory is short, only what anyone can send without limit is refused.
pub fn Command.may_grow(self) -> Bool { @action is :receive(_, _) | :record(_) }

// Returns the entries that the command added to the trail.
pub fn State.execute(edit self, command: Command) -> List<Entry> {
  events = @apply(command.action, command.at) catch refusal {
    fail config.exit_error(2, refusal.message)
  }

  events.map(event => @trail.add(command.at, event))
}

fn State.apply(edit self, action: Action, now: Moment) -> List<Event> {
  match action {
    :start(site, initial_outflow) => @start(site, initial_outflow, now)
    :receive(sender, report) => {
      [:report(Judged { sender, report, verdict: @running().receive(report, now) })]
    }
    :note_reply(order_number, reply) => {
      is_news = @running().note_reply(order_number, reply)
      if is_news { [:gates(Replied { order_number, reply })] } else { [] }
    }
    :decide(rested) => if @running().decide(now, rested) { [@order_event(rested)] } else { [] }
    :record(event) => [event]
    :mark_filed(through) => {
      @trail.mark_filed(through)
      []
    }
  }
}

// What's saved wins over `initial_outflow`, which may have been left in a start-up script.
fn State.start(edit self, site: Site, initial_outflow: Flow?, now: Moment) -> List<Event> {
  if edit @controller is some(saved) {
    saved.resume(site)
    return [:start(Started { site })]
  }

  @controller = Controller.new(site, initial_outflow else fail Refusal.no_initial_outflow, now)
  [:start(Started { site }), @order_event(none)]
}

fn State.running(self) -> edit Controller { @controller else panic("the first command is `start`") }

fn State.order_event(self, rested_ms: time.Milliseconds?) -> Event {
  :order(Ordered { order: @running().order, decision: @running().decision, rested_ms })
}

pub fn State.look_up(self, query: Query) -> View {
  match query {
    :order => :order(@running().order)
    :status => :status(Status.of(@running()))
    :unfiled => :unfiled(copy @trail.unfiled.first_items(max_entries_per_look))
  }
}
