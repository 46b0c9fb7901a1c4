// All that survives a restart, and the commands that change it. A restart runs the latest commands
// again, so they carry the time and the site with them.
import bytes { Bytes }
import time
import server/config
import ./controller { Controller, GateReply, Order, Refusal }
import ./instruction { Instruction }
import ./manual { Cause, Ended, Release }
import ./report { Report }
import ./site { Site }
import ./status { Status }
import ./trail { Commanded, Entry, Event, Judged, Ordered, Replied, Started, Trail }
import ./units { Flow }

const max_entries_per_look = 10_000

pub const refusal_exit_code: u8 = 2

// There's no controller until the first `start`.
pub type State { controller: Controller? = none, trail: Trail = Trail.new() }
  // No command, not even a second `start`, makes it forget what the stations have sent.
  claim every pub method {
    if old @controller is some(before) {
      @controller is some(after) and after.gauges.remembers(before.gauges)
    }
  }

  // **A manual release that has ended never comes back,** since it would need a new number.
  claim every pub method {
    if old @controller is some(before) {
      @controller is some(after) and after.manual.follows(before.manual)
    }
  }

  claim if @controller is some(running) and running.manual.release is some(release) {
    running.site.operators.has(release.operator)
  }

pub type Action =
  | start(site: Site, initial_outflow: Flow?)
  | receive(sender: Text, report: Report)
  | note_reply(order_number: Int, reply: GateReply)
  | decide(rested: time.Milliseconds)
  | record(Event)  // Only adds to the trail.
  | mark_filed(through: Int)
  | replace_order(rested: time.Milliseconds)
  | obey(sender: Text, heard: Instruction)
  | expire(Release)  // Its UNTIL has been seen to pass, whatever the date is now.
  | check_disk       // Does nothing, but has to be saved.

pub data Command { at: Moment, action: Action }

pub type Query = order | status(now: Moment) | unfiled | last_entry_number | release | outflow

pub type View =
  | order(Order)
  | status(shown: Status, saved: Release?)
  | unfiled(List<Entry>)
  | last_entry_number(Int)
  | release(Release?)
  | outflow(Flow?)

pub State is Bytes
pub Command is Bytes

pub fn State.new() -> State { State {} }

// When memory is short, only what anyone can send without limit is refused.
pub fn Command.may_grow(self) -> Bool { @action is :receive(_, _) | :record(_) | :obey(_, _) }

// What any command may do once there's a controller, including a command that's added later.
spec fn is_safe_change(before: Controller, action: Action, after: Controller) -> Bool {
  rules = before.site.release
  (from, to) = (before.order.outflow, after.order.outflow)

  // A new order follows a confirmation, or replaces one that a stuck gate can't carry out.
  is_order_due = match action {
    :decide(rested) => before.reply is :confirmed and rules.allows_change(from, to, rested)
    :replace_order(rested) => before.reply is not :confirmed
      and rested >= rules.interval()
      and rules.moves_stuck_gate(before.order.settings)
      and to == rules.nearest_passable(from)
    else => false
  }

  // **A power cut changes nothing,** since a start makes no order, and only a report changes the
  // gauges. **No surge,** **the river never runs short,** **no stuck gate is asked to move,** and
  // **flow passes from gate to gate gradually.**
  is_order_safe = after.order == before.order
    or (is_order_due
      and after.reply is :awaited
      and after.order.number == before.order.number + 1
      and rules.allows_change(from, to, rules.interval())
      and to >= min(from, rules.minimum_flow)
      and rules.fits_gates(after.order.settings)
      and rules.is_gradual(before.order.settings, after.order.settings))

  is_order_safe
    and (identical(after.gauges, before.gauges) or action is :receive(_, _))
    and (after.site == before.site or action is :start(_, _))
    and (after.reply is not :confirmed
      or before.reply is :confirmed
      or action == :note_reply(before.order.number, :confirmed))
}

// The operator's command that this carries, if it's one to accept.
spec fn accepted_instruction(before: Controller, command: Command) -> Instruction? {
  :obey(_, heard) = command.action else return none
  if before.manual.verdict_for(before.site, heard, command.at) is :accepted { heard } else { none }
}

// Why the command has to end the manual release, if it does. Replacing one doesn't count.
spec fn cause_to_end(before: Controller?, command: Command) -> Cause? {
  if command.action is :mark_filed(_) { return none }
  was = try before
  release = try was.manual.release
  if release.until <= command.at or command.action == :expire(release) {
    :expired
  } else if command.action is :start(site, _) and not site.operators.has(release.operator) {
    :operator_removed
  } else if accepted_instruction(was, command) is some(heard) and heard.request?.mode == :auto {
    :auto
  } else {
    none
  }
}

// Whether the events are the action's own, and one more if a manual release has ended.
spec fn is_true_record(
  before: Controller?,
  command: Command,
  after: Controller?,
  events: [Event],
) -> Bool {
  cause = cause_to_end(before, command) else return is_action_record(before, command, after, events)
  if events.size == 0 { return false }
  (ending, others) = if cause is :expired and command.action is not :start(_, _) {
    (events[0], events[1..])
  } else {
    (events[events.size - 1], events[..events.size - 1])
  }

  ending is :manual_ended(ended)
    and ended.cause == cause
    and ended.manual == before?.manual.release
    and is_action_record(before, command, after, others)
}

// Whether the events say just what the action did, each once and with its true verdict or reason.
spec fn is_action_record(
  before: Controller?,
  command: Command,
  after: Controller?,
  events: [Event],
) -> Bool {
  match command.action {
    :start(site, _) => after?.site == site
      and events.first() is some(:start(started))
      and started.site == site
      and if before is none {
        events is [_, event] and is_order_record(event, after, none)
      } else {
        events.size == 1
      }
    :receive(sender, report) => events is [:report(judged)]
      and judged.sender == sender
      and judged.report == report
      and judged.begins == report.begins
      and before is some(was)
      and was.gauges.is_true_verdict(was.site.gauges, report, command.at, judged.verdict)
    :note_reply(order_number, reply) => if after?.reply == before?.reply {
      events.size == 0
    } else {
      events is [:gates(replied)]
        and replied.order_number == order_number
        and replied.reply == reply
    }
    :decide(rested) => if after?.order == before?.order {
      events.size == 0
    } else {
      events is [event] and is_order_record(event, after, rested)
    }
    :replace_order(_) => if after?.order == before?.order {
      events.size == 0
    } else {
      events is [event]
        and is_order_record(event, after, none)
        and after?.decision.reason == :gate_stuck
    }
    :obey(sender, heard) => events is [:command(commanded)]
      and commanded.sender == sender
      and commanded.operator == heard.operator
      and commanded.text == heard.text
      and before is some(was)
      and commanded.verdict == was.manual.verdict_for(was.site, heard, command.at)
    :record(event) => events is [only] and only == event
    :mark_filed(_) | :expire(_) | :check_disk => events.size == 0
  }
}

spec fn is_order_record(event: Event, after: Controller?, rested: time.Milliseconds?) -> Bool {
  event is :order(ordered)
    and ordered.order == after?.order
    and ordered.decision == after?.decision
    and ordered.rested_ms == rested
}

// Returns the entries that the command added to the trail.
pub fn State.execute(edit self, command: Command) -> List<Entry> {
  claim if fails { command.action is :start(_, _) and identical(self, old self) }
  claim if old @controller is some(before) {
    @controller is some(after) and is_safe_change(before, command.action, after)
  }

  // All that's proved of the gauges, and of the controller's decisions, holds of these commands.
  claim if command.action is :receive(_, report) and old @controller is some(before) {
    @controller is some(after)
      and identical(
        after.gauges,
        before.gauges.after_receiving(before.site.gauges, report, command.at),
      )
  }

  claim if command.action is :decide(rested) and old @controller is some(before) {
    @controller is some(after)
      and identical(after, before.after_lapsing(command.at).after_deciding(command.at, rested))
  }

  // **Only a listed operator's own fresh command starts a manual release.** It then stays as it is,
  // even through a start, until it's replaced or there's a cause to end it.
  claim if succeeds and @controller is some(after) {
    if old @controller is some(before) and accepted_instruction(before, command) is some(heard) {
      manual.is_asked_for(after.manual.release, heard)
    } else if cause_to_end(old @controller, command) is none {
      after.manual.release == (old @controller)?.manual.release
    } else {
      after.manual.release is none
    }
  }

  // A listed operator's command uses up its number, whatever its verdict is.
  claim if command.action is :obey(_, heard)
      and heard.number is some(number)
      and @controller is some(after)
      and after.site.operators.has(heard.operator) {
    after.manual.has_used(heard.operator, number)
  }

  // The trail is filed even after a start is refused, so filing mustn't change anything else.
  claim if command.action is :mark_filed(_) {
    identical(@controller, old @controller) and @trail.last_number == old @trail.last_number
  }

  // One jammed gate doesn't freeze the rest.
  claim if command.action is :replace_order(rested)
      and old @controller is some(before)
      and before.reply is not :confirmed
      and rested >= before.site.release.interval() {
    @controller is some(after) and not after.site.release.moves_stuck_gate(after.order.settings)
  }

  // A first start orders what the gates are already passing.
  claim if succeeds
      and old @controller is none
      and command.action is :start(site, initial_outflow) {
    @controller is some(first)
      and first.site == site
      and first.order.outflow == initial_outflow
      and first.is_within_limits()
      and site.release.fits_gates(first.order.settings)
  }

  // **Old news never moves the gates.** It changes no reading, and any report's number is used up.
  claim if command.action is :receive(_, report)
      and old @controller is some(before)
      and @controller is some(after) {
    after.gauges.has_passed_number(report)
      and if before.gauges.is_old_news(report) { after.gauges.has_same_readings(before.gauges) }
  }

  // **Regulators can trace everything.** Each entry has the next number, and stays in the saved
  // state until it's marked as filed.
  claim if succeeds {
    is_true_record(old @controller, command, @controller, result.map(entry => entry.event.value))
  }

  claim if succeeds {
    @trail.last_number == old @trail.last_number + result.size and every i, entry in result {
      entry.number == old @trail.last_number + 1 + i and entry.at == command.at
    }
  }

  claim if succeeds {
    @trail.unfiled
      == if command.action is :mark_filed(through) {
        (old @trail.unfiled).filter(entry => entry.number > through) + result
      } else {
        old @trail.unfiled + result
      }
  }

  // A release's end is saved before anything goes by it, so setting the date back can't undo it. A
  // start sees to that itself, since one that's refused must change nothing, even as it files the
  // trail.
  var events = if command.action is :start(_, _) | :mark_filed(_) {
    []
  } else {
    @end_lapsed_release(command.at)
  }

  events += @apply(command.action, command.at) catch refusal {
    fail config.exit_error(refusal_exit_code, refusal.message)
  }

  // Each action has its own events. Taking them one at a time makes this ten times as quick.
  prove is_true_record(old @controller, command, @controller, events) by { cases command.action }
  events.map(event => @trail.add(command.at, event))
}

fn State.apply(edit self, action: Action, now: Moment) -> List<Event> {
  match action {
    :start(site, initial_outflow) => @start(site, initial_outflow, now)
    :receive(sender, report) => {
      verdict = @running().receive(report, now)
      [:report(Judged { sender, report, verdict, begins: report.begins })]
    }
    :note_reply(order_number, reply) => {
      is_news = @running().note_reply(order_number, reply)
      if is_news { [:gates(Replied { order_number, reply })] } else { [] }
    }
    :decide(rested) => if @running().decide(now, rested) { [@order_event(rested)] } else { [] }
    :replace_order(rested) => {
      if @running().replace_order(now, rested) { [@order_event(none)] } else { [] }
    }
    :obey(sender, heard) => @obey(sender, heard, now)
    :expire(release) => {
      if @running().manual.release == release { @end_lapsed_release(release.until) } else { [] }
    }
    :check_disk => []
    :record(event) => [event]
    :mark_filed(through) => {
      @trail.mark_filed(through)
      []
    }
  }
}

// What's saved wins over `initial_outflow`, which may have been left in a start-up script.
fn State.start(edit self, site: Site, initial_outflow: Flow?, now: Moment) -> List<Event> {
  if edit @controller is some(saved) {
    saved.resume(site)
    ended = saved.end_lapsed_release(now) else return [:start(Started { site })]
    return [:start(Started { site }), :manual_ended(ended)]
  }

  @controller = Controller.new(site, initial_outflow else fail Refusal.no_initial_outflow, now)
  [:start(Started { site }), @order_event(none)]
}

fn State.obey(edit self, sender: Str, heard: Instruction, now: Moment) -> List<Event> {
  earlier = @running().manual.release
  verdict = @running().obey(heard, now)
  event: Event = :command(Commanded { sender, operator: heard.operator, text: heard.text, verdict })
  if earlier is some(release) and @running().manual.release is none {
    [event, :manual_ended(Ended { cause: :auto, manual: release })]
  } else {
    [event]
  }
}

fn State.end_lapsed_release(edit self, now: Moment) -> List<Event> {
  edit running = @controller else return []
  if running.end_lapsed_release(now) is some(ended) { [:manual_ended(ended)] } else { [] }
}

fn State.running(self) -> edit Controller { @controller else panic("the first command is `start`") }

fn State.order_event(self, rested_ms: time.Milliseconds?) -> Event {
  :order(Ordered { order: @running().order, decision: @running().decision, rested_ms })
}

pub fn State.look_up(self, query: Query) -> View {
  // The gates get the saved order, and the archive gets the oldest entries that wait.
  claim if query is :order { result is :order(order) and order == @controller?.order }
  claim if query is :unfiled {
    result is :unfiled(entries)
      and entries.is_prefix_of(@trail.unfiled)
      and entries.is_empty() == @trail.unfiled.is_empty()
  }

  match query {
    :order => :order(@running().order)
    :status(now) => :status(Status.of(@running(), now), @running().manual.release)
    :unfiled => :unfiled(copy @trail.unfiled.first_items(max_entries_per_look))
    :last_entry_number => :last_entry_number(@trail.last_number)
    :release => :release(@running().manual.release)
    :outflow => :outflow(@controller?.order.outflow)
  }
}
