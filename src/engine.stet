// The one way to the saved state. A call returns once what it did, or saw, is on disk.
import error
import logging
import server/state_machine
import ./controller { Order }
import ./instruction { Instruction }
import ./manual { Release }
import ./site { Site }
import ./state { Action, Command, Query, State, View }
import ./status { Status }
import ./trail { Entry }
import ./units { Flow }

pub shared port Engine =
  state_machine.Machine<State, Command, Query, List<Entry>, error.Error, View>

// Loads the state from `folder`, and keeps it for as long as `serve` runs.
pub fn run(folder: Path, serve: concurrent fn() fails error.Error) {
  state_machine.run(
    Engine,
    folder,
    State.new,
    config: state_machine.Config<Command> { may_grow: Command.may_grow },
    execute: (state, command) => state.execute(command),
    look_up: (state, query) => state.look_up(query),
    serve: serve,
  )
}

pub fn execute(action: Action) {
  for entry in state_machine.execute(Engine, Command { at: Clock.now(), action }) { log(entry) }
}

pub fn start(site: Site, initial_outflow: Flow?) {
  if initial_outflow is some(given) and saved_outflow() is some(saved) {
    logging.warn("--initial-outflow is ignored, since an order is saved", [
      ("given", "{given}"),
      ("saved_outflow", "{saved}"),
    ])
  }

  execute(:start(site, initial_outflow))
}

// It's none before the first start.
fn saved_outflow() -> Flow? {
  :outflow(outflow) = state_machine.look_up(Engine, :outflow) else panic("a view matches its query")
  outflow
}

// Has a signed command judged, and obeyed if it's accepted. A failure's `effect` says whether it
// may have been saved all the same.
pub fn obey(sender: Str, heard: Instruction) -> manual.Verdict {
  claim before execute(action) { action is :check_disk }

  // Whatever first meets a failing disk is still saved if the disk recovers, so that mustn't be the
  // operator's command.
  execute(:check_disk) catch _ { fail error.other("the disk is full or failing") }

  entries = state_machine.execute(Engine, Command { at: Clock.now(), action: :obey(sender, heard) })
  for entry in entries { log(entry) }
  for entry in entries {
    if entry.event.value is :command(commanded) { return commanded.verdict }
  }

  panic("each command has an entry")
}

// Ends the release, unless it has ended or been replaced already.
pub fn expire(release: Release) { execute(:expire(release)) }

// Runs the actions with one wait for the disk. They're for the stations' datagrams, unsigned
// commands and the counts of floods. No reply depends on those, so one that can't be saved is
// logged and dropped.
pub fn execute_all(actions: [Action]) {
  at = Clock.now()
  for i, reply in state_machine.call_all(Engine, actions.map(action => :execute(Command {
    at,
    action,
  }))) {
    match reply {
      :answered(entries) => for entry in entries { log(entry) }
      :refused(failure) | :failed(failure) => log_unsaved(actions[i], failure)
      :looked_up(_) => panic("there was no query")
    }
  }
}

pub fn latest_order() -> Order {
  :order(order) = state_machine.look_up(Engine, :order) else panic("a view matches its query")
  order
}

pub fn status() -> Status {
  :status(current, saved) =
    state_machine.look_up(Engine, :status(Clock.now())) else panic("a view matches its query")

  // A release that a screen has seen end mustn't come back. If this fails, expiry.stet tries again.
  if current.manual is none and saved is some(expired) {
    expire(expired) catch _ {}
  }

  current
}

// It may have expired since it was saved.
pub fn saved_release() -> Release? {
  :release(release) = state_machine.look_up(Engine, :release) else panic("a view matches its query")
  release
}

// The oldest entries that the archive may still lack.
pub fn unfiled_entries() -> List<Entry> {
  :unfiled(entries) = state_machine.look_up(Engine, :unfiled) else panic("a view matches its query")
  entries
}

// It's 0 if nothing is saved, and can be asked before `start`.
pub fn last_entry_number() -> Int {
  :last_entry_number(number) =
    state_machine.look_up(Engine, :last_entry_number) else panic("a view matches its query")
  number
}

fn log(entry: Entry) {
  with Log = logging.ExtraFields { numbers: [("entry", entry.number)] } {
    match entry.event.value {
      :start(_) => logging.info("started")
      :report(judged) => {
        fields: List<(LogLine, LogLine)> = [
          ("station", "{judged.report.station}"),
          ("sequence", "{judged.report.sequence}"),
        ]
        if judged.verdict is :accepted {
          logging.info("report accepted", fields)
        } else {
          logging.warn("report rejected", fields + [("reason", "{judged.verdict.name}")])
        }
      }
      :order(ordered) => logging.info("gate order", [
        ("order", "{ordered.order.number}"),
        ("outflow", "{ordered.order.outflow}"),
        ("reason", "{ordered.decision.reason.name}"),
        ("stations", "{ordered.decision.readings.map(reading => reading.station).join(",")}"),
      ])
      :gates(replied) => {
        level: logging.Level = if replied.reply is :confirmed { :info } else { :error }
        logging.log(level, "gates", [
          ("order", "{replied.order_number}"),
          ("reply", "{replied.reply.name}"),
        ])
      }
      :malformed(discarded) => logging.warn("not a report", [("sender", "{discarded.sender}")])
      :unsigned(discarded) => logging.warn("bad signature", [("sender", "{discarded.sender}")])
      :flood(flood) => logging.warn("more bad signatures", [("count", "{flood.count}")])
      :command(commanded) => {
        level: logging.Level = if commanded.verdict is :accepted { :info } else { :warn }
        logging.log(level, "command", [
          ("operator", "{commanded.operator}"),
          ("verdict", "{commanded.verdict.name}"),
        ])
      }
      :manual_ended(ended) => logging.info("manual release ended", [
        ("operator", "{ended.manual.operator}"),
        ("cause", "{ended.cause.name}"),
      ])
    }
  }
}

fn log_unsaved(action: Action, failure: error.Error) {
  var fields: List<(LogLine, LogLine)> = [("reason", "{failure}")]
  if action is :receive(_, report) {
    fields += [("station", "{report.station}"), ("sequence", "{report.sequence}")]
  }

  logging.error("a datagram may not have been saved", fields)
}
