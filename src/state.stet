// All that survives a restart, and the commands that change it.
import bytes { Bytes }
import server/state_machine
import ./gauges { Gauges, Verdict }
import ./report { Report }

pub type State { gauges: Gauges = Gauges.new() }
pub type Command = receive(Report)
pub type Query = nothing
pub data Refusal {}

pub State is Bytes
pub Command is Bytes

pub shared port Engine = state_machine.Machine<State, Command, Query, Verdict, Refusal, Bool>

pub fn State.new() -> State { State {} }

pub fn State.execute(edit self, command: Command) -> Verdict {
  match command {
    :receive(report) => @gauges.receive(report)
  }
}
