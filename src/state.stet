// All that survives a restart, and the commands that change it. A restart runs the latest commands
// again, so they carry the time and the site with them.
import bytes { Bytes }
import error
import server/state_machine
import ./gauges { Gauges, Verdict }
import ./report { Report }
import ./site { Site }

pub type State { site: Site? = none, gauges: Gauges = Gauges.new() }
pub type Command = start(Site) | receive(Report, now: Moment)
pub type Query = nothing

pub State is Bytes
pub Command is Bytes

pub shared port Engine = state_machine.Machine<State, Command, Query, Verdict?, error.Error, Bool>

pub fn State.new() -> State { State {} }

pub fn State.execute(edit self, command: Command) -> Verdict? {
  match command {
    :start(site) => {
      @site = site
      none
    }
    :receive(report, now) => {
      site = @site else panic("the first command is `start`")
      @gauges.receive(site.gauges, report, now)
    }
  }
}
