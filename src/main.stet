// Sets a dam's gates from the lake levels that gauge stations report. README.md has the protocols.
import cli
import net
import serving
import settings
import system
import tasks
import server/state_machine
import ./intake
import ./site { Site }
import ./state { Engine, State }

data Options is cli.Cli {
  site: cli.File,         // the JSON file that describes the dam
  data: cli.File,         // the folder for what has to survive a restart
  stations: net.Address,  // where gauge stations send their reports, over UDP
}

fn serve(options: Options, site: Site) {
  _ = state_machine.execute(Engine, :start(site))
  _serving = serving.begin()
  socket = net.listen_udp(options.stations.host, options.stations.port)
  Console.line("ready")
  tasks.cancel_when(() => intake.run(socket), () => { _ = Signal.wait_for_term() })
}

fn main() {
  system.private_file_modes()
  options = cli.read<Options>("reservoir")
  site = settings.json_file<Site>(options.site.path())
  with Engine = state_machine.new() {
    state_machine.run(
      Engine,
      "{options.data.path()}/state",
      State.new,
      execute: (state, command) => state.execute(command),
      look_up: (_, _) => true,
      serve: () => serve(options, site),
    )
  }
}
