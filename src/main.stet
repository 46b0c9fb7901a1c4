// Sets a dam's gates from the lake levels that gauge stations report. README.md has the protocols.
import cli
import keys
import net
import serving
import settings
import system
import tasks
import server/config
import server/state_machine
import ./archive
import ./engine { Engine }
import ./expiry
import ./gate_link { GateLink }
import ./intake
import ./screens
import ./signing { OperatorKeys }
import ./site { Site }
import ./state
import ./units { Flow }
import ./unsigned

// These are the only ways to send to the gates or to change the state, and each has its own claims.
// So nothing but the gate link's turn can confirm an order or ask for a decision.
claim never uses Udp.write except [GateLink.take_turn]

claim never uses engine.execute except [
  engine.start,
  engine.obey,
  engine.expire,
  GateLink.take_turn,
  archive.file_oldest,
]

claim never uses engine.execute_all except [intake.run, unsigned.record]
claim never uses engine.obey except [screens.answer_command]

// **A start that can't listen changes nothing.** Every address is taken in one place, which `serve`
// gets through before the start is saved.
claim never uses net.Net.listen except [open_sockets]
claim never uses net.Udp.listen except [open_sockets]

// A refused start files the trail, since the operator may go on to check it and move the data
// aside. It can't wait long for a reader's lock, since no other start can run until it has exited.
const refusal_lock_wait = 5s

data Options is cli.Cli {
  site: cli.File,          // the JSON file that describes the dam
  data: cli.File,          // the folder for what has to survive a restart
  stations: net.Address,   // where gauge stations send their reports, over UDP
  gates: settings.Peer,    // where the gates take their orders, over UDP
  screens: net.Address,    // where the operators' screens connect and commands go, over TCP
  initial_outflow: Flow?,  // what the gates are passing at the very first start, in m3/s
}

data Sockets { stations: net.Socket, screens: net.Conn }

fn open_sockets(options: Options) -> Sockets {
  Sockets {
    stations: net.listen_udp(options.stations.host, options.stations.port),
    screens: net.listen(options.screens.host, options.screens.port),
  }
}

fn serve(
  options: Options,
  site: Site,
  station_key: keys.Key,
  operator_keys: OperatorKeys,
  gates: GateLink,
) {
  claim before engine.start(_, _) {
    open_sockets returned _ and archive.refuse_older_state returned _
  }

  _serving = serving.begin()
  trail_folder: Path = "{options.data.path()}/trail"
  sockets = open_sockets(options)
  archive.refuse_older_state(trail_folder)
  engine.start(site, options.initial_outflow) catch e {
    // After any other failure, what the state holds may not be on the disk.
    if e.exit_code() == state.refusal_exit_code {
      archive.catch_up(trail_folder, refusal_lock_wait)
    }

    fail e
  }

  // The screens' listener is what waits for SIGTERM, so the rest stops when it does.
  tasks.cancel_when(
    () => {
      _ = tasks.all(
        () => intake.run(sockets.stations, station_key),
        () => gates.run(site.release),
        () => archive.run(trail_folder),
        () => if not site.operators.is_empty() { expiry.run() },
      )
    },
    () => screens.run(sockets.screens, operator_keys),
  )
  archive.catch_up(trail_folder)
}

// The exit code is 2 for a bad setting, 3 if the data is in use, 4 if it's damaged or older than
// the trail, and 1 for any other failure.
fn main() {
  system.private_file_modes()
  options = cli.read<Options>("reservoir")
  site = settings.json_file<Site>(options.site.path())
  station_key = signing.load_key("STATION_KEY")
  gates = GateLink { address: options.gates, key: signing.load_key("GATE_KEY") }
  if signing.can_forge(station_key, gates.key) {
    fail config.invalid("GATE_KEY", "must differ from STATION_KEY, or a station could sign orders")
  }

  operator_keys = signing.load_operator_keys(site.operators, [station_key, gates.key])
  with Engine = state_machine.new() {
    engine.run(
      "{options.data.path()}/state",
      () => serve(options, site, station_key, operator_keys, gates),
    )
  }
}
