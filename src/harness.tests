// Runs the real main, by default with the example site, on a simulated network, disk and clock.
import codec
import json
import sha256
import sim
import time
import server/scenarios {
  checkpoint, kill, power_loss, program_is_running, read_file, send_sigterm, start, udp_connect_to,
  wait, write_bytes, write_file,
}
import ./example { site_json }
import ./controller { Reason }
import ./main
import ./status { Status }
import ./trail { Commanded, Entry, Judged, Ordered }

pub const station_key = "the stations' secret key"
pub const gate_key = "the gates' secret key"

pub const environment: List<Text> = [
  "STATION_KEY={station_key}",
  "GATE_KEY={gate_key}",
  "OPERATOR_KEY_ann={key_of("ann")}",
  "OPERATOR_KEY_bob={key_of("bob")}",
]

pub const arguments = "--site site.json --data data --screens 127.0.0.1:8090"
  + " --stations 127.0.0.1:8091 --gates 127.0.0.1:9000"

pub fn key_of(operator: Str) -> Text { "the secret key of {operator}" }

pub fn signed(message: Str, key: Str) -> Text {
  "{message} {codec.hex(sha256.hmac_bytes(key, message))}"
}

pub fn with_server(
  site: Str = site_json,
  initial_outflow: Str = "10",
  beside: concurrent fn() = scenarios.no_service,
  scene: fn(),
) {
  scenarios.run(
    main.main,
    settings: environment.map(variable => variable[..])
      + arguments.words().list()
      + ["--initial-outflow", initial_outflow],
    files: [("site.json", site)],
    beside: beside,
    scene,
  )
}

// Runs the scene with nothing saved, and the server not yet started.
pub fn with_new_site(
  site: Str = site_json,
  variables: List<Text> = environment,
  beside: concurrent fn() = scenarios.no_service,
  scene: fn(),
) {
  scenarios.run(
    main.main,
    autostart: false,
    settings: variables.map(variable => variable[..]),
    files: [("site.json", site)],
    beside: beside,
    scene,
  )
}

pub fn start_at(initial_outflow: Str) {
  start("{arguments} --initial-outflow {initial_outflow}".words().map(word => Text(word)))
}

// Kills the server unless it has stopped, and starts it again, on a new site file if one is given.
pub fn restart(site: Str? = none) {
  if program_is_running() { kill() }
  if site is some(text) { write_file("site.json", text) }
  start([])
  expect program_is_running()
}

// It's for a test with generated inputs, which draws the way that the server stops.
pub fn stop_somehow() {
  match Sim.below(3) {
    0 => power_loss()
    1 => kill()
    else => send_sigterm()
  }
}

// Sends a datagram, and returns what the server logged about it.
pub fn send_raw(datagram: Str) -> Text {
  since = checkpoint()
  udp_connect_to("station", 8091)
  _ = write_bytes("station", datagram, 100ms)
  since.log_lines().join("\n")
}

pub fn send(message: Str) -> Text { send_raw(signed(message, station_key)) }

// The stations report the level, and it stands for `lasts`.
pub fn lake_at(
  sequence: Int,
  level: Str,
  lasts: Duration = 0s,
  stations: [Text] = ["north", "south", "east"],
) {
  for station in stations {
    expect send("REPORT {station} {sequence} {time_in(0s)} {level}").contains("accepted")
  }

  wait(lasts)
}

// For a test that plays the gates itself, after `udp_listen_at("gates", 9000)`. It answers the last
// order, unless `reply` is empty, and returns the next datagram for the gates.
pub fn gates_reply(reply: Str) -> Text { write_bytes("gates", reply, 12s).bytes().utf8_lossy() }

pub fn confirmation(terms: Str) -> Text { signed("CONFIRM {terms}", gate_key) }

// The server's time after this long, as a command gives it.
pub fn time_in(wait: Duration) -> Text { time.format(Moment.from_ms(checkpoint().at) + wait) }

// `who` is a name and a number, and `what` is a flow and a reason.
pub fn release_text(who: Str, what: Str, lasts: Duration = 1h) -> Text {
  "RELEASE {who} {time_in(0s)} {time_in(lasts)} {what}"
}

// Signs a command with the key of the operator that it names.
pub fn signed_line(message: Str) -> Text {
  "{signed(message, key_of(message.words().get(1) else ""))}\n"
}

// Sends a signed command, and returns its verdict, or else the whole reply.
pub fn command(message: Str, connection: Str = "desk") -> Text {
  reply = write_bytes(connection, signed_line(message), 20s).bytes().utf8_lossy()
  Text(reply.strip_prefix(`{"verdict":"`).map(rest => rest.trim_suffix("\"}\n")) else reply)
}

pub fn status_on(connection: Str = "desk") -> Status {
  json.decode<Status>(write_bytes(connection, "STATUS\n", 1s).bytes())
}

const first_day = "2027-03-01"  // Every scene begins on it, at 09:00.

pub fn trail_lines(day: Str = first_day) -> List<Text> {
  (read_file("data/trail/{day}.jsonl") else "").lines().map(line => Text(line))
}

// A power cut may damage any line that wasn't synced, and all of those are then filed again. So
// this sorts the whole lines, and expects no gap, and no number with two meanings.
pub fn filed_entries(days: [Text] = [first_day]) -> List<Entry> {
  var entries = List<Entry>()
  whole = days.flat_map(day => trail_lines(day)).filter_map(line => json.try_decode<Entry>(line))
  for entry in whole.sorted_by(entry => entry.number) {
    if entry.number <= entries.size {
      expect entry == entries[entry.number - 1]
    } else {
      expect entry.number == entries.size + 1
      entries.push(entry)
    }
  }

  entries
}

pub fn filed_orders(days: [Text] = [first_day]) -> List<Ordered> {
  filed_entries(days).filter_map(entry => match entry.event.value {
    :order(ordered) => ordered
    else => none
  })
}

pub fn filed_reasons() -> List<Reason> { filed_orders().map(ordered => ordered.decision.reason) }

pub fn filed_reports() -> List<Judged> {
  filed_entries().filter_map(entry => match entry.event.value {
    :report(judged) => judged
    else => none
  })
}

pub fn filed_commands() -> List<Commanded> {
  filed_entries().filter_map(entry => match entry.event.value {
    :command(commanded) => commanded
    else => none
  })
}
