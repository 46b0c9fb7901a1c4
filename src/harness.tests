// Runs the real main, with the example site, on a simulated network, disk and clock.
import codec
import sha256
import server/scenarios { read_file }
import ./main

pub const site_json: Str = embed "../example/site.json"
pub const station_key = "the stations' secret key"
pub const gate_key = "the gates' secret key"
pub const environment = ["STATION_KEY={station_key}", "GATE_KEY={gate_key}"]

pub const arguments = "--site site.json --data data --screens 127.0.0.1:8090"
  + " --stations 127.0.0.1:8091 --gates 127.0.0.1:9000"

pub fn signed(message: Str, key: Str) -> Text {
  "{message} {codec.hex(sha256.hmac_bytes(key, message))}"
}

pub fn with_server(beside: concurrent fn() = scenarios.no_service, scene: fn()) {
  scenarios.run(
    main.main,
    settings: environment[..] + arguments.words().list() + ["--initial-outflow", "10"],
    files: [("site.json", site_json)],
    beside: beside,
    scene,
  )
}

pub fn trail_lines(day: Str = "2027-03-01") -> List<Text> {
  (read_file("data/trail/{day}.jsonl") else "").lines().map(line => Text(line))
}
