// These tests run the real main on a simulated network, disk and clock.
import server/scenarios { checkpoint, power_loss, run_command, start, udp_connect_to, write_bytes }

with scenarios

const site_json: Str = embed "../example/site.json"
const arguments = ["--site", "site.json", "--data", "data", "--stations", "127.0.0.1:8090"]

fn with_server(scene: fn()) {
  scenarios.run(main, settings: arguments, files: [("site.json", site_json)], scene)
}

// Sends a datagram, and returns what the server logged about it.
fn send(datagram: Str) -> Text {
  since = checkpoint()
  udp_connect_to("station", 8090)
  _ = write_bytes("station", datagram, 100ms)
  since.log_lines().join("\n")
}

test "a station's sequence number is remembered through a power cut" {
  with_server(() => {
    expect send("REPORT north 1 2027-03-01T09:00:00Z 102.5").contains("accepted")
    power_loss()
    start([])
    expect send("REPORT north 1 2027-03-01T09:00:00Z 102.5").contains("repeated")
    expect send("hello").contains("not a report")
  })
}

test "a site file that makes no sense is refused, with the reason" {
  (good, bad, reason) = each(
    (`"south"`, `"north"`, "a station is listed twice"),
    (`"south"`, `"south bay"`, "letters, digits"),
    (`"lowest_level": 90`, `"lowest_level": 120`, "must be below highest_level"),
    (`"max_age_seconds"`, `"max_age"`, "max_age"),
  )
  scenarios.run(
    main,
    autostart: false,
    files: [("site.json", site_json.replace(good, bad))],
    () => {
      outcome = run_command(arguments.join(" "))
      expect outcome.exit_code == 2 and outcome.stderr.contains(reason)
    },
  )
}
