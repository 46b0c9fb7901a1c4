// These tests run the real main on a simulated network, disk and clock.
import json
import tasks
import server/scenarios {
  becomes_true, checkpoint, move_clock, power_loss, program_is_running, run_command, send_sigterm,
  set_disk_fault, start, udp_connect_to, udp_listen_at, wait, write_bytes, write_file,
}
import ./example { site_json }
import ./harness {
  arguments, filed_entries, filed_reports, gate_key, lake_at, send, send_raw, signed, start_at,
  station_key, status_on, trail_lines, with_new_site, with_server,
}
import ./trail { Entry }

with scenarios

test "a station's sequence number is remembered through a power cut" {
  with_server(() => {
    expect send("REPORT north 1 2027-03-01T09:00:00Z 102.5").contains("accepted")
    power_loss()
    start([])
    expect send("REPORT north 1 2027-03-01T09:00:00Z 102.5").contains("repeated")
    expect send("hello").contains("not a report")
  })
}

test "a garbled report uses up its number" {
  (rest, verdict) = each(
    ("2027-03-01T09:00:00Z", "bad_level"),
    ("2027-03-01T09:00:00Z ERR", "bad_level"),
    ("2027-03-01T09:00:00Z 100 extra", "bad_level"),
    ("yesterday 100", "bad_time"),
    ("", "bad_time"),
  )
  with_server(() => {
    expect send("REPORT north 9 {rest}").contains(verdict)
    expect send("REPORT north 9 2027-03-01T09:00:00Z 100").contains("repeated")
    expect send("REPORT north 10 2027-03-01T09:00:00Z 100").contains("accepted")
    wait(2s)
    expect json.decode<Entry>(trail_lines()[2]).event.value is :report(judged)
      and judged.verdict.name == verdict
  })
}

test "the trail keeps the words of a report whose time or level can't be read" {
  with_server(() => {
    bad_level = "REPORT north 1 2027-03-01T09:00:00Z -9999"
    bad_time = "REPORT north 2 yesterday 101"
    for message in [bad_level, bad_time, bad_time] { _ = send(message) }
    _ = send("REPORT north 3 2027-03-01T09:00:00Z 120")
    wait(2s)
    expect trail_lines()[2].ends_with(`"verdict":"bad_level","begins":"` + bad_level + `"}`)
    expect trail_lines()[3].ends_with(`"verdict":"bad_time","begins":"` + bad_time + `"}`)
    expect trail_lines()[4].ends_with(`"verdict":"repeated","begins":"` + bad_time + `"}`)
    expect trail_lines()[5].ends_with(`"level":120.000},"verdict":"bad_level"}`)
  })
}

test "each datagram is in the trail, even if the power fails before it's filed" {
  with_server(() => {
    _ = send("REPORT north 2 2027-03-01T09:00:00Z 102.5")
    _ = send("REPORT north 1 2027-03-01T09:00:00Z 102.4")
    _ = send("hello\n")
    expect trail_lines().is_empty()
    power_loss()
    start([])
    wait(2s)

    entries = trail_lines().map(line => json.decode<Entry>(line))
    expect entries.map(entry => entry.number) == [1, 2, 3, 4, 5, 6]
    expect trail_lines()[2].ends_with(
      `"report":{"station":"north","sequence":2,"measured_at":"2027-03-01T09:00:00.000Z","level":102.500},"verdict":"accepted"}`
    )
    expect entries[3].event.value is :report(judged) and judged.verdict is :out_of_order
    expect entries[4].event.value is :malformed(discarded) and discarded.begins == "hello\n"
  })
}

test "reports that arrive together each get one entry, and only one of each number counts" {
  with_server(() => {
    set_disk_fault(:slow(300ms))  // While the first is saved, the rest queue up into a batch.
    simulate(only: [], () => {
      _ = tasks.map_index(6, i => {
        udp_connect_to("sender {i}", 8091)
        message = "REPORT {["north", "south"][i % 2]} 7 2027-03-01T09:00:00Z {100 + i}"
        write_bytes("sender {i}", signed(message, station_key), 2s)
      })
    })

    set_disk_fault(:ok)
    send_sigterm()
    reports = filed_reports()
    expect reports.filter_map(judged => judged.report.level).sorted()
      == [100, 101, 102, 103, 104, 105]
    expect reports.size == 6 and Set.of(reports.map(judged => judged.sender)).size == 6
    for _, of_station in reports.group_by(judged => judged.report.station) {
      expect of_station.map(judged => judged.verdict) == [:accepted, :repeated, :repeated]
    }
  })
}

test "each day has its own file, and a shutdown leaves nothing unfiled" {
  with_server(() => {
    move_clock(24h)
    _ = send("REPORT north 1 2027-03-02T09:00:00Z 102.5")
    send_sigterm()
    expect trail_lines("2027-03-01").size == 2 and trail_lines("2027-03-02").size == 1
  })
}

test "a report that can't be saved is logged, and the server recovers" {
  with_server(() => {
    set_disk_fault(:full)
    _ = send("REPORT north 1 2027-03-01T09:00:00Z 102.5")
    since = checkpoint()
    wait(10s)
    expect send("REPORT north 2 2027-03-01T09:00:00Z 102.5").contains("may not have been saved")
    set_disk_fault(:ok)
    wait(10s)
    expect send("REPORT north 3 2027-03-01T09:00:00Z 102.5").contains("accepted")
    expect since.exit_codes().is_empty()
  })
}

test "a forged report doesn't count, and doesn't use up the station's numbers" {
  with_server(() => {
    forged = "REPORT north 999 2027-03-01T09:00:00Z 109"
    tampered =
      signed("REPORT north 999 2027-03-01T09:00:00Z 100", station_key).replace(" 100", " 109")
    for datagram in [
      forged[..],
      "{forged} "[..],
      signed(forged, "some other secret key")[..],
      tampered[..],
    ] {
      expect send_raw(datagram).contains("bad signature")
    }

    expect send("REPORT north 1 2027-03-01T09:00:00Z 102.5").contains("accepted")
  })
}

test "a stranger can't fill the trail, or crowd out a station" {
  with_server(() => {
    udp_connect_to("stranger", 8091)
    for _ in 0..70 { _ = write_bytes("stranger", "junk", 1ms) }
    expect send("REPORT north 1 2027-03-01T09:00:00Z 102.5").contains("accepted")
    wait(62s)
    expect trail_lines().count(line => line.contains(`"event":"unsigned"`)) == 60
    expect trail_lines().last() is some(line) and line.ends_with(`"count":10}`)
    expect send_raw("junk").contains("bad signature")
  })
}

test "a shutdown doesn't lose the count of a flood" {
  with_server(() => {
    udp_connect_to("stranger", 8091)
    for _ in 0..63 { _ = write_bytes("stranger", "junk", 1ms) }

    send_sigterm()
    expect trail_lines().last() is some(line) and line.ends_with(`"count":3}`)
  })
}

// Answers the last order, unless `reply` is empty, and returns the next datagram for the gates.
fn gates_reply(reply: Str) -> Text { write_bytes("gates", reply, 12s).bytes().utf8_lossy() }

fn order(terms: Str) -> Text { signed("ORDER {terms}", gate_key) }
fn confirmation(terms: Str) -> Text { signed("CONFIRM {terms}", gate_key) }

test "an order is repeated until it's confirmed, and only then comes the next" {
  with_server(() => {
    lake_at(1, "101", stations: ["north", "south"])
    udp_listen_at("gates", 9000)
    first = "1 outlet=10.000 spillway=0.000"
    expect gates_reply("") == order(first)
    for _ in 0..5 {
      expect gates_reply(signed("CONFIRM {first}", station_key)) == order(first)
      expect gates_reply(confirmation("1 outlet=9.000 spillway=0.000")) == order(first)
      expect gates_reply(order(first)) == order(first)
    }

    since = checkpoint()
    expect gates_reply(confirmation(first)) == order("2 outlet=11.000 spillway=0.000")
    expect checkpoint().at - since.at >= 10_000
    expect since.was_logged(`order=2 outflow=11.000 reason="above_target" stations="north,south"`)
    expect trail_lines().count(line => line.contains(`"reply":"silent"`)) == 1
  })
}

test "with a new GATE_KEY, orders are signed with that, and an old confirmation doesn't count" {
  with_server(() => {
    lake_at(1, "101")
    new_key = "the gates' next secret key"
    start(["GATE_KEY={new_key}"])
    udp_listen_at("gates", 9000)
    first = "1 outlet=10.000 spillway=0.000"
    expect gates_reply("") == signed("ORDER {first}", new_key)
    for _ in 0..15 {
      expect gates_reply(confirmation(first)) == signed("ORDER {first}", new_key)
    }

    expect gates_reply(signed("CONFIRM {first}", new_key))
      == signed("ORDER 2 outlet=11.000 spillway=0.000", new_key)
  })
}

test "after a power cut the last order is sent again, and the ramp goes on from it" {
  with_server(() => {
    lake_at(1, "101")
    udp_listen_at("gates", 9000)
    _ = gates_reply("")
    second = "2 outlet=11.000 spillway=0.000"
    expect gates_reply(confirmation("1 outlet=10.000 spillway=0.000")) == order(second)
    power_loss()
    wait(5m)
    start([])
    expect gates_reply("") == order(second)
    expect gates_reply(confirmation(second)) == order("3 outlet=12.000 spillway=0.000")
  })
}

test "a new site file, or one that's refused, keeps the saved order and the stations' numbers" {
  with_server(() => {
    lake_at(5, "101")
    udp_listen_at("gates", 9000)
    _ = gates_reply("")
    second = "2 outlet=11.000 spillway=0.000"
    expect gates_reply(confirmation("1 outlet=10.000 spillway=0.000")) == order(second)
    if each(true, false) { power_loss() } else { send_sigterm() }

    write_file("site.json", site_json.replace("outlet", "sluice"))
    refused = run_command(arguments)
    expect refused.exit_code == 2 and refused.stderr.contains("leaves out a gate that's open")

    write_file("site.json", site_json.replace(`"ramp_per_hour": 360`, `"ramp_per_hour": 180`))
    start_at("100")
    expect gates_reply("") == order(second)
    expect gates_reply(confirmation(second)) == order("3 outlet=11.500 spillway=0.000")
    expect send("REPORT north 5 2027-03-01T09:00:00Z 90").contains("repeated")
    wait(2s)
    expect filed_entries().count(entry => entry.event.value is :start(_)) == 2
  })
}

test "while the disk is failing the gates hold, and afterward the ramp goes on" {
  with_server(() => {
    lake_at(1, "101")
    udp_listen_at("gates", 9000)
    first = "1 outlet=10.000 spillway=0.000"
    expect gates_reply("") == order(first)
    set_disk_fault(each(:full, :error))
    for _ in 0..4 {
      sent = gates_reply(confirmation(first))
      expect sent == order(first) or sent.is_empty()
    }

    set_disk_fault(:ok)
    expect becomes_true(
      1m,
      () => gates_reply(confirmation(first)) == order("2 outlet=11.000 spillway=0.000"),
    )
  })
}

test "the screens show the release, its reason, and whether the gates are answering" {
  with_server(() => {
    expect status_on("a").summary.contains("given at the first start")
    lake_at(1, "101", stations: ["north", "south"])
    udp_listen_at("gates", 9000)
    _ = gates_reply("")
    _ = gates_reply(confirmation("1 outlet=10.000 spillway=0.000"))

    status = status_on("a")
    expect status.order.outflow == 11 and status.gates == :awaited and status.decision.level == 101
    expect status.decision.readings.map(reading => reading.station) == ["north", "south"]
    lake_at(2, "102", stations: ["north", "south"])
    wait(6s)
    expect status_on("b").summary
      .starts_with("The gates aren't answering the order for 11.000 m3/s.")
    expect status_on("b").decision.level == 102

    reply = write_bytes("a", "OPEN spillway\nSTATUS\n", 1s)
    expect reply.bytes() == "\{\"error\":\"send STATUS\"}\n" and reply.is_closed()
  })
}

test "while a full disk holds the gates, the screens don't say that the outflow is rising" {
  with_server(() => {
    lake_at(1, "101")
    udp_listen_at("gates", 9000)
    _ = gates_reply("")
    _ = gates_reply(confirmation("1 outlet=10.000 spillway=0.000"))
    set_disk_fault(:full)
    wait(2m)
    summary = status_on("a").summary
    expect not summary.contains("rising") and summary.contains("no decision since 2027-03-01T09:00")
  })
}

test "a shutdown doesn't wait for a screen, or for the gates" {
  with_server(() => {
    _ = status_on("a")
    since = checkpoint()
    send_sigterm()
    expect since.exit_codes() == [0] and checkpoint().at - since.at < 1000
  })
}

test "the first start has to be told the outflow" {
  with_new_site(() => {
    outcome = run_command(arguments)
    expect outcome.exit_code == 2 and outcome.stderr.contains("--initial-outflow")
  })
}

test "the server doesn't start without its keys" {
  with_new_site(variables: [], () => {
    outcome = run_command(arguments)
    expect outcome.exit_code == 2 and outcome.stderr.contains("STATION_KEY")
  })
}

test "the server doesn't start if the stations have the gates' key" {
  with_new_site(variables: ["STATION_KEY={gate_key}", "GATE_KEY={gate_key}"], () => {
    outcome = run_command(arguments)
    expect outcome.exit_code == 2 and outcome.stderr.contains("GATE_KEY")
  })
}

test "however the keys are written, a server that runs has a gate key that no station can use" {
  // HMAC pads a key with zeros, so two keys can sign alike and not be equal.
  (stations_have, is_usable) = each(
    (Text(gate_key), false),
    ("{gate_key}\u{0}", false),
    ("{gate_key}2", true),
    (gate_key.upper_ascii(), true),
  )
  with_new_site(variables: ["STATION_KEY={stations_have}", "GATE_KEY={gate_key}"], () => {
    since = checkpoint()
    start_at("10")
    if program_is_running() {
      udp_listen_at("gates", 9000)
      expect send_raw(gates_reply("")).contains("bad signature")
    }

    expect since.exit_codes() == if is_usable { [] } else { [2] }
  })
}

test "a site file that makes no sense is refused, with the reason" {
  (good, bad, reason) = each(
    (`"south"`, `"north"`, "a station is listed twice"),
    (`"south"`, `"south bay"`, "letters, digits"),
    (`"lowest_level": 90`, `"lowest_level": 120`, "must be below highest_level"),
    (`"max_age_seconds"`, `"max_age"`, "max_age"),
    (`"quorum": 2`, `"quorum": 4`, "quorum must be"),
    (`"month": 9`, `"month": 6`, "must be in date order"),
    (`"day": 15`, `"day": 31`, "no such day"),
    (`"level": 104`, `"level": 1040`, "must lie between"),
    (`"minimum_flow": 5`, `"minimum_flow": 11`, "normal_flow must be"),
    (`"capacity": 200`, `"capacity": 100`, "the gates can't pass"),
    (`"capacity": 12`, `"capacity": 12, "stuck_at": 12.001`, "stuck_at can't be more"),
    (`"capacity": 12`, `"capacity": 12, "stuck_at": -0.001`, "stuck_at"),
    (`"capacity": 200`, `"capacity": 200, "stuck_at": 150.001`, "more than maximum_flow"),
    (`"spillway"`, `"outlet"`, "a gate is listed twice"),
    (`"ramp_per_hour": 360`, `"ramp_per_hour": 0.3`, "could never move"),
    (`"minimum_flow"`, `"deadband": -1, "minimum_flow"`, "deadband"),
    (`"minimum_flow"`, `"deadband": 0.0001, "minimum_flow"`, "deadband"),
  )
  with_new_site(site_json.replace(good, bad), variables: [], () => {
    outcome = run_command(arguments)
    expect outcome.exit_code == 2 and outcome.stderr.contains(reason)
  })
}
