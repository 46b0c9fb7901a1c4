// What the real server does on the example site when its site file says that a gate is stuck.
import server/scenarios {
  checkpoint, kill, run_command, send_sigterm, start, udp_listen_at, write_bytes, write_file,
}
import ./harness {
  arguments, environment, gate_key, report_level, signed, site_json, trail_lines, with_server,
}
import ./main

with scenarios

fn stuck_site(outlet: Str = "null", spillway: Str = "null") -> Text {
  site_json
    .replace(`"capacity": 12`, `"capacity": 12, "stuck_at": ` + outlet)
    .replace(`"capacity": 200`, `"capacity": 200, "stuck_at": ` + spillway)
}

// Confirms `terms`, unless that's empty, and returns the terms of the next order that's sent.
fn next_order(terms: Str = "") -> Text {
  reply = if terms.is_empty() { "" } else { signed("CONFIRM {terms}", gate_key) }
  datagram = write_bytes("gates", reply, 12s).bytes().utf8_lossy()
  Text(datagram.cut_last(' ').0.trim_prefix("ORDER "))
}

fn restart(site: Str) {
  kill()
  write_file("site.json", site)
  start([])
}

// The server has to be stopped.
fn expect_refusal(site: Str, reason: Str) {
  filed = trail_lines()
  write_file("site.json", site)
  outcome = run_command("{arguments} --initial-outflow 10")
  expect outcome.exit_code == 2 and outcome.stderr.contains(reason)
  expect trail_lines() == filed
}

test "a first start gives a stuck gate its flow, if the gates can pass the initial outflow" {
  scenarios.run(main.main, autostart: false, settings: environment, () => {
    expect_refusal(stuck_site(outlet: "11"), "can't pass --initial-outflow")
    write_file("site.json", stuck_site(outlet: "4"))
    udp_listen_at("gates", 9000)
    start(arguments.words().map(word => Text(word)) + ["--initial-outflow", "10"])
    expect next_order() == "1 outlet=4.000 spillway=6.000"
  })
}

test "the server doesn't start if the gates couldn't pass the minimum" {
  with_server(initial_outflow: "5", () => {
    send_sigterm()
    expect_refusal(stuck_site(outlet: "4.5", spillway: "0"), "can't pass minimum_flow")
  })
}

test "gates that confirm an old order get a stuck gate's flow in the next, after a full rest" {
  with_server(() => {
    report_level(1, "109")
    udp_listen_at("gates", 9000)
    restart(stuck_site(outlet: "9.5"))
    first = "1 outlet=10.000 spillway=0.000"
    for _ in 0..8 { expect next_order() == first }

    since = checkpoint()
    expect next_order(first) == "2 outlet=9.500 spillway=1.500"
    expect checkpoint().at - since.at >= 10_000
    expect since.was_logged(`order=2 outflow=11.000 reason="above_target"`)
  })
}
