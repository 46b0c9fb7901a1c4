// What the real server does on the example site when its site file says that a gate is stuck.
import server/scenarios {
  becomes_true, checkpoint, kill, run_command, send_sigterm, set_disk_fault, udp_listen_at, wait,
  write_file,
}
import ./example { site_json, stuck_site }
import ./harness {
  arguments, confirmation, filed_entries, filed_reasons, gates_reply, lake_at, restart, start_at,
  status_on, trail_lines, with_new_site, with_server,
}

with scenarios

// Confirms `terms`, unless that's empty, and returns the terms of the next order that's sent.
fn next_order(terms: Str = "") -> Text {
  datagram = gates_reply(if terms.is_empty() { "" } else { confirmation(terms) })
  Text(datagram.cut_last(' ').0.trim_prefix("ORDER "))
}

// The server has to be stopped. `unfiled` is how many entries a crash has kept from the files.
fn expect_refusal(site: Str, reason: Str, unfiled: Int = 0) {
  filed = trail_lines()
  write_file("site.json", site)
  outcome = run_command("{arguments} --initial-outflow 10")
  expect outcome.exit_code == 2 and outcome.stderr.contains(reason)
  expect trail_lines().size == filed.size + unfiled and trail_lines()[..filed.size] == filed
}

test "a first start gives a stuck gate its flow, if the gates can pass the initial outflow" {
  with_new_site(() => {
    expect_refusal(stuck_site(outlet: "11"), "can't pass --initial-outflow")
    write_file("site.json", stuck_site(outlet: "4"))
    udp_listen_at("gates", 9000)
    start_at("10")
    expect next_order() == "1 outlet=4.000 spillway=6.000"
  })
}

test "the server doesn't start if the gates couldn't pass the minimum" {
  with_server(initial_outflow: "5", () => {
    send_sigterm()
    expect_refusal(stuck_site(outlet: "4.5", spillway: "0"), "can't pass minimum_flow")
  })
}

test "gates that confirm an old order get a stuck gate's flow in the next, after a full rest" {
  with_server(() => {
    lake_at(1, "109")
    udp_listen_at("gates", 9000)
    restart(stuck_site(outlet: "9.5"))
    first = "1 outlet=10.000 spillway=0.000"
    for _ in 0..8 { expect next_order() == first }

    since = checkpoint()
    expect next_order(first) == "2 outlet=9.500 spillway=1.500"
    expect checkpoint().at - since.at >= 10_000
    expect since.was_logged(`order=2 outflow=11.000 reason="above_target"`)
  })
}

// Plays gates that don't confirm `terms`, and returns the first other order within two minutes.
fn order_after_ignoring(terms: Str) -> Text? {
  since = checkpoint()
  while checkpoint().at - since.at < 120_000 {
    sent = next_order()
    if sent != terms and not sent.is_empty() { return sent }
  }

  none
}

// Restarts on `site`, and expects `jammed` to be sent for one interval, and then replaced once
// nothing has been sent for `pause`.
fn expect_replacement(site: Str, jammed: Str, replacement: Str, pause: Duration = 0s) {
  since = checkpoint()
  restart(site)
  expect next_order() == jammed
  expect order_after_ignoring(jammed) == replacement
  expect 10_000 <= checkpoint().at - since.at - pause.ms() < 11_000
}

fn expect_no_order_after(terms: Str) {
  for _ in 0..3 { expect next_order(terms) == terms }
}

// Opens the outlet toward a flood, and returns the order at which it jams.
fn jam_outlet() -> Text {
  lake_at(1, "109")
  udp_listen_at("gates", 9000)
  jammed = next_order(next_order(next_order()))
  expect jammed == "3 outlet=12.000 spillway=0.000"
  jammed
}

test "in a flood the spillway carries on beside a jammed outlet, until that's back in use" {
  with_server(() => {
    jammed = jam_outlet()
    site = stuck_site(outlet: "11")
    expect_replacement(site, jammed, "4 outlet=11.000 spillway=1.000")
    expect next_order("4 outlet=11.000 spillway=1.000") == "5 outlet=11.000 spillway=2.000"
    expect status_on().summary.ends_with("The outlet is stuck at 11.000 m3/s.")

    lake_at(2, "95")
    expect filed_reasons()[3] == :gate_stuck
    expect next_order("5 outlet=11.000 spillway=2.000") == "6 outlet=11.000 spillway=1.000"
    expect filed_reasons()[4] == :above_target
    last = "7 outlet=11.000 spillway=0.000"
    expect next_order("6 outlet=11.000 spillway=1.000") == last
    expect_no_order_after(last)
    expect status_on().decision.wanted == 11

    restart(site)
    expect next_order() == last
    restart(site_json)
    expect next_order() == last
    expect next_order(last) == "8 outlet=10.000 spillway=0.000"
  })
}

test "a start that's refused for its stuck_at changes nothing" {
  with_server(() => {
    jammed = jam_outlet()
    kill()
    expect_refusal(stuck_site(outlet: "10.999"), "further from the last order", unfiled: 1)
    expect_refusal(stuck_site(outlet: "12.001"), "can't be more than the gate's capacity")
    expect_replacement(stuck_site(outlet: "11"), jammed, "4 outlet=11.000 spillway=1.000")
    expect filed_entries().count(entry => entry.event.value is :start(_)) == 2
  })
}

test "a replacement waits for its confirmation, even after another restart" {
  with_server(initial_outflow: "12", () => {
    lake_at(1, "95")
    udp_listen_at("gates", 9000)
    jammed = "2 outlet=11.000 spillway=0.000"
    expect next_order(next_order()) == jammed
    replacement = "3 outlet=12.000 spillway=0.000"
    expect_replacement(stuck_site(outlet: "12"), jammed, replacement, pause: 70s)

    lake_at(2, "109")
    for _ in 0..140 { expect next_order() == replacement }
    restart(stuck_site(outlet: "12"))
    for _ in 0..140 { expect next_order() == replacement }
  })
}

test "a spillway that's stuck shut holds the outflow to the outlet's capacity" {
  with_server(initial_outflow: "12", () => {
    lake_at(1, "109")
    udp_listen_at("gates", 9000)
    jammed = "2 outlet=12.000 spillway=1.000"
    expect next_order(next_order()) == jammed
    replacement = "3 outlet=12.000 spillway=0.000"
    expect_replacement(stuck_site(spillway: "0"), jammed, replacement, pause: 70s)
    expect status_on().summary.contains("replaces an order which a stuck gate couldn't carry out")
    expect_no_order_after(replacement)
    expect status_on().decision.wanted == 12
    expect status_on().summary
      .contains("The spillway is stuck at 0.000 m3/s. That's holding the outflow back")
  })
}

test "an order that was confirmed before a gate slipped is replaced too, after any interval" {
  seconds = each(2, 7, 75)
  with_server(() => {
    udp_listen_at("gates", 9000)
    first = next_order()
    expect_no_order_after(first)

    since = checkpoint()
    interval = `"interval_seconds": `
    restart(stuck_site(outlet: "9.9").replace("{interval}10", "{interval}{seconds}"))
    expect order_after_ignoring(first) == "2 outlet=9.900 spillway=0.100"
    expect 0 <= checkpoint().at - since.at - 1000 * seconds < 1000
  })
}

test "a replacement is only sent once it's saved" {
  with_server(() => {
    jammed = jam_outlet()
    restart(stuck_site(outlet: "11"))
    set_disk_fault(each(:full, :error))
    for _ in 0..12 {
      sent = next_order()
      expect sent == jammed or sent.is_empty()
    }

    set_disk_fault(:ok)
    replacement = "4 outlet=11.000 spillway=1.000"
    expect becomes_true(1m, () => next_order() == replacement)
    wait(2s)
    expect filed_reasons() == [:first_start, :above_target, :above_target, :gate_stuck]
  })
}

test "a replacement with the same total comes one interval after the start" {
  with_server(initial_outflow: "11", () => {
    lake_at(1, "109")
    udp_listen_at("gates", 9000)
    jammed = "2 outlet=12.000 spillway=0.000"
    expect next_order(next_order()) == jammed
    expect_replacement(stuck_site(outlet: "11"), jammed, "3 outlet=11.000 spillway=1.000")
    wait(2s)
    expect filed_reasons() == [:first_start, :above_target, :gate_stuck]
  })
}
