// First starts, and what a start that fails leaves behind, on the example site.
import sim
import server/scenarios {
  checkpoint, close, kill, listen_at, move_clock, remove_file, run_command, send_sigterm, start,
  udp_listen_at, wait, write_file,
}
import ./example { flat_site, stuck_site }
import ./fake_gates { FakeGates, Gates, run_gates, with_dam }
import ./harness {
  arguments, command, filed_entries, filed_orders, lake_at, release_text, restart, start_at,
  status_on, stop_somehow, trail_lines, with_new_site,
}
import ./units { Flow }

with scenarios, Gates = FakeGates.new()

fn fail_on_screens_port(initial_outflow: Str) {
  listen_at("squatter", 8090)
  expect run_command("{arguments} --initial-outflow {initial_outflow}").exit_code == 1
  close("squatter")
}

test "the first start has to be told the outflow" {
  with_new_site(() => {
    outcome = run_command(arguments)
    expect outcome.exit_code == 2 and outcome.stderr.contains("--initial-outflow")
  })
}

test "a first start that can't listen doesn't fix the initial outflow" {
  with_new_site(flat_site(), beside: run_gates, () => {
    fail_on_screens_port("100")
    expect Gates.received_count() == 0
    start_at("10")
    wait(1s)
    expect Gates.all_sent().map(sent => sent.flows) == [[("outlet", 10_000), ("spillway", 0)]]
  })
}

test "the log says when --initial-outflow is ignored, and gives the saved outflow" {
  with_new_site(flat_site(), beside: run_gates, () => {
    first = checkpoint()
    start_at("10")
    lake_at(1, "100", lasts: 35s)
    start(arguments.words().map(word => Text(word)))
    expect not first.was_logged("ignored")

    for given in ["50", "10"] {
      send_sigterm()
      (since, received) = (checkpoint(), Gates.received_count())
      start_at(given)
      wait(1s)
      expect Gates.received_count() == received + 1 and Gates.all_sent().size == 1
      expect since.log_lines().any(line => {
        line.contains("--initial-outflow is ignored")
          and line.contains("given={given}.000 saved_outflow=10.000")
      })
    }
  })
}

test "a restart that's refused also logs that --initial-outflow is ignored" {
  with_dam(flat_site(), () => {
    send_sigterm()
    write_file("site.json", stuck_site(flat_site(), spillway: "7"))
    refused = run_command("{arguments} --initial-outflow 50")
    expect refused.exit_code == 2
    expect refused.stderr.contains("stuck_at is further from the last order")
    expect refused.stderr.lines().any(line => {
      line.contains("--initial-outflow is ignored")
        and line.contains("given=50.000 saved_outflow=10.000")
    })
  })
}

test "a restart that can't listen doesn't end the release of an operator that it leaves out" {
  with_new_site(flat_site(), beside: run_gates, () => {
    start_at("10")
    expect command(release_text("ann 1", "15 Storm due")) == "accepted"
    send_sigterm()
    write_file("site.json", flat_site(operators: []))
    fail_on_screens_port("10")

    restart(flat_site())
    expect status_on("screen").manual?.flow == 15
    send_sigterm()
    expect not filed_entries().any(entry => entry.event.value is :manual_ended(_))
  })
}

table Obstacle  | exit_code: Int {
  screens_port  | 1
  stations_port | 1
  bad_site      | 2
  misfit        | 2
}

// The start has settings and a date that would each leave a mark if it went ahead.
fn fail_to_start(obstacle: Obstacle) {
  var site = flat_site(operators: [])
  match obstacle {
    :screens_port => listen_at("squatter", 8090)
    :stations_port => udp_listen_at("squatter", 8091)
    :bad_site => site = site.replace(`"quorum": 2`, `"quorum": 4`)
    :misfit => site = stuck_site(site, spillway: "101")
  }

  write_file("site.json", site)
  move_clock(2h)
  expect run_command("{arguments} --initial-outflow 100").exit_code == obstacle.exit_code
  move_clock(-2h)
  write_file("site.json", flat_site())
  if obstacle is :screens_port | :stations_port { close("squatter") }
}

test "however a start fails, the gates are later ordered just as if it had never been tried" {
  (obstacle, is_killed) = (each(Obstacle.all), each(true, false))
  with_new_site(flat_site(), beside: run_gates, () => {
    fail_to_start(obstacle)
    start_at("10")
    expect command(release_text("ann 1", "13 Storm due")) == "accepted"
    wait(15s)
    if is_killed { kill() } else { send_sigterm() }

    received = Gates.received_count()
    fail_to_start(obstacle)
    expect Gates.received_count() == received
    start([])
    wait(1m)
    expect Gates.all_sent().map(sent => sent.outflow()) == [10_000, 11_000, 12_000, 13_000]
    expect filed_entries().count(entry => entry.event.value is :start(_) | :manual_ended(_)) == 2
  })
}

fn filed_outflows() -> List<Flow> { filed_orders().map(ordered => ordered.order.outflow) }

// Kills the server before it has filed order 3, which the gates have.
fn kill_at_third_order() {
  start_at("20")
  lake_at(1, "109", lasts: 19s)
  while Gates.all_moves().size < 3 { wait(1ms) }
  kill()
  expect Gates.all_moves()[2].flows == [("outlet", 12_000), ("spillway", 10_000)]
  expect filed_outflows() == [20, 21]
}

test "a start that's refused files the last order, which a crash had kept from the trail" {
  with_new_site(flat_site(), beside: run_gates, () => {
    kill_at_third_order()
    received = Gates.received_count()
    write_file("site.json", stuck_site(flat_site(), spillway: "7"))
    refused = run_command(arguments)
    expect refused.exit_code == 2 and Gates.received_count() == received
    expect filed_outflows() == [20, 21, 22] and not refused.stderr.contains("can't be filed")

    restart(flat_site())
    wait(1s)
    expect Gates.received_count() == received + 1 and Gates.all_sent().size == 3
  })
}

test "a start that's refused says so if it can't file the trail" {
  with_new_site(flat_site(), beside: run_gates, () => {
    kill_at_third_order()
    path = "data/trail/2027-03-01.jsonl"
    remove_file(path)
    write_file("{path}/in the way", "")
    write_file("site.json", stuck_site(flat_site(), spillway: "7"))
    refused = run_command(arguments)
    expect refused.exit_code == 2 and refused.stderr.contains("further from the last order")
    expect refused.stderr.contains("the trail can't be filed")
  })
}

// Each of these site files is sound, but doesn't fit an order for 12 at the outlet and 8 or more at
// the spillway.
fn misfits() -> List<Text> {
  site = flat_site(operators: []).replace(`"maximum_flow": 150`, `"maximum_flow": 12`)
  [
    site.replace("outlet", "sluice"),
    site.replace(`"capacity": 200`, `"capacity": 1`),
    stuck_site(site, spillway: "0"),
    stuck_site(site, spillway: "8").replace(`"capacity": 12`, `"capacity": 1`),
  ]
}

type StopMs = Int where 0 <= it <= 12_000

test "however the server stopped, a refusal leaves each saved entry in the trail, and adds none" (
  stops_after: StopMs,
  has_release_expired: Bool,
) {
  set_time_limit(120s)
  with_new_site(flat_site(), beside: run_gates, () => {
    since = checkpoint()
    start_at("20")
    expect command(release_text("ann 1", "30 Storm due")) == "accepted"
    wait(1ms * stops_after)
    lake_at(1, "109")
    stop_somehow()

    // An entry is logged once it's saved.
    saved = since.log_lines().count(line => line.contains(" entry="))
    if has_release_expired { move_clock(2h) }
    write_file("site.json", sim.one_of(misfits()))
    expect run_command(arguments).exit_code == 2
    expect filed_entries().size == saved

    // Trying again, as a supervisor does, doesn't repeat them.
    lines = trail_lines()
    expect run_command(arguments).exit_code == 2 and trail_lines() == lines
  })
}
