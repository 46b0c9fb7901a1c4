// What a start that fails leaves behind, on the example site.
import server/scenarios {
  checkpoint, close, listen_at, run_command, send_sigterm, start, wait, write_file,
}
import ./fake_gates { FakeGates, Gates, run_gates }
import ./harness {
  arguments, command, environment, filed_entries, flat_site, lake_at, release_text, status_on,
}
import ./main

with scenarios, Gates = FakeGates.new()

// Nothing is saved, and the server isn't running.
fn with_new_dam(scene: fn()) {
  scenarios.run(
    main.main,
    autostart: false,
    settings: environment,
    files: [("site.json", flat_site())],
    beside: run_gates,
    scene,
  )
}

fn start_at(initial_outflow: Str) {
  start("{arguments} --initial-outflow {initial_outflow}".words().map(word => Text(word)))
}

fn fail_on_screens_port(initial_outflow: Str) {
  listen_at("squatter", 8090)
  expect run_command("{arguments} --initial-outflow {initial_outflow}").exit_code == 1
  close("squatter")
}

test "a first start that can't listen doesn't fix the initial outflow" {
  with_new_dam(() => {
    fail_on_screens_port("100")
    expect Gates.received_count() == 0
    start_at("10")
    wait(1s)
    expect Gates.all_sent().map(sent => sent.flows) == [[("outlet", 10_000), ("spillway", 0)]]
  })
}

test "the log says when --initial-outflow is ignored, and gives the saved outflow" {
  with_new_dam(() => {
    first = checkpoint()
    start_at("10")
    lake_at(1, "100")
    start(arguments.words().map(word => Text(word)))
    expect not first.was_logged("ignored")

    for given in ["50", "10"] {
      send_sigterm()
      (since, received) = (checkpoint(), Gates.received_count())
      start_at(given)
      wait(1s)
      expect Gates.received_count() == received + 1 and Gates.all_sent().size == 1
      expect since.log_lines().any(line => {
        line.contains("--initial-outflow is ignored")
          and line.contains("given={given}.000 saved_outflow=10.000")
      })
    }
  })
}

test "a restart that can't listen doesn't end the release of an operator that it leaves out" {
  with_new_dam(() => {
    start_at("10")
    expect command(release_text("ann 1", "15 Storm due")) == "accepted"
    send_sigterm()
    write_file("site.json", flat_site(operators: []))
    fail_on_screens_port("10")

    write_file("site.json", flat_site())
    start([])
    expect status_on("screen").manual?.flow == 15
    send_sigterm()
    expect not filed_entries().any(entry => entry.event.value is :manual_ended(_))
  })
}
