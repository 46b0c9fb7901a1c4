// What the server does when its saved state has been lost, or put back from a backup.
import server/scenarios { checkpoint, remove_file, send_sigterm, start, wait }
import ./fake_gates { FakeGates, Gates, run_gates }
import ./harness { report_level, trail_lines, with_server }

with scenarios, Gates = FakeGates.new()

const state_files: List<Text> = ["data/state/state_machine.0", "data/state/state_machine.1"]

test "the server doesn't begin again from --initial-outflow beside a trail of later orders" {
  with_server(beside: run_gates, () => {
    report_level(1, "101")
    wait(25s)
    send_sigterm()
    filed = trail_lines()
    for path in state_files { remove_file(path) }

    since = checkpoint()
    start([])
    wait(2s)
    expect trail_lines() == filed
    expect since.exit_codes() == [4] and since.was_logged("older than the trail")
  })
}
