// What the server does when its saved state has been lost, or put back from a backup.
import server/scenarios {
  checkpoint, move_clock, program_is_running, read_file, read_file_bytes, remove_file, run_command,
  send_sigterm, start, wait, write_file,
}
import ./example { flat_site }
import ./fake_gates { FakeGates, Gates, run_gates }
import ./harness { arguments, environment, lake_at, send, trail_lines, with_new_site, with_server }

with scenarios, Gates = FakeGates.new()

const state_files: List<Text> = ["data/state/state_machine.0", "data/state/state_machine.1"]

test "the server doesn't begin again from --initial-outflow beside a trail of later orders" {
  with_server(beside: run_gates, () => {
    lake_at(1, "101")
    wait(25s)
    send_sigterm()
    filed = trail_lines()
    for path in state_files { remove_file(path) }

    since = checkpoint()
    start([])
    wait(2s)
    expect trail_lines() == filed
    expect since.exit_codes() == [4] and since.was_logged("older than the trail")
  })
}

test "with DATA_THERE, a missing data folder isn't taken for a first start" {
  with_new_site(flat_site(), variables: environment + ["DATA_THERE=1"], beside: run_gates, () => {
    outcome = run_command(each(Text(arguments), "{arguments} --initial-outflow 10"))
    expect outcome.exit_code == 2 and outcome.stderr.contains("DATA_THERE")
    wait(2s)
    expect Gates.received_count() == 0
  })
}

test "a trail that can't be read doesn't keep the server from resuming" {
  with_server(beside: run_gates, () => {
    send_sigterm()
    write_file("data/trail/2027-02-28.jsonl/in the way", "")
    since = checkpoint()
    start([])
    expect program_is_running() and since.was_logged("can't be checked against the trail")
  })
}

type Backup = List<List<u8>>

fn back_up() -> Backup {
  state_files.map(path => read_file_bytes(path) else panic("it's saved"))
}

fn restore(backup: Backup) {
  for i, path in state_files { write_file(path, backup[i]) }
}

// What may happen in one run of the server. A crash's damage is added once that has ended.
table Episode {
  quiet
  orders
  a_day_forward
  a_day_back
  a_broken_line
}

fn play(episode: Episode, sequence: Int) {
  match episode {
    :quiet | :a_broken_line => {}
    :orders => {
      lake_at(sequence, "101")
      wait(25s)
    }
    :a_day_forward => move_clock(24h)
    :a_day_back => move_clock(-24h)
  }

  _ = send("the last entry of this run")
  send_sigterm()
  if episode is :a_broken_line {
    for day in days {
      path = "data/trail/{day}.jsonl"
      if read_file(path) is some(text) { write_file(path, text + `{"event":"` + "x".repeat(9000)) }
    }
  }
}

const days: List<Text> = ["2027-02-27", "2027-02-28", "2027-03-01", "2027-03-02", "2027-03-03"]

fn whole_trail() -> List<Text> { days.flat_map(day => trail_lines(day)) }

test "the server runs on the newest state, and on no older one, however the trail ends" {
  episodes = [each(Episode.all), each(Episode.all)]
  with_server(beside: run_gates, () => {
    send_sigterm()
    var older = List<Backup>()
    for i, episode in episodes {
      older.push(back_up())
      start([])
      play(episode, i)
    }

    (newest, filed, moves) = (back_up(), whole_trail(), Gates.all_moves())

    // Trying again, as a supervisor does, doesn't help an old state to catch up.
    for backup in older {
      restore(backup)
      for _ in 0..3 {
        since = checkpoint()
        start([])
        wait(2s)
        expect since.exit_codes() == [4] and whole_trail() == filed
      }
    }

    expect Gates.all_moves() == moves
    restore(newest)
    start([])
    wait(2s)
    expect program_is_running() and whole_trail().size > filed.size
  })
}

const readme: Str = embed "../README.md"

// The gates obey any signed order with a high enough number, so once their count is reset, only a
// new key tells the old orders from the new.
test "README.md's steps for lost data change the gates' key before they reset the count" {
  section = readme.cut_text("## Lost data").1 else panic("the refusals point to it")
  steps = section.cut_text("\n## ").0.lines().filter(line => line.get(1) == '.')
  reset =
    steps.find_where(step => step.contains("Reset the gates' count")) else panic("it's a step")
  expect steps[..reset].any(step => step.contains("new `GATE_KEY`"))
}
