// A release ends at its UNTIL, and never comes back.
import server/scenarios { kill, move_clock, power_loss, set_disk_fault, start, wait }
import ./example { site_listing }
import ./fake_gates { FakeGates, Gates, run_gates }
import ./harness { command, filed_entries, release_text, status_on, with_server }

with scenarios, Gates = FakeGates.new()

// Nothing else is saved for an hour at a time.
fn quiet_site() -> Text {
  site_listing().replace(`"interval_seconds": 10`, `"interval_seconds": 3600`)
}

fn expiries() -> List<Moment> {
  filed_entries().filter_map(entry => match entry.event.value {
    :manual_ended(ended) if ended.cause is :expired => entry.at
    else => none
  })
}

test "a release's end is in the trail at its UNTIL, however long the interval is" {
  with_server(site: quiet_site(), beside: run_gates, () => {
    expect command(release_text("ann 1", "20 Storm due", lasts: 5s)) == "accepted"
    expect command(release_text("bob 1", "20 For longer", lasts: 25_300ms)) == "accepted"
    until = (status_on().manual else panic("it's in force")).until
    wait(30s)
    expect expiries() is [at] and until <= at < until + 10ms
  })
}

table Witness {
  a_screen
  the_clock
  the_clock_on_a_full_disk
  the_clock_on_a_failing_disk
  a_start
}

test "however its UNTIL was seen to pass, setting the date back doesn't bring a release back" {
  witness = each(Witness.all)
  with_server(site: quiet_site(), beside: run_gates, () => {
    text = release_text("ann 1", "20 Storm due", lasts: 10m)
    expect command(text) == "accepted"
    wait(2s)
    if witness is :the_clock_on_a_full_disk { set_disk_fault(:full) }
    if witness is :the_clock_on_a_failing_disk { set_disk_fault(:error) }
    if witness is :a_start { kill() }

    move_clock(10m)
    match witness {
      :a_screen => expect status_on().manual is none
      :a_start => start([])
      else => wait(15s)
    }

    move_clock(-10m)
    set_disk_fault(:ok)
    if witness is :the_clock_on_a_full_disk | :the_clock_on_a_failing_disk { wait(10s) }
    power_loss()
    start([])
    expect command(text, "replay") == "old_number" and status_on("replay").manual is none
    wait(2s)
    expect expiries().size == 1
  })
}
