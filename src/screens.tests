// Whatever has gone wrong, the operators aren't told of a level that the lake has long left.
import server/scenarios { move_clock, power_loss, set_disk_fault, start, wait, write_bytes }
import ./fake_gates { FakeGates, Fate, Gates, run_gates }
import ./harness { lake_at, with_server }

with scenarios, Gates = FakeGates.new()

// In some of these the controller can go on deciding.
table Trouble             | can_decide: Bool {
  nothing                 | true
  slow_gates              | true
  silent_gates            | true
  slow_disk               | true
  full_disk               | false
  failing_disk            | false
  power_cut               | false
  power_cut_and_date_lost | false
}

fn suffer(trouble: Trouble) {
  match trouble {
    :nothing => {}
    :slow_gates => Gates.set_fates([Fate { moves_for: 20_000, confirms_after: [4000] }])
    :silent_gates => Gates.set_fates([Fate { is_lost: true }])
    :slow_disk => set_disk_fault(:slow(1s))
    :full_disk => set_disk_fault(:full)
    :failing_disk => set_disk_fault(:error)
    :power_cut | :power_cut_and_date_lost => power_loss()
  }

  wait(1m)
  if trouble is :power_cut_and_date_lost { move_clock(-24h) }
  if trouble is :power_cut | :power_cut_and_date_lost { start([]) }
}

test "the screens give the lake's level when the controller is deciding, and only then" {
  trouble = each(Trouble.all)
  with_server(beside: run_gates, () => {
    lake_at(1, "101")
    wait(12s)
    lake_at(2, "102")
    suffer(trouble)

    for _ in 0..(if trouble.can_decide { 10 } else { 2 }) {
      reply = write_bytes("screen", "STATUS\n", 5s).bytes().utf8_lossy()
      if trouble.can_decide {
        expect reply.contains("The lake is at 102.000 m")
      } else {
        expect not reply.contains("The lake is at") and not reply.contains("rising")
        expect reply.contains(
          if trouble is :failing_disk { "can't be read" } else { "no decision" }
        )
      }

      wait(3s)
    }
  })
}
