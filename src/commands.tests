// How the real server answers the operators' commands.
import json
import tasks
import server/scenarios { power_loss, send_sigterm, set_disk_fault, start, wait, write_bytes }
import ./example { flat_site, site_listing }
import ./fake_gates { FakeGates, Gates, run_gates, with_dam }
import ./harness {
  command, filed_commands, gate_key, key_of, release_text, restart, signed, signed_line,
  station_key, status_on, time_in, with_server,
}
import ./manual { Verdict }
import ./status { Status }
import ./trail { Commanded }

with scenarios, Gates = FakeGates.new()

test "a refused command uses up its number, is in the trail, and moves nothing" {
  with_server(site: site_listing(), beside: run_gates, () => {
    commands: List<(Text, Verdict)> = [
      (release_text("ann 1", "4.999 Too little"), :bad_flow),
      (release_text("ann 2", "150.001 Too much"), :bad_flow),
      ("RELEASE ann 3 {time_in(-2m)} {time_in(1h)} 20 Too late", :bad_time),
      (release_text("ann 4", "20 Too long", lasts: 73h), :bad_time),
      (release_text("ann 5", "20 Over already", lasts: -1s), :bad_time),
      (release_text("ann 6", "20"), :malformed),
      (release_text("ann 6", "20 Sound"), :old_number),
    ]
    for (text, verdict) in commands { expect command(text) == verdict.name }

    wait(30s)
    expect filed_commands() == commands.map(((text, verdict)) => Commanded {
      sender: "127.0.0.1",
      operator: "ann",
      text,
      verdict,
    })

    expect Gates.all_moves().size == 1
  })
}

test "a number stays used up while its operator is left out, even the highest there is" {
  with_dam(flat_site(), () => {
    expect command(release_text("ann 18446744073709551615", "999 Too much")) == "bad_flow"
    restart(flat_site(operators: []))
    restart(flat_site())
    expect command(release_text("ann 2", "20 Storm due"), "listed") == "old_number"
  })
}

test "a command that isn't signed by the operator it names closes the connection" {
  with_server(site: site_listing(), () => {
    anns = release_text("ann 9", "20 Storm due")
    for i, line in [
      signed(anns, key_of("bob")),
      signed(anns, station_key),
      signed(anns, gate_key),
      signed(anns, key_of("ann")).replace(" 20 ", " 90 "),
      signed(anns.replace("ann", "eve"), key_of("eve")),
      signed(anns.replace("ann", "eve"), key_of("ann")),
      signed("RELEASE", key_of("ann")),
      anns,
      "AUTO",
    ] {
      reply = write_bytes("stranger {i}", "{line}\nSTATUS\n", 1s)
      expect reply.bytes() == `{"verdict":"unsigned"}` + "\n" and reply.is_closed()
    }

    expect command(release_text("ann 1", "20 Storm due")) == "accepted"
  })
}

test "a command may have 512 bytes, with its signature" {
  with_server(site: site_listing(), () => {
    longest = release_text("ann 1", "20 Storm").pad_end(512 - 65, '!')
    reply = write_bytes("long", signed_line("{longest}!"), 1s)
    expect reply.bytes().is_empty() and reply.is_closed()
    expect command(longest) == "accepted"
    send_sigterm()
    expect filed_commands().map(commanded => commanded.text) == [longest]
  })
}

test "a line may end with a carriage return too, and a minute's silence closes the connection" {
  with_dam(flat_site(), () => {
    longest = signed(release_text("ann 1", "20 Storm").pad_end(512 - 65, '!'), key_of("ann"))
    expect longest.size == 512
    expect write_bytes("desk", "{longest}\r\n", 1s).bytes() == `{"verdict":"accepted"}` + "\n"
    status = json.decode<Status>(write_bytes("desk", "STATUS\r\n", 1s).bytes())
    expect status.manual?.flow == 20
    expect not write_bytes("desk", "", 59s).is_closed()
    expect write_bytes("desk", "", 2s).is_closed()
  })
}

test "of commands that arrive together, only one of each number counts" {
  with_server(site: site_listing(), () => {
    set_disk_fault(:slow(300ms))
    verdicts = simulate(only: [], () => tasks.map_index(6, i => {
      command(release_text("{["ann", "bob"][i % 2]} 7", "{20 + i} Storm due"), "desk {i}")
    }))

    expect verdicts.count(verdict => verdict == "old_number") == 4
    set_disk_fault(:ok)
    send_sigterm()
    for operator in ["ann", "bob"] {
      expect filed_commands().filter(each => each.operator == operator).map(each => each.verdict)
        == [:accepted, :old_number, :old_number]
    }
  })
}

test "a command that can't be saved gets an error, and changes nothing" {
  with_server(site: site_listing(), beside: run_gates, () => {
    set_disk_fault(each(:full, :error))
    reply = command(release_text("ann 1", "20 Storm due"))
    expect reply == `{"error":"the command can't be saved"}` + "\n"
    wait(5s)
    set_disk_fault(:ok)
    wait(40s)
    expect Gates.all_moves().size == 1 and filed_commands().is_empty()
    expect command(release_text("ann 1", "20 Storm due")) == "accepted"
  })
}

test "if the disk fails just as a command is written, the reply doesn't say that nothing changed" {
  with_server(site: site_listing(), beside: run_gates, () => {
    wait(3s)
    set_disk_fault(:error_after(1))
    text = release_text("ann 1", "20 Storm due")
    reply = write_bytes("desk", signed_line(text), 20s)
    expect reply.bytes().is_empty() and reply.is_closed()
    set_disk_fault(:ok)
    wait(10s)
    expect command(text, "again") == "old_number"
  })
}

test "whatever fails, a verdict is in the trail, and a command that got an error isn't" {
  set_time_limit(120s)
  with_server(site: site_listing(), () => {
    texts = [release_text("ann 1", "20 Storm due"), "AUTO bob 1 {time_in(0s)} Storm passed"]
    replies = simulate(() => texts.map(text => command(text, text[..4])))
    wait(10s)
    power_loss()
    start([])
    wait(2s)

    filed = filed_commands()
    for i, reply in replies {
      verdicts = filed.filter(each => each.text == texts[i]).map(each => Text(each.verdict.name))
      if reply.contains("error") {
        expect verdicts.is_empty()
      } else if not reply.is_empty() {
        expect verdicts == [reply]
      }
    }

    last = filed.last_where(each => each.verdict is :accepted)
    expect (status_on().manual is not none) == (last?.text == texts[0])
  })
}
