// Serves the operators. Each `STATUS` line, and each command, gets a line of JSON.
import error
import json
import logging
import net
import tasks
import server/listener
import ./engine
import ./instruction { Instruction }
import ./manual { Verdict }
import ./signing { OperatorKeys }
import ./trail { Discarded }
import ./unsigned { Tally, Unsigned }

const max_line_size = 512

const options = listener.Options {
  shutdown_timeout: 4s,
  files_per_connection: 0,
  limits: tasks.Limits { cpu: :per_slice(10s), memory: 16 << 20 },
}

// Runs until SIGTERM.
pub fn run(socket: net.Conn, keys: OperatorKeys) {
  with Unsigned = Tally.new() {
    unsigned.record_floods_during(
      () => listener.serve_on(
        socket,
        options,
        () => Net.accept(socket),
        connection => handle_connection(edit connection, keys),
        send_goodbye,
        background: () => Console.line("ready"),  // By then, SIGTERM is a clean stop.
      )
    )
  }
}

fn handle_connection(edit connection: listener.Connection, keys: OperatorKeys) {
  // There's no address once the client has gone, and its command may still be waiting then.
  sender = connection.address().map(address => "{address}") else "unknown"
  loop {
    connection.mark_idle()
    line = connection.read_line(max_line_size)
    if line == "STATUS" {
      connection.send(status_reply())
    } else if instruction.is_command(line) {
      verdict = answer_command(sender, line, keys) catch e {
        logging.error("a command may not have been saved", [
          ("sender", "{sender}"),
          ("reason", "{e}"),
        ])

        // An error would say that nothing has changed. No reply leaves that open, as a crash does.
        if e.effect is :outcome_unknown { return }
        connection.send(failure("the command can't be saved"))
        continue
      }

      connection.send("{json.object().put("verdict", verdict).finish()}\n")
      if verdict is :unsigned { return }
    } else {
      // Anything else closes the connection, since the client may be speaking some other protocol.
      return connection.send(failure("send STATUS"))
    }
  }
}

fn status_reply() -> Text {
  status = engine.status() catch _ { return failure("the saved state can't be read") }
  "{json.encode(status)}\n"
}

fn answer_command(sender: Str, line: [u8], keys: OperatorKeys) -> Verdict {
  // **A stranger can't steer the dam,** and no operator can speak for another.
  claim before engine.obey(_, heard) {
    any signing.verified(used, _) returned some(message) {
      instruction.parse(message) == heard
        and keys.get(heard.operator) is some(own)
        and identical(used, own)
    }
  }

  signed = signed_instruction(line, keys) catch _ {
    fail error.other("its signature couldn't be checked")
  }

  if signed is some(heard) { return engine.obey(sender, heard) }
  if Unsigned.admit() { unsigned.record(:unsigned(Discarded.of(sender, line))) }
  :unsigned
}

// Returns none unless the line is signed with the key of the operator that it names.
fn signed_instruction(line: [u8], keys: OperatorKeys) -> Instruction? {
  named = (try instruction.parse(line)).operator
  heard = try instruction.parse(try signing.verified(try keys.get(named), line))
  if heard.operator == named { heard } else { none }
}

fn failure(reason: Str) -> Text { "{json.object().put("error", reason).finish()}\n" }

fn send_goodbye(socket: net.Conn, reason: listener.EndReason) {
  if reason is :full { _ = Net.write(socket, failure("too many screens")) }
}
