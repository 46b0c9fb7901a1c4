// Serves the operators' screens, which can only read. Each `STATUS` line gets a line of JSON.
import json
import net
import tasks
import server/listener
import ./engine

const max_line_size = 256

const options = listener.Options {
  shutdown_timeout: 4s,
  files_per_connection: 0,
  limits: tasks.Limits { cpu: :per_slice(10s), memory: 16 << 20 },
}

// Runs until SIGTERM. Returns false if it couldn't listen.
pub fn run(address: net.Address) -> Bool {
  listener.serve(
    address.host,
    address.port,
    options,
    _ => Console.line("ready"),
    connection => handle_connection(edit connection),
    send_goodbye,
  )
}

fn handle_connection(edit connection: listener.Connection) {
  loop {
    connection.mark_idle()

    // Anything else closes the connection, since the client may be speaking some other protocol.
    if connection.read_line(max_line_size) != "STATUS" {
      return connection.send(failure("send STATUS"))
    }

    status = engine.status() catch _ {
      connection.send(failure("the saved state can't be read"))
      continue
    }

    connection.send("{json.encode(status)}\n")
  }
}

fn failure(reason: Str) -> Text { "{json.object().put("error", reason).finish()}\n" }

fn send_goodbye(socket: net.Conn, reason: listener.EndReason) {
  if reason is :full { _ = Net.write(socket, failure("too many screens")) }
}
