// Takes the stations' datagrams off the socket, and has each one judged and recorded.
import error
import keys { Key }
import logging
import net
import tasks
import ./engine
import ./report
import ./signing
import ./state { Action }
import ./trail { Discarded }
import ./unsigned { Tally, Unsigned }

const max_datagram_size = 65_535
const max_batch_size = 1000

data Datagram { sender: Text, bytes: List<u8> }

// Runs until it's canceled, and then still records what it has taken off the socket.
pub fn run(socket: net.Socket, key: Key) {
  // No datagram can do more than be judged as a report, or be recorded as something that isn't one.
  claim before engine.execute_all(actions) {
    every action in actions {
      action is :receive(_, _) | :record(:malformed(_) | :unsigned(_) | :flood(_))
    }
  }

  with Unsigned = Tally.new() {
    unsigned.record_floods_during(
      () => while not tasks.is_canceled() {
        batch = next_batch(socket)
        as_cleanup(() => record_batch(batch, key))
      }
    )
  }
}

fn record_batch(batch: [Datagram], key: Key) {
  // **A stranger can't steer the dam.** Only what was signed is judged as a report.
  claim before engine.execute_all(actions) {
    every action in actions {
      if action is :receive(_, heard) {
        any signing.verified(used, _) returned some(message) {
          identical(used, key) and report.parse(message) == heard
        }
      }
    }
  }

  var actions = List<Action>()
  for datagram in batch {
    message = signing.verified(key, datagram.bytes) catch e {
      logging.error("a signature couldn't be checked", [
        ("sender", "{datagram.sender}"),
        ("reason", "{e}"),
      ])
      continue
    }

    if message is some(signed) {
      actions.push(action_for(datagram.sender, signed))
    } else if Unsigned.admit() {
      actions.push(:record(:unsigned(Discarded.of(datagram.sender, datagram.bytes))))
    }
  }

  if not actions.is_empty() { engine.execute_all(actions) }
}

// Waits for a datagram, and adds those that are queued behind it, so that they share a disk sync.
fn next_batch(socket: net.Socket) -> List<Datagram> {
  var bytes = List<u8>(), batch = List<Datagram>()
  match Udp.receive(socket, edit bytes, max_datagram_size) {
    :ok(_, sender) => batch.push(Datagram.new(sender, bytes))
    :timed_out | :canceled | :refused => return batch
    :closed | :malformed => fail error.other("the stations' socket failed")
  }

  while batch.size < max_batch_size {
    bytes.clear()
    :ok(_, sender) = Udp.receive_now(socket, edit bytes, max_datagram_size) else break
    batch.push(Datagram.new(sender, bytes))
  }

  batch
}

fn Datagram.new(sender: net.Peer, bytes: [u8]) -> Datagram {
  address = sender.endpoint() else panic("a sender over IP has an address")
  Datagram { sender: "{address}", bytes: copy bytes }
}

fn action_for(sender: Str, message: [u8]) -> Action {
  parsed = report.parse(message) else return :record(:malformed(Discarded.of(sender, message)))
  :receive(sender, parsed)
}
