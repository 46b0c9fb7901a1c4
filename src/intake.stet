// Takes the stations' datagrams off the socket, and has each one judged and recorded.
import net
import ./engine
import ./report
import ./state { Action }
import ./trail { Discarded }

const max_datagram_size = 65_535
const max_batch_size = 1000
const excerpt_size = 200

data Datagram { sender: Text, bytes: List<u8> }

// Runs until it's canceled.
pub fn run(socket: net.Socket) {
  while next_batch(socket) is some(batch) { engine.execute_all(batch.map(action_for)) }
}

// Waits for a datagram, and adds those that are queued behind it, so that they share a disk sync.
fn next_batch(socket: net.Socket) -> List<Datagram>? {
  var bytes = List<u8>()
  :ok(_, first_sender) = Udp.receive(socket, edit bytes, max_datagram_size) else return none
  var batch: List<Datagram> = [Datagram.new(first_sender, bytes)]
  while batch.size < max_batch_size {
    bytes.clear()
    :ok(_, sender) = Udp.receive_now(socket, edit bytes, max_datagram_size) else break
    batch.push(Datagram.new(sender, bytes))
  }

  batch
}

fn Datagram.new(sender: net.Peer, bytes: [u8]) -> Datagram {
  address = sender.endpoint() else panic("a sender over IP has an address")
  Datagram { sender: "{address}", bytes: copy bytes }
}

fn action_for(datagram: Datagram) -> Action {
  if report.parse(datagram.bytes) is some(parsed) { return :receive(datagram.sender, parsed) }
  begins = datagram.bytes.first_items(excerpt_size).utf8_lossy()
  :discard(Discarded { sender: datagram.sender, begins })
}
