// Takes the stations' datagrams off the socket, and has each one judged.
import logging
import net
import server/state_machine
import ./report
import ./state { Engine }

const max_datagram_size = 65_535

// Runs until it's canceled.
pub fn run(socket: net.Socket) {
  loop {
    var datagram = List<u8>()
    :ok(_, _) = Udp.receive(socket, edit datagram, max_datagram_size) else return
    received = report.parse(datagram) else {
      logging.warn("not a report")
      continue
    }

    answer = state_machine.execute(Engine, :receive(received, Clock.now())) catch _ {
      logging.error("a report couldn't be saved", [("station", "{received.station}")])
      continue
    }

    verdict = answer else panic("a report gets a verdict")
    logging.info("report", [("station", "{received.station}"), ("verdict", "{verdict}")])
  }
}
