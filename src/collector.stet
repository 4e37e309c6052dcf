// Takes reports from agents, one in each datagram. A report is confirmed once it's on disk, and an
// agent sends it again until then.
import error
import net
import tasks
import server/rules
import ./protocol
import ./rejection { Rejection }
import ./reports { Report }
import ./state { database }

const max_datagram_size = 512

data Datagram { sender: net.Peer, bytes: List<u8> }

// Runs until it's canceled. If the socket fails, it ends the program.
pub fn serve(socket: net.Socket) {
  tasks.workers<Datagram>(
    limits: tasks.request_limits,
    () => next_datagram(socket),
    datagram => handle_datagram(socket, datagram),
  )

  if not tasks.is_canceled() {
    Log.line("the socket for reports has failed")
    tasks.quit(1)
  }
}

fn next_datagram(socket: net.Socket) -> tasks.Next<Datagram> {
  var bytes = List<u8>()
  match Udp.receive(socket, edit bytes, max_datagram_size) {
    :ok(_, sender) => :ok(Datagram { sender, bytes })
    :refused | :timed_out => :not_yet
    :closed | :canceled | :malformed => :done
  }
}

fn handle_datagram(socket: net.Socket, datagram: Datagram) {
  // Reply only to reports. Two servers that replied to each other's errors would never stop.
  if not datagram.bytes.starts_with("REPORT ") { return }

  reply = respond(datagram.bytes) catch reason { "ERR {reason.name}" }
  _ = Udp.reply(socket, datagram.sender, "{reply}\n")  // If this is lost, the agent asks again.
}

// The reply names the report, since an agent may be waiting to hear about several.
fn respond(message: [u8]) -> Text fails Rejection {
  report = protocol.parse_report(message)
  subject = "{report.pair.words()} {report.span.start}"
  save(report) catch reason { return "ERR {reason.name} {subject}" }
  "OK {subject}"
}

fn save(report: Report) fails Rejection {
  database.change(
    rules.no_caller(),
    (state, tx) => state.add_report(report, tx.now),
  ) catch error.Error(failure) {
    Log.line("can't save a report: {failure}")
    fail Rejection.try_again
  }
}
