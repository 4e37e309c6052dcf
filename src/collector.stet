// Takes reports from agents, one in each datagram. A report is confirmed once it's on disk, and an
// agent sends it again until then.
import error
import keys
import net
import tasks
import server/rules
import server/saved_state
import ./protocol
import ./rejection { Rejection }
import ./reports { Report }
import ./signatures { Signed }
import ./state { database }

const max_datagram_size = 512

// No signed report is this short. A reply to anything shorter could be used to flood a third party.
const min_datagram_size = 64

data Datagram { sender: net.Peer, bytes: List<u8> }

// Runs until it's canceled. If the socket fails, it ends the program.
pub fn serve(socket: net.Socket, key: keys.Key) {
  tasks.workers<Datagram>(
    limits: tasks.request_limits,
    () => next_datagram(socket),
    datagram => handle_datagram(socket, key, datagram),
  )

  if not tasks.is_canceled() {
    Log.line("the socket for reports has failed")
    tasks.quit(1)
  }
}

fn next_datagram(socket: net.Socket) -> tasks.Next<Datagram> {
  var bytes = List<u8>()
  match Udp.receive(socket, edit bytes, max_datagram_size) {
    :ok(_, sender) => :ok(Datagram { sender, bytes })
    :refused | :timed_out => :not_yet
    :closed | :canceled | :malformed => :done
  }
}

fn handle_datagram(socket: net.Socket, key: keys.Key, datagram: Datagram) {
  // Reply only to reports. Two servers that replied to each other's errors would never stop.
  if datagram.bytes.size < min_datagram_size or not datagram.bytes.starts_with("REPORT ") { return }

  reply = respond(authenticate(key, datagram.bytes)) catch reason { "ERR {reason.name}" }
  _ = Udp.reply(socket, datagram.sender, "{reply}\n")  // If this is lost, the agent asks again.
}

fn authenticate(key: keys.Key, datagram: [u8]) -> Signed fails Rejection {
  signed = signatures.verify(key, datagram) catch failure {
    Log.line("can't check a signature: {failure}")
    fail Rejection.try_again
  }

  signed else fail Rejection.bad_signature
}

// The reply names the report, since an agent may be waiting to hear about several.
fn respond(signed: Signed) -> Text fails Rejection {
  claim before save(saved) {
    any protocol.parse_report(message) returned parsed {
      message == signed.message and parsed == saved
    }
  }

  claim if succeeds and result.starts_with("OK") { saved_state.Database.change returned _ }

  report = protocol.parse_report(signed.message)
  subject = "{report.pair.words()} {report.span.start}"
  save(report) catch reason { return "ERR {reason.name} {subject}" }
  "OK {subject}"
}

fn save(report: Report) fails Rejection {
  database.change(
    rules.no_caller(),
    (state, tx) => state.add_report(report, tx.now),
  ) catch error.Error(failure) {
    Log.line("can't save a report: {failure}")
    fail Rejection.try_again
  }
}
