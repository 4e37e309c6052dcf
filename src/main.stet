// lossy-link --listen HOST:PORT --reports HOST:PORT [--data DIR] [--tolerance PERCENT]
//   [--margin N] [--recent MINUTES]
//
// Collects probe results, and works out which links could explain their losses.
// REPORT_KEY has the key that agents sign their reports with. TEAM_TOKENS and READER_TOKENS
// have the tokens that clients sign in with.
import cli
import keys
import net
import system
import tasks
import server/listener
import server/saved_state
import ./access
import ./collector
import ./expiry
import ./reports { Tolerance }
import ./signatures
import ./state { database }
import ./talk
import ./weighing { Criteria, Margin, Minutes }

// Routes and reports have one way in each. `run` refuses a client who isn't on the team, and
// `respond` needs a message whose signature was checked.
claim never uses state.State.change_route except [talk.run]
claim never uses state.State.cancel_change except [talk.run]
claim never uses state.State.add_report except [collector.respond]
claim never uses saved_state.Database.change except [talk.run, collector.respond, expiry.sweep]

data Options is cli.Cli {
  listen: net.Address,       // where the team and readers connect, over TCP
  reports: net.Address,      // where agents send reports, over UDP
  data: cli.File?,           // the folder to save in (data by default)
  tolerance: Tolerance = 1,  // the percentage of loss that probes are weighed against
  margin: Margin = 2,        // how firm the evidence has to be
  recent: Minutes = 5,       // for how many minutes a report is recent
}

fn serve(options: Options, report_key: keys.Key, tokens: access.Tokens) {
  expiry.run_once()  // What expired while the server was down mustn't take the room for new data.
  socket = net.listen_udp(options.reports.host, options.reports.port)
  address = options.listen
  criteria = Criteria {
    tolerance: options.tolerance,
    margin: options.margin,
    recent: options.recent,
  }

  has_listened = listener.serve(
    address.host,
    address.port,
    talk.options,
    port => Console.line("listening on {address.line_with_port(port)}"),
    connection => talk.handle_connection(edit connection, tokens, criteria),
    talk.send_goodbye,
    background: () => {
      _ = tasks.all(() => collector.serve(socket, report_key), expiry.run)
    },
  )
  if not has_listened { tasks.quit(1) }
}

// The exit code is 2 for a bad setting, 3 if the data is in use, 4 if it's damaged, and 1 for any
// other failure.
fn main() {
  system.private_file_modes()  // so that this machine's other users can't read what it saves
  options = cli.read<Options>("lossy-link")
  report_key = signatures.key_from_env()
  tokens = access.tokens_from_env()
  data: Path = options.data?.path() else "data"
  with saved_state.Store = database.open_in(data, saved_state.Options {}) {
    database.upkeep().run(() => serve(options, report_key, tokens))
  }
}
