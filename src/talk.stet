// Handles one TCP connection. A write gets its reply only once it's on disk.
import error
import net
import server/listener
import server/rules
import server/saved_state
import ./access { Client }
import ./protocol { Command }
import ./rejection { Rejection }
import ./replies
import ./state { database }

const max_line_size = 4_096

pub const options: listener.Options = listener.Options {
  idle_timeout: 5m,
  request_read_timeout: 30s,
  shutdown_timeout: 4s,
}

pub fn handle_connection(edit connection: listener.Connection, tokens: access.Tokens) {
  connection.mark_idle()
  first_line = connection.read_line(max_line_size)
  client = access.sign_in(
    connection.socket,
    protocol.parse_sign_in(first_line),
    tokens,
  ) catch reason {
    return connection.send("ERR {reason.name}\n")
  }

  connection.send("OK\n")
  loop {
    connection.mark_idle()  // A shutdown doesn't wait for a connection that is between requests.
    line = connection.read_line(max_line_size)
    reply = run(client, protocol.parse_command(line, Clock.now())) catch e {
      match e {
        // The client may be speaking another protocol, so its later lines mustn't run as commands.
        Rejection(:unknown_command) => return connection.send("ERR unknown_command\n")
        Rejection(reason) => "ERR {reason.name}"
        error.Error(failure) => {
          Log.line("can't save a route: {failure}")
          "ERR try_again"
        }
      }
    }

    connection.send("{reply}\n")
  }
}

fn run(client: Client, command: Command) -> Text {
  claim if not client.is_on_team { saved_state.Database.change never called }

  match command {
    :change_route(pair, change) => {
      if not client.is_on_team { fail Rejection.forbidden }
      database.change(rules.no_caller(), (state, _) => state.change_route(pair, change))
      Log.line("{client.name} changed the route of {pair.words()}, from {change.since} on")
      "OK"
    }
    :list_routes(pair) => replies.of_history(database.state().history(pair))
  }
}

pub fn send_goodbye(socket: net.Conn, reason: listener.EndReason) {
  match reason {
    :full => _ = Net.write(socket, "ERR try_again\n")
    :too_long => _ = Net.write(socket, "ERR line_too_long\n")
    :draining | :idle | :stopped(_) | :closed | :aborted => {}
  }
}
