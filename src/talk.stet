// Handles one TCP connection. A write gets its reply only once it's on disk.
import cores
import error
import net
import server/listener
import server/rules
import server/saved_state
import server/slots
import ./access { Client }
import ./excerpt
import ./network { Site }
import ./protocol { Command }
import ./rejection { Rejection }
import ./replies
import ./state { database }
import ./survey
import ./weighing { Criteria }

const max_line_size = 4_096
const max_surveys_at_once = 2       // Each takes memory in proportion to the whole network.
const max_diagnoses_per_client = 2  // So does each reply, until it has been read.

pub const options: listener.Options = listener.Options {
  idle_timeout: 5m,
  request_read_timeout: 30s,
  shutdown_timeout: 4s,
}

pub fn handle_connection(
  edit connection: listener.Connection,
  tokens: access.Tokens,
  criteria: Criteria,
) {
  connection.mark_idle()
  first_line = connection.read_line(max_line_size)
  client = access.sign_in(
    connection.socket,
    protocol.parse_sign_in(first_line),
    tokens,
  ) catch reason {
    return connection.send("ERR {reason.name}\n")
  }

  connection.send("OK\n")
  loop {
    connection.mark_idle()  // A shutdown doesn't wait for a connection that is between requests.
    line = connection.read_line(max_line_size)
    respond(edit connection, client, protocol.parse_command(line, Clock.now()), criteria) catch e {
      match e {
        // The client may be speaking another protocol, so its later lines mustn't run as commands.
        Rejection(:unknown_command) => return connection.send("ERR unknown_command\n")
        Rejection(reason) => connection.send("ERR {reason.name}\n")
        error.Error(failure) => {
          Log.line("can't save a route: {failure}")
          connection.send("ERR try_again\n")
        }
        listener.EndReason(reason) => fail reason
      }
    }
  }
}

fn respond(
  edit connection: listener.Connection,
  client: Client,
  command: Command,
  criteria: Criteria,
) {
  if command is not :diagnose(_, _) {
    return connection.send(run(client, command, criteria) + "\n")
  }

  connection.flush()  // The replies to earlier commands needn't wait for this one.

  // A client who stops reading holds up only its own diagnoses.
  key = "{if client.is_on_team { "team" } else { "reader" }} {client.name}"
  slots.run_when_free(key, () => max_diagnoses_per_client, 30s, () => {
    connection.send(run(client, command, criteria) + "\n")
  }) else fail Rejection.try_again
}

fn run(client: Client, command: Command, criteria: Criteria) -> Text {
  claim if not client.is_on_team { saved_state.Database.change never called }
  claim if succeeds and command is :change_route(_, _) | :cancel_change(_, _) {
    saved_state.Database.change returned _
  }

  match command {
    :change_route(pair, change) => {
      if not client.is_on_team { fail Rejection.forbidden }
      database.change(rules.no_caller(), (state, _) => state.change_route(pair, change))
      Log.line("{client.name} changed the route of {pair.words()}, from {change.since} on")
      "OK"
    }
    :cancel_change(pair, since) => {
      if not client.is_on_team { fail Rejection.forbidden }

      // `tx.now` is in whole milliseconds, so a change may have taken effect since then.
      database.change(
        rules.no_caller(),
        (state, tx) => state.cancel_change(pair, since, max(tx.now, Clock.now())),
      )
      Log.line("{client.name} canceled the change to the route of {pair.words()} at {since}")
      "OK"
    }
    :list_routes(pair) => replies.of_history(database.state().history(pair))
    :diagnose(site, window) => diagnose(site, window, criteria) else fail Rejection.try_again
  }
}

// Reports are still collected while this runs. Returns none if the server is too busy.
fn diagnose(site: Site?, window: Duration, criteria: Criteria) -> Text? {
  try slots.run_when_free("survey", () => max_surveys_at_once, 30s, () => {
    (state, now) = (database.state(), Clock.now())
    cores.compute(() => {
      var found = survey.of(state, now, window, criteria)
      if site is some(name) { found = excerpt.of(found, state, now, name) }
      replies.of_survey(found)
    })
  })
}

pub fn send_goodbye(socket: net.Conn, reason: listener.EndReason) {
  match reason {
    :full => _ = Net.write(socket, "ERR try_again\n")
    :too_long => _ = Net.write(socket, "ERR line_too_long\n")
    :draining | :idle | :stopped(_) | :closed | :aborted => {}
  }
}
