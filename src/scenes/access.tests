// Signing in, and what a reader or a stranger may do.
import server/scenarios { checkpoint, write_bytes }
import ./helpers {
  add_route, agents_key, at, between, expect_listing, expect_routes, reader_token, report, send,
  send_datagram, sign, sign_in, team_token, with_server,
}

with scenarios

// What a reader and a stranger are told, when the team has this token and the agents this key.
fn replies_to_outsiders(token: Str, key: Str) -> List<Text> {
  scenarios.kill()
  scenarios.start(["TEAM_TOKENS=ann:{token}", "REPORT_KEY={key}"])
  since = checkpoint()
  message = report("nyc lon", between("11:58", "11:59"), 10, 100)
  sign_in("team-{key}", token)
  expect send("team-{key}", "ROUTE nyc lon {at("11:00")} a") == "OK"
  expect send_datagram("agent", sign(message, key)).starts_with("OK")

  var replies = [message, sign(message, "the-key-of-a-stranger")].map(
    forgery => send_datagram("stranger", forgery)
  )
  for line in ["DIAGNOSE", "AUTH", "AUTH ann", "AUTH {team_token.first_bytes(20)}"] {
    replies.push(send("{line}-{key}", line))
  }

  for line in [
    "AUTH {reader_token}",
    "WITHDRAW nyc lon now",
    "ROUTES nyc lon",
    "DIAGNOSE",
    "SITE nyc",
    "HELP",
  ] {
    replies.push(send("reader-{key}", line))
  }

  expect not since.was_logged(token) and not since.was_logged(key)
  replies
}

test "a client who doesn't sign in is cut off" {
  with_server(() => {
    for (first_line, expected) in [
      ("ROUTES nyc lon", "ERR sign_in_first\n"),
      ("SITE nyc", "ERR sign_in_first\n"),
      ("AUTH", "ERR sign_in_first\n"),
      ("AUTH ann", "ERR bad_token\n"),
      ("AUTH {agents_key}", "ERR bad_token\n"),
    ] {
      reply = write_bytes(first_line, "{first_line}\nROUTE nyc lon now a\n", 1s)
      expect reply.bytes() == expected and reply.is_closed()
    }

    expect_routes("nyc lon", [])
  })
}

test "a reader can see routes, but not change them" {
  with_server(() => {
    add_route("nyc lon", at("11:00"), "a")
    sign_in("reader", reader_token)
    expect send("reader", "ROUTE nyc lon now b") == "ERR forbidden"
    expect send("reader", "WITHDRAW nyc lon now") == "ERR forbidden"
    expect_listing("reader", "ROUTES nyc lon", ["route {at("11:00")} a"])
  })
}

test "no reply to an outsider depends on the team's token or the agents' key" {
  with_server(() => {
    replies = replies_to_outsiders(team_token, agents_key)
    expect not replies.has("")
    expect replies
      == replies_to_outsiders("another-token-for-the-team", "another-key-for-the-agents")
  })
}
