// How lines are read, and what a client who is slow or silent can hold up.
import server/scenarios { checkpoint, send_sigterm, wait, write_bytes }
import ./helpers {
  add_route, at, expect_listing, expect_routes, reader_token, reconnect, send, sign_in, with_server,
}

with scenarios

// One reader sends each command on a connection of its own, and leaves the replies unread. Each
// command has to ask for the whole diagnosis, as `SITE hub` does.
fn expect_two_unread_replies_at_most(commands: [Str]) {
  with_server(() => {
    // This network's diagnosis is too large to be sent unless the client reads it.
    for pair in 0..100 {
      links = List.filled_by(32, i => "{pair}-{i}".pad_end(64, '_'))
      add_route("hub site-{pair}", at("11:00"), links.join(" "))
    }

    diagnosis = send("team", "DIAGNOSE")
    stalled = List.filled_by(commands.size, i => "reader-{i}")
    for name in stalled { sign_in(name, reader_token) }
    for i, name in stalled { _ = write_bytes(name, "{commands[i]}\n", 0s) }
    expect send("team", commands[0]) == diagnosis

    wait(40s)
    replies = stalled.map(name => copy write_bytes(name, "", 1s).bytes().utf8_lossy().trim_end())
    expect replies.count(reply => reply == diagnosis) == 2
    expect replies.count(reply => reply == "ERR try_again") == stalled.size - 2
    for i, name in stalled { expect send(name, commands[i]) == diagnosis }
  })
}

test "a line may have extra spaces, end in CRLF and take 4,096 bytes, but no more" {
  with_server(() => {
    expect send("team", "ROUTE  a   b now x\r") == "OK"
    listed = send("team", "ROUTES a b".pad_end(4_096))
    expect listed.words().list()[..] is ["OK", "1", "route", _, "x"]

    reply = write_bytes("team", "ROUTE a b now y".pad_end(4_097) + "\n", 1s)
    expect reply.bytes() == "ERR line_too_long\n" and reply.is_closed()
    reconnect()
    expect send("team", "ROUTES a b") == listed
  })
}

test "a line that isn't a command closes the connection, and the lines after it aren't run" {
  with_server(() => {
    expect send("team", "ROUTE nyc lon soon a") == "ERR bad_time"
    reply = write_bytes("team", "HELLO\nROUTE nyc lon now a\n", 1s)
    expect reply.bytes() == "ERR unknown_command\n"
    expect reply.is_closed()
    reconnect()
    expect_routes("nyc lon", [])
  })
}

test "a route that's cut off partway isn't saved" {
  with_server(() => {
    sign_in("dropped")
    _ = write_bytes("dropped", "ROUTE nyc lon now a b", 1s)
    scenarios.close("dropped")
    wait(1s)
    expect_routes("nyc lon", [])
  })
}

test "a client is cut off after five silent minutes, and not before" {
  with_server(() => {
    for name in ["early", "late"] { sign_in(name) }
    wait(290s)
    expect_listing("early", "ROUTES a b", [])

    wait(20s)
    reply = write_bytes("late", "ROUTES a b\n", 1s)
    expect reply.bytes() == "" and reply.is_closed()
  })
}

test "a shutdown doesn't wait for an idle client" {
  with_server(() => {
    expect_routes("nyc lon", [])
    since = checkpoint()
    send_sigterm()
    expect since.exit_codes() == [0] and checkpoint().at - since.at < 1000
  })
}

test "however often a reader asks, at most two unread diagnoses are held, and others are served" {
  expect_two_unread_replies_at_most(List.filled<Str>(each(2, 3, 10), "DIAGNOSE"))
}

test "a reader's unread replies to SITE and DIAGNOSE count toward the same limit of two" {
  expect_two_unread_replies_at_most(["SITE hub", "DIAGNOSE", "SITE hub"])
}
