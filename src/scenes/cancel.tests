// Calling off a planned change of route.
import tasks
import server/scenarios { move_clock }
import ./helpers {
  add_report, add_route, at, between, expect_diagnosis, expect_routes, listing, reader_token,
  reconnect, restart, send, sign_in, with_server, withdraw,
}

with scenarios

const tomorrow = at("12:00") + 24h

// One of the times 12:00, 12:10, 12:20 and 12:30.
type Slot = Int where 0 <= it <= 3
type Step = route(Bool, Slot) | withdraw(Bool, Slot) | cancel(Bool, Slot) | ten_minutes_pass

fn pair_for(is_outward: Bool) -> Text {
  if is_outward { "a b" } else { "b a" }
}

test "the team can call off a planned change, and nothing else, and a kill doesn't bring it back" {
  with_server(() => {
    add_route("a b", at("11:00"), "x")
    add_route("a b", tomorrow, "y")
    sign_in("reader", reader_token)
    for (client, command, expected) in [
      ("reader", "CANCEL a b {tomorrow}", "ERR forbidden"),
      ("reader", "CANCEL a b now", "ERR forbidden"),
      ("team", "CANCEL a b", "ERR bad_arguments"),
      ("team", "CANCEL a b {tomorrow} y", "ERR bad_arguments"),
      ("team", "CANCEL a a soon", "ERR same_site"),
      ("team", "CANCEL a b,c soon", "ERR bad_name"),
      ("team", "CANCEL a b soon", "ERR bad_time"),
      ("team", "CANCEL a b now", "ERR too_late"),
      ("team", "CANCEL a b {at("11:00")}", "ERR too_late"),
      ("team", "CANCEL b a {tomorrow}", "ERR no_such_change"),
      ("team", "CANCEL a b 2030-01-02T12:00:01Z", "ERR no_such_change"),
    ] {
      expect send(client, command) == expected
      expect_diagnosis(["unknown x,y", "measure a b explore"])
    }

    expect send("team", "CANCEL a b {tomorrow}") == "OK"
    expect send("team", "CANCEL a b {tomorrow}") == "ERR no_such_change"
    for is_after_kill in [false, true] {
      if is_after_kill {
        scenarios.kill()
        restart()
      }

      expect_routes("a b", ["route {at("11:00")} x"])
      expect_diagnosis(["unknown x", "measure a b explore"])
    }
  })
}

test "once a change is called off, its time passes without undoing a route that was given since" {
  with_server(() => {
    add_route("a b", at("11:00"), "x")
    add_route("a b", at("12:02"), "y")
    add_route("a b", at("12:02"), "x")
    expect send("team", "CANCEL a b {at("12:02")}") == "OK"
    add_route("a b", at("12:00"), "z")
    move_clock(4m)
    add_report("a b", between("12:03", "12:04"), 0, 400)
    expect_diagnosis(["healthy z", "unknown x"])
  })
}

test "calling off one of 255 planned changes makes room for a real one" {
  with_server(() => {
    add_route("a b", at("11:00"), "x")
    withdraw("a b", tomorrow)
    for year in 2031..2031 + 254 {
      expect send("team", "ROUTE a b {year}-01-01T00:00:00Z y") == "OK"
    }

    expect send("team", "ROUTE a b now z") == "ERR too_many_changes"
    expect send("team", "CANCEL a b {tomorrow}") == "OK"
    expect send("team", "ROUTE a b now z") == "OK"
  })
}

test "of several who call off one change together, one does, and a new route is kept" {
  with_server(() => {
    add_route("a b", at("13:00"), "y")
    for i in 0..3 { sign_in("team-{i}") }
    cancel = "CANCEL a b {at("13:00")}"
    commands = [cancel, cancel, "ROUTE a b {at("14:00")} z"]
    replies = simulate(only: [], () => tasks.map_index(3, i => send("team-{i}", commands[i])))
    expect replies.sorted() == ["ERR no_such_change", "OK", "OK"]
    expect_routes("a b", ["route {at("14:00")} z"])
  })
}

test "whatever fails, a change that was confirmed as called off is gone, and the others are kept" {
  with_server(() => {
    add_route("a b", at("11:00"), "x")
    add_route("a b", tomorrow, "y")
    reply = simulate(() => send("team", "CANCEL a b {tomorrow}"))
    reconnect()
    (routes, kept) = (send("team", "ROUTES a b"), "route {at("11:00")} x")
    expect routes == listing([kept])
      or (routes == listing([kept, "route {tomorrow} y"]) and reply != "OK")
  })
}

test "a pair's routes are those that were given, less those called off before their time" (
  steps: List<Step>,
) {
  with_server(() => {
    var given = Map<(Text, Moment), Text>(), now = 0  // the line for each pair and time
    for number, step in steps {
      match step {
        :route(is_outward, slot) => {
          (pair, since) = (pair_for(is_outward), at("12:{slot}0"))
          add_route(pair, since, "link-{number}")
          given[(pair, since)] = "route {since} link-{number}"
        }
        :withdraw(is_outward, slot) => {
          (pair, since) = (pair_for(is_outward), at("12:{slot}0"))
          withdraw(pair, since)
          given[(pair, since)] = "withdrawn {since}"
        }
        :cancel(is_outward, slot) => {
          (pair, since) = (pair_for(is_outward), at("12:{slot}0"))
          reply = send("team", "CANCEL {pair} {since}")
          if slot <= now {
            expect reply == "ERR too_late"
          } else if given.swap_remove((pair, since)) is none {
            expect reply == "ERR no_such_change"
          } else {
            expect reply == "OK"
          }
        }
        :ten_minutes_pass => if now < 3 {
          move_clock(10m)
          now += 1
        }
      }

      for pair in ["a b", "b a"] {
        lines = given.keys().sorted().filter(key => key.0 == pair).map(key => given[key])
        expect_routes(pair, lines)
      }
    }
  })
}
