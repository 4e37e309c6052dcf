// Giving, listing and saving routes, and which route a report is judged against.
import tasks
import server/scenarios { set_disk_fault }
import ./helpers {
  add_report, add_route, at, between, expect_diagnosis, expect_routes, just_now, lenient, listing,
  reconnect, restart, send, send_datagram, sign, sign_in, with_options, with_server, withdraw,
}

with scenarios

test "a pair's routes are listed in order of time, however they were given" {
  with_server(() => {
    withdraw("nyc lon", at("13:00"))
    add_route("nyc lon", at("11:00"), "typo")
    add_route("nyc lon", at("11:30"), "a c")
    expect send("team", "ROUTE nyc lon 2030-01-01T12:00:00+01:00 a b") == "OK"
    expect_routes("nyc lon", [
      "route {at("11:00")} a b",
      "route {at("11:30")} a c",
      "withdrawn {at("13:00")}",
    ])
    expect_routes("lon nyc", [])
  })
}

test "changes that are made to one pair at the same time are all kept" {
  with_server(() => {
    for i in 0..3 { sign_in("team-{i}") }
    replies = simulate(
      only: [],
      () => tasks.map_index(3, i => send("team-{i}", "ROUTE nyc lon {at("11:0{i}")} link-{i}")),
    )
    expect replies == ["OK", "OK", "OK"]
    expect_routes("nyc lon", List.filled_by(3, i => "route {at("11:0{i}")} link-{i}"))
  })
}

test "whatever fails, a confirmed route is kept" {
  with_server(() => {
    reply = simulate(() => send("team", "ROUTE nyc lon {at("11:00")} a b"))
    reconnect()
    routes = send("team", "ROUTES nyc lon")
    expect routes == listing(["route {at("11:00")} a b"]) or (routes == "OK 0" and reply != "OK")
  })
}

test "a route that can't be saved isn't confirmed" {
  with_server(() => {
    set_disk_fault(:full)
    expect send("team", "ROUTE nyc lon now a") == "ERR try_again"
    expect_routes("nyc lon", [])
  })
}

test "a report that arrives after a route has changed is judged against the old route" {
  with_options(lenient, () => {
    add_route("nyc lon", at("11:00"), "old")
    add_route("nyc lon", at("11:55"), "new")
    add_report("nyc lon", between("11:54", "11:55"), 0, 100)
    expect_diagnosis(["healthy old", "unknown new", "measure nyc lon explore"])
  })
}

test "a route that's supplied late, or corrected, applies to the reports that came before it" {
  with_server(() => {
    add_report("nyc lon", between("11:54", "11:56"), 20, 100)
    add_route("nyc lon", at("11:00"), "a")
    expect_diagnosis([
      "suspect a paths=1",
      "trend a lost=20/100 ongoing",
      "lossy nyc lon lost=20/100 a",
    ])

    add_route("nyc lon", at("11:55"), "b")
    expect_diagnosis([
      "unexplained nyc lon lost=20/100 route_changed",
      "unknown a,b",
      "measure nyc lon explore",
    ])
  })
}

test "correcting a route doesn't reach past a repeat of it" {
  with_server(() => {
    for since in [at("11:00"), at("11:30")] { add_route("a b", since, "wrong") }
    add_route("a b", at("11:00"), "right")
    add_report("a b", just_now, 0, 1_000)
    expect_diagnosis(["healthy wrong", "unknown right"])
  })
}

test "times keep their microseconds through a power loss" {
  with_options(lenient, () => {
    times = List.filled_by(3, i => "2030-01-01T11:59:00.00000{i}Z")
    for i, received in [100, 80] {
      expect send("team", "ROUTE nyc lon {times[i]} link-{i}") == "OK"
      message = "REPORT nyc lon {times[i]} {times[i + 1]} 100 {received}"
      expect send_datagram("agent", sign(message)).starts_with("OK")
    }

    scenarios.power_loss()
    restart()
    expect_diagnosis([
      "suspect link-1 paths=1",
      "trend link-1 lost=20/100 ongoing",
      "lossy nyc lon lost=20/100 link-1",
      "healthy link-0",
    ])
  })
}
