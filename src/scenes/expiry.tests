// Removing old routes and reports, as the server runs and when it starts.
import server/scenarios { send_sigterm, wait }
import ./helpers {
  add_report, add_route, add_short_reports, at, between, expect_diagnosis, expect_listing,
  expect_routes, reconnect, with_server, withdraw,
}

with scenarios

test "old routes and reports are removed, but not the route that's in force" {
  with_server(() => {
    add_route("nyc lon", at("08:00"), "old")
    add_route("nyc lon", at("09:00"), "current")
    add_report("nyc lon", between("10:59", "11:01"), 20, 100)
    wait(130s)
    expect_routes("nyc lon", ["route {at("09:00")} current"])

    // This would overlap the first report, if that were still there.
    add_report("nyc lon", between("11:00", "11:30"), 0, 100)
  })
}

test "the oldest report that still counts keeps its route, when an older one is removed" {
  with_server(() => {
    add_route("nyc lon", at("08:00"), "removed")
    add_route("nyc lon", at("09:00"), "old")
    add_route("nyc lon", at("10:04"), "old")
    add_route("nyc lon", at("11:03"), "new")
    add_report("nyc lon", between("10:03", "11:03"), 20, 100)
    wait(130s)
    expect_listing("team", "DIAGNOSE 60", [
      "suspect old paths=1",
      "trend old lost=0/0 unclear",
      "lossy nyc lon lost=20/100 old",
      "unknown new",
      "measure nyc lon explore",
    ])
  })
}

test "an old withdrawal still ends a route that's backdated to before it" {
  with_server(() => {
    add_route("nyc lon", at("08:00"), "typo")
    withdraw("nyc lon", at("09:00"))
    wait(130s)
    add_route("nyc lon", at("08:00"), "a")
    add_report("nyc lon", between("12:00", "12:01"), 0, 100)
    expect_diagnosis(["unjudged nyc lon lost=0/100 no_route", "unknown a"])
  })
}

test "reports that expired while the server was down leave room for new ones" {
  with_server(() => {
    add_short_reports("nyc lon", 0, 4_000)
    scenarios.kill()
    wait(1h)
    scenarios.start([])  // `restart` would sign in, and the report has to get the first reply.
    add_report("nyc lon", between("12:59", "13:00"), 20, 100)
  })
}

test "however the server stopped, nothing that has expired is left when it first replies" {
  with_server(() => {
    add_route("nyc lon", at("10:00"), "old")
    add_route("nyc lon", at("11:00"), "current")
    add_report("nyc lon", between("11:58", "11:59"), 20, 100)
    match each(0..3) {
      0 => scenarios.kill()
      1 => scenarios.power_loss()
      else => send_sigterm()
    }

    wait(1h)
    scenarios.start([])  // `restart` would sign in, and the report has to get the first reply.

    // This would overlap the first report, if that were still there.
    add_report("nyc lon", between("11:58", "12:30"), 0, 100)
    reconnect()
    expect_routes("nyc lon", ["route {at("11:00")} current"])
  })
}
