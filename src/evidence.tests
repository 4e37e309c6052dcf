const pair = Pair { from: "nyc", to: "lon" }

fn report(start: u8, end: u8, received: u8) -> Report {
  span = Span { start: Moment.from_seconds(start), end: Moment.from_seconds(end) }
  Report { pair, span, probes: Probes { sent: 100, received } }
}

// The reports that end after the 30th second are recent.
fn judge(changes: [(u8, Route)], reports: [Report]) -> Evidence {
  var history = History(), evidence = Evidence {}
  for (second, route) in changes {
    history.record(routes.Change { since: Moment.from_seconds(second), route })
  }

  evidence.add(pair, history, reports, Moment.from_seconds(90), Criteria {
    tolerance: 1,
    margin: 0,
    recent: 1,
  })

  evidence
}

test "each route that a pair has had is a path of its own" {
  evidence = judge(
    [(10, ["a"]), (20, ["b"]), (30, ["a"])],
    [report(10, 20, 99), report(20, 30, 50), report(30, 40, 99)],
  )
  expect evidence.unjudged.is_empty()
  expect evidence.paths == [
    Path {
      pair,
      route: ["a"],
      probes: Probes { sent: 200, received: 198 },
      recent: Probes { sent: 100, received: 99 },
      verdict: :healthy,
    },
    Path {
      pair,
      route: ["b"],
      probes: Probes { sent: 100, received: 50 },
      recent: none,
      verdict: :lossy(:window),
    },
  ]
}

test "a report is set aside if its route is unknown, or changed while it was measured" {
  evidence = judge(
    [(10, ["a"]), (20, ["b"]), (30, [])],
    [report(0, 10, 90), report(15, 25, 100), report(30, 40, 90)],
  )
  expect evidence.paths.is_empty()
  expect evidence.unjudged == [
    Unjudged {
      pair,
      obstacle: :no_route,
      probes: Probes { sent: 200, received: 180 },
      is_over_tolerance: true,
    },
    Unjudged {
      pair,
      obstacle: :route_changed,
      probes: Probes { sent: 100, received: 100 },
      is_over_tolerance: false,
    },
  ]
}
