const now = Moment.from_seconds(100_000)

fn pair(number: Int) -> Pair {
  Pair { from: "hub", to: network.Name.of("site-{number}") else panic("that's a name") }
}

// The span is given in seconds from now.
fn report(site: Int, start: Int, end: Int) -> Report {
  Report {
    pair: pair(site),
    span: Span { start: now + 1s * start, end: now + 1s * end },
    probes: Probes { sent: 10, received: 9 },
  }
}

test "a report has to be recent, no longer than an hour, and at most a minute ahead" {
  var state = State()
  expect state.add_report(report(0, -3_601, -3_600), now) fails :too_old
  expect state.add_report(report(0, -3_601, 0), now) fails :span_too_long
  expect state.add_report(report(0, 0, 61), now) fails :in_future
  state.add_report(report(0, -7_199, -3_599), now)
  state.add_report(report(0, 0, 60), now)
}

type Small = Int where 0 <= it <= 7

test "a pair's probes in any one second are counted once" (steps: List<(Bool, Small, Small)>) {
  var state = State(), accepted = Set<(Int, Int, Int)>(), covered = Set<(Int, Int)>()
  for (is_first_site, start, extra) in steps {
    (site, end) = (if is_first_site { 1 } else { 2 }, start + extra / 2 + 1)
    seconds = List.filled_by(end - start, i => (site, start + i))
    if accepted.has((site, start, end)) or not seconds.any(second => covered.has(second)) {
      state.add_report(report(site, start, end), now)
      accepted.add((site, start, end))
      covered.extend(seconds)
    } else {
      expect state.add_report(report(site, start, end), now) fails :overlap
    }

    expect state.reports.size() == accepted.size
  }
}

test "one pair can't take the room for the others' reports" {
  var state = State()
  for i in 0..max_reports_per_pair {
    span = Span { start: now + 1ms * i, end: now + 1ms * (i + 1) }
    state.add_report(Report { ..report(0, 0, 1), span }, now)
  }

  expect state.add_report(report(0, 10, 11), now) fails :too_many_reports
  state.add_report(report(1, 10, 11), now)
}

test "once there's no room for another pair, a known pair's route can still change" {
  var state = State()
  change = Change { since: now, route: ["a"] }
  for site in 0..max_pairs { state.change_route(pair(site), change) }

  expect state.change_route(pair(max_pairs), change) fails :too_many_pairs
  state.change_route(pair(0), Change { since: now + 1s, route: ["b"] })
}

test "a pair whose only route is called off gives up its room, and leaves nothing behind" {
  var state = State()
  change = Change { since: now, route: ["a"] }
  for site in 1..max_pairs { state.change_route(pair(site), change) }

  state.change_route(pair(0), Change { since: now + 24h, route: ["a"] })
  expect state.change_route(pair(max_pairs), change) fails :too_many_pairs
  state.cancel_change(pair(0), now + 24h, now)
  expect not state.routes.has(pair(0))
  state.change_route(pair(max_pairs), change)
  expect state.change_route(pair(0), change) fails :too_many_pairs
}

test "expiry keeps the oldest report that can count, and the route that it needs" {
  var state = State()
  for (second, link) in [(-9_000, "older"), (-8_000, "needed"), (-3_599, "newer")] {
    route: network.Route = [network.Name.of(link) else panic("that's a name")]
    state.change_route(pair(0), Change { since: now + 1s * second, route })
  }

  state.add_report(report(0, -7_199, -3_599), now - 1m)
  state.add_report(report(1, -3_660, -3_600), now - 1m)

  state.remove_expired_reports(state.expired_reports(now, 1_000, none), now)
  state.remove_expired_routes(state.pairs_with_expired_routes(now, 1_000, none), now)
  expect state.pairs_with_reports() == [pair(0)]
  expect state.history(pair(0)).changes.map(change => change.route.join(" ")) == ["needed", "newer"]
}

test "a pair whose route was withdrawn long ago gives up its room" {
  var state = State()
  change = Change { since: now - 4h, route: ["a"] }
  for site in 0..max_pairs { state.change_route(pair(site), change) }

  state.change_route(pair(0), Change { since: now - 3h, route: [] })
  expect state.change_route(pair(max_pairs), change) fails :too_many_pairs
  state.remove_expired_routes(state.pairs_with_expired_routes(now, 1_000, none), now)
  state.change_route(pair(max_pairs), change)
  expect state.change_route(pair(0), change) fails :too_many_pairs
}

test "a report that had expired is kept if the clock is set back before it's removed" {
  var state = State()
  state.add_report(report(0, -60, 0), now)
  keys = state.expired_reports(now + 1h, 1_000, none)
  state.remove_expired_reports(keys, now)
  expect keys.size == 1 and state.reports.size() == 1
}
