fn change_at(second: u16, take route: Route) -> Change {
  Change { since: Moment.from_seconds(second), route }
}

test "a full history refuses a new change, but can still be corrected" {
  var history = History()
  for second in 0..max_changes { history.record(change_at(u16(second), ["a"])) }

  expect history.record(change_at(999, ["b"])) fails :too_many_changes
  history.record(change_at(7, ["b"]))
  expect history.changes.size == max_changes and history.changes[7].route == ["b"]
}

fn span(start: u16, end: u16) -> Span {
  Span { start: Moment.from_seconds(start), end: Moment.from_seconds(end) }
}

fn history_of(changes: [Change]) -> History {
  var history = History()
  for change in changes { history.record(change) }
  history
}

test "a change applies from its own moment on, and a span leaves out its end" {
  history = history_of([change_at(20, ["b"]), change_at(10, ["a"])])
  expect history.route_during(span(0, 10)) is some([])
  expect history.route_during(span(10, 20)) is some(["a"])
  expect history.route_during(span(20, 30)) is some(["b"])
  expect history.route_during(span(9, 11)) is none
  expect history.route_during(span(19, 21)) is none
}

test "a route that changes and changes back wasn't in force throughout" {
  history = history_of([change_at(10, ["a"]), change_at(20, ["b"]), change_at(21, ["a"])])
  expect history.route_during(span(10, 30)) is none
}

test "giving the same route again isn't a change" {
  history = history_of([change_at(10, ["a"]), change_at(20, ["a"])])
  expect history.route_during(span(10, 30)) is some(["a"])
}
