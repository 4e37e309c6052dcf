fn change_at(second: u16, take route: Route) -> Change {
  Change { since: Moment.from_seconds(second), route }
}

test "a full history refuses a new change, but can still be corrected" {
  var history = History()
  for second in 0..max_changes { history.record(change_at(u16(second), ["a"])) }

  expect history.record(change_at(999, ["b"])) fails :too_many_changes
  history.record(change_at(7, ["b"]))
  expect history.changes.size == max_changes and history.changes[7].route == ["b"]
}
