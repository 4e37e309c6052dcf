// Words the replies that have several lines.
import ./routes { History }

fn listing(lines: [Text]) -> Text {
  var reply = "OK {lines.size}"
  for line in lines { reply.add("\n{line}") }
  reply
}

pub fn of_history(history: History) -> Text {
  listing(history.changes.map(change => if change.route.is_empty() {
    "withdrawn {change.since}"
  } else {
    "route {change.since} {change.route.join(" ")}"
  }))
}
