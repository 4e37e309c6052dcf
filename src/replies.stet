// Words the replies that have several lines.
import ./groups { Group }
import ./network { Link, Pair }
import ./reports { Probes }
import ./routes { History }
import ./survey { Survey }

fn listing(lines: [Text]) -> Text {
  var reply = "OK {lines.size}"
  for line in lines { reply.add("\n{line}") }
  reply
}

pub fn of_history(history: History) -> Text {
  listing(history.changes.map(change => if change.route.is_empty() {
    "withdrawn {change.since}"
  } else {
    "route {change.since} {change.route.join(" ")}"
  }))
}

pub fn of_survey(survey: Survey) -> Text {
  found = survey.diagnosis
  var lines = List<Text>()
  for group in found.suspects { lines.push("suspect {describe_group(group)}") }
  for group in found.possible { lines.push("possible {describe_group(group)}") }

  for path in survey.evidence.paths {
    if path.is_lossy {
      lines.push("lossy {describe_loss(path.pair, path.probes)} {path.route.join(",")}")
    }
  }

  for path in found.unexplained {
    lines.push("unexplained {describe_loss(path.pair, path.probes)} links_cleared")
  }

  for item in survey.evidence.unjudged {
    kind = if item.is_lossy { "unexplained" } else { "unjudged" }
    lines.push("{kind} {describe_loss(item.pair, item.probes)} {item.obstacle.name}")
  }

  if not found.healthy.is_empty() { lines.push("healthy {by_name(found.healthy.keys())}") }
  if not found.unknown.is_empty() { lines.push("unknown {by_name(found.unknown.keys())}") }
  if survey.suggestion is some(next) {
    lines.push("measure {next.pair.words()} {next.purpose.name}")
  }

  listing(lines)
}

fn by_name(links: [Link]) -> Text { links.sorted().join(",") }

fn describe_group(group: Group) -> Text {
  admission = if group.links.size > 1 { " indistinguishable" } else { "" }
  "{by_name(group.links)} paths={group.paths.size}{admission}"
}

fn describe_loss(pair: Pair, probes: Probes) -> Text {
  "{pair.words()} lost={probes.lost()}/{probes.sent}"
}
