// Words the replies that have several lines.
import ./diagnosis { Suspect }
import ./evidence { Path }
import ./groups { GroupSummary }
import ./network { Link, Pair }
import ./reports { Probes }
import ./routes { History }
import ./survey { Survey }

fn listing(lines: [Text]) -> Text {
  claim result == (["OK {lines.size}"] + lines).join("\n")

  var reply = "OK {lines.size}"
  for at, line in lines {
    invariant reply == (["OK {lines.size}"] + lines[..at]).join("\n")

    reply.add("\n{line}")
  }

  reply
}

pub fn of_history(history: History) -> Text {
  listing(history.changes.map(change => if change.route.is_empty() {
    "withdrawn {change.since}"
  } else {
    "route {change.since} {change.route.join(" ")}"
  }))
}

pub fn of_survey(survey: Survey) -> Text {
  spec lines = lines_of(survey)
  claim result == (["OK {lines.size}"] + lines).join("\n")

  listing(lines_of(survey))
}

fn lines_of(survey: Survey) -> List<Text> {
  spec diagnosis = survey.diagnosis

  // **No refusal is hidden.**
  claim not survey.shortage.is_server_full or result.has("full")
  claim every pair in survey.shortage.full_pairs { result.has("full {pair.from} {pair.to}") }

  // **Together.** Each group has a line, and no line has part of one.
  claim every suspect in diagnosis.suspects {
    result.has("suspect {describe_group(suspect.group)}")
  }

  claim every group in diagnosis.possible { result.has("possible {describe_group(group)}") }
  claim every line in result {
    if line.starts_with("suspect ") {
      any suspect in diagnosis.suspects { line == "suspect {describe_group(suspect.group)}" }
    }
  }

  claim every line in result {
    if line.starts_with("possible ") {
      any group in diagnosis.possible { line == "possible {describe_group(group)}" }
    }
  }

  // **Healthy, uncleared and unknown.**
  claim diagnosis.uncleared.is_empty()
    or result.has("uncleared {by_name(diagnosis.uncleared.keys())}")
  claim diagnosis.unknown.is_empty() or result.has("unknown {by_name(diagnosis.unknown.keys())}")
  claim every line in result {
    if line.starts_with("healthy ") { line == "healthy {by_name(diagnosis.healthy.keys())}" }
  }

  // **No loss is hidden.**
  claim every path in survey.evidence.paths {
    if path.verdict is :lossy(_) { result.has("lossy {describe_lossy_path(path)}") }
  }

  claim every path in survey.evidence.paths {
    if path.verdict is :inconclusive(doubt) and doubt is :stale | :too_close {
      result.has("inconclusive {describe_loss(path.pair, path.probes)} {doubt.name}")
    }
  }

  claim every path in diagnosis.unexplained {
    result.has("unexplained {describe_loss(path.pair, path.probes)} links_cleared")
  }

  claim every item in survey.evidence.unjudged {
    if item.is_over_tolerance {
      result.has("unexplained {describe_loss(item.pair, item.probes)} {item.obstacle.name}")
    }
  }

  diagnosis = survey.diagnosis
  var lines = List<Text>()
  if survey.shortage.is_server_full { lines.push("full") }
  lines.append(survey.shortage.full_pairs.map(pair => "full {pair.words()}"))
  lines.append(diagnosis.suspects.map(suspect => "suspect {describe_group(suspect.group)}"))
  lines.append(diagnosis.possible.map(group => "possible {describe_group(group)}"))
  lines.append(diagnosis.suspects.map(suspect => "trend {describe_trend(suspect)}"))
  lines.append(survey.evidence.paths.filter_map(path => if path.is_lossy() {
    "lossy {describe_lossy_path(path)}"
  } else {
    none
  }))

  lines.append(
    diagnosis.unexplained.map(
      path => "unexplained {describe_loss(path.pair, path.probes)} links_cleared"
    )
  )

  lines.append(survey.evidence.unjudged.map(item => {
    kind = if item.is_over_tolerance { "unexplained" } else { "unjudged" }
    "{kind} {describe_loss(item.pair, item.probes)} {item.obstacle.name}"
  }))

  lines.append(
    survey.evidence.paths.filter_map(
      path => if path.verdict is :inconclusive(doubt) and doubt is not :too_few {
        "inconclusive {describe_loss(path.pair, path.probes)} {doubt.name}"
      } else {
        none
      }
    )
  )

  if not diagnosis.healthy.is_empty() { lines.push("healthy {by_name(diagnosis.healthy.keys())}") }
  if not diagnosis.uncleared.is_empty() {
    lines.push("uncleared {by_name(diagnosis.uncleared.keys())}")
  }

  if not diagnosis.unknown.is_empty() { lines.push("unknown {by_name(diagnosis.unknown.keys())}") }
  if survey.suggestion is some(next) {
    lines.push("measure {next.pair.words()} {next.purpose.name}")
  }

  lines
}

fn by_name(links: [Link]) -> Text {
  // A reader who splits it at its commas gets just these links.
  claim every link: Link { result.parts(',').has(link) == links.has(link) }

  links.sorted().join(",")
}

fn describe_group(group: GroupSummary) -> Text {
  claim result.starts_with("{by_name(group.links)} ")
  claim if group.links.size > 1 { result.ends_with(" indistinguishable") }

  admission = if group.links.size > 1 { " indistinguishable" } else { "" }
  "{by_name(group.links)} paths={group.path_count}{admission}"
}

fn describe_trend(suspect: Suspect) -> Text {
  Suspect { group, trend } = suspect
  "{by_name(group.links)} lost={fraction(trend.recent)} {trend.status.name}"
}

fn describe_lossy_path(path: Path) -> Text {
  note = if path.verdict is :lossy(:recent_only) { " recent={fraction(path.recent)}" } else { "" }
  "{describe_loss(path.pair, path.probes)} {path.route.join(",")}{note}"
}

fn describe_loss(pair: Pair, probes: Probes) -> Text { "{pair.words()} lost={fraction(probes)}" }

fn fraction(total: Probes?) -> Text {
  if total is some(probes) { "{probes.lost()}/{probes.sent}" } else { "0/0" }
}
