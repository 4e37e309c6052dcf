// A slow, plain version of the server, written from README.md and NOTES.md. It shares no code with
// the real one, so that one slip can't change both. Its times are in minutes, a pair is written as
// "nyc lon", probes come in hundreds, and the tolerance is 1%.

pub data Change { pair: Text, since: Int, links: List<Text> }
pub data Report { pair: Text, start: Int, end: Int, sent: Int, lost: Int }
pub data Settings { window: Int, margin: Int, recent: Int }

// Reports are judged by every change that was ever made. Only the unknown links go by `listed`.
pub data Model {
  now: Int,
  changes: List<Change> = [],
  listed: List<Change> = [],
  reports: List<Report> = [],
}

pub fn Model.change_route(edit self, change: Change) {
  @changes.retain(other => other.pair != change.pair or other.since != change.since)
  @changes.push(change)
  @listed.retain(other => @changes.has(other))
  @listed.push_unique(change)
}

// Returns whether it's confirmed.
pub fn Model.cancel(edit self, pair: Str, since: Int) -> Bool {
  planned =
    @changes.filter(change => change.pair == pair and change.since == since and since > @now)
  @changes.retain(change => not planned.has(change))
  @listed.retain(change => not planned.has(change))
  not planned.is_empty()
}

// Returns whether it's confirmed.
pub fn Model.add_report(edit self, report: Report) -> Bool {
  if report.end - report.start > 60 or not (@now - 60 < report.end <= @now + 1) { return false }
  for other in @reports {
    if other.pair == report.pair and max(other.start, report.start) < min(other.end, report.end) {
      return other == report
    }
  }

  @reports.push(report)
  true
}

pub fn Model.remove_old_data(edit self) {
  now = @now
  @reports.retain(report => report.end > now - 60)
  @listed = @listed.filter(
    change => change.since > now - 120 or @change_at(change.pair, now - 120) == change
  )
}

fn Model.change_at(self, pair: Str, minute: Int) -> Change? {
  @changes
    .filter(change => change.pair == pair and change.since <= minute)
    .max_by(change => change.since)
}

// A pair's probes on one route. If they were set aside, there's an obstacle and there are no links.
data Total {
  pair: Text,
  links: List<Text> = [],
  obstacle: Text = "",
  sent: Int = 0,
  lost: Int = 0,
  recent_sent: Int = 0,
  recent_lost: Int = 0,
}

fn Total.is_over_tolerance(self) -> Bool { @lost * 100 > @sent }

// Floats will do, since the allowance is a small whole number, and a square's root is exact.
fn weigh(lost: Int, sent: Int, settings: Settings) -> Text {
  if sent == 0 { return "neither" }
  allowance = F64(sent) / 100.0
  margin = F64(settings.margin) * allowance.sqrt()
  if F64(lost) > allowance + margin or lost == sent { return "bad" }
  if F64(lost) <= allowance - margin { "good" } else { "neither" }
}

fn Total.is_lossy(self, settings: Settings) -> Bool {
  weigh(@lost, @sent, settings) == "bad" or weigh(@recent_lost, @recent_sent, settings) == "bad"
}

fn Total.is_healthy(self, settings: Settings) -> Bool {
  not @is_lossy(settings) and weigh(@lost, @sent, settings) == "good" and @recent_sent > 0
}

fn Total.words(self) -> Text { "{@pair} lost={@lost}/{@sent}" }

fn Model.empty_total_for(self, report: Report) -> Total {
  pair = report.pair
  routes = List.filled_by(
    report.end - report.start,
    i => copy (@change_at(pair, report.start + i)?.links else []),
  )
  if routes.any(links => links != routes[0]) { return Total { pair, obstacle: "route_changed" } }
  if routes[0].is_empty() {
    Total { pair, obstacle: "no_route" }
  } else {
    Total { pair, links: routes[0] }
  }
}

fn Model.totals(self, settings: Settings) -> List<Total> {
  var totals = Map<Total, Total>()
  for report in @reports.sorted_by(report => (report.pair[..], report.end)) {
    if report.end <= @now - settings.window { continue }
    empty = @empty_total_for(report)
    edit total = totals.get_or_insert(empty, empty)
    total.sent += report.sent
    total.lost += report.lost
    if @now - report.end < settings.recent {
      total.recent_sent += report.sent
      total.recent_lost += report.lost
    }
  }

  totals.values()
}

fn links_on(paths: [Total]) -> Set<Text> { Set.of(paths.flat_map(path => path.links)) }

fn paths_through(link: Text, totals: [Total]) -> List<Total> {
  totals.filter(total => total.links.has(link))
}

fn trend(paths: [Total], settings: Settings) -> Text {
  (lost, sent) = (paths.sum(path => path.recent_lost), paths.sum(path => path.recent_sent))
  is_one_bad = paths.any(path => weigh(path.recent_lost, path.recent_sent, settings) == "bad")
  state = match weigh(lost, sent, settings) {
    "bad" => "ongoing"
    "good" if not is_one_bad => "ended"
    else => "unclear"
  }

  "lost={lost}/{sent} {state}"
}

fn blame(in_doubt: [Text], totals: [Total], settings: Settings) -> List<Text> {
  var lines = List<Text>(), trends = List<Text>(), links = copy in_doubt, uncovered = copy totals
  while links.max_by(link => paths_through(link, uncovered).size) is some(best) {
    kind = if paths_through(best, uncovered).is_empty() { "possible" } else { "suspect" }
    paths = paths_through(best, totals)
    group = links.filter(link => paths_through(link, totals) == paths)
    admission = if group.size > 1 { " indistinguishable" } else { "" }
    lines.push("{kind} {group.sorted().join(",")} paths={paths.size}{admission}")
    if kind == "suspect" {
      trends.push("trend {group.sorted().join(",")} {trend(paths, settings)}")
    }

    uncovered.retain(path => not paths.has(path))
    links.retain(link => not group.has(link))
  }

  lines + trends
}

// The lines of a diagnosis, apart from the pair to measure.
pub fn Model.diagnose(self, settings: Settings) -> List<Text> {
  totals = @totals(settings)
  paths = totals.filter(total => total.obstacle == "")
  lossy = paths.filter(path => path.is_lossy(settings))
  crossed = links_on(paths)
  healthy = links_on(paths.filter(path => path.is_healthy(settings)))
  uncleared = crossed.difference(healthy).difference(links_on(lossy))
  unknown = Set.of(@listed.flat_map(change => change.links)).difference(crossed)

  var lines = blame(links_on(lossy).keys().filter(link => not healthy.has(link)), lossy, settings)
  for path in lossy {
    var line = "lossy {path.words()} {path.links.join(",")}"
    if weigh(path.lost, path.sent, settings) != "bad" {
      line.add(" recent={path.recent_lost}/{path.recent_sent}")
    }

    lines.push(line)
  }

  for path in lossy.filter(path => path.links.all(link => healthy.has(link))) {
    lines.push("unexplained {path.words()} links_cleared")
  }

  for total in totals.filter(total => total.obstacle != "") {
    kind = if total.is_over_tolerance() { "unexplained" } else { "unjudged" }
    lines.push("{kind} {total.words()} {total.obstacle}")
  }

  for path in paths.filter(path => not path.is_lossy(settings) and not path.is_healthy(settings)) {
    if path.recent_sent == 0 {
      lines.push("inconclusive {path.words()} stale")
    } else if path.is_over_tolerance() {
      lines.push("inconclusive {path.words()} too_close")
    }
  }

  if not healthy.is_empty() { lines.push("healthy {healthy.keys().sorted().join(",")}") }
  if not uncleared.is_empty() {
    lines.push("uncleared {uncleared.keys().sorted().join(",")}")
  }

  if not unknown.is_empty() { lines.push("unknown {unknown.keys().sorted().join(",")}") }
  lines
}

// What's left of a diagnosis's lines, for one site.
pub fn Model.cut_down(self, lines: [Text], site: Str) -> List<Text> {
  own_routes = @listed.filter(change => change.pair.words().has(site))
  own_links = Set.of(own_routes.flat_map(change => change.links))
  var kept = List<Text>()
  for line in lines {
    words = line.words().list()
    links = words[1].split(',').filter(link => own_links.has(link))
    match words[0] {
      "suspect" | "possible" | "trend" => if not links.is_empty() { kept.push(line) }
      "healthy" | "uncleared" | "unknown" => if not links.is_empty() {
        kept.push("{words[0]} {links.join(",")}")
      }
      else => if words[1..3].has(site) { kept.push(line) }
    }
  }

  kept
}

// Whether the pair's present route has some, but not all, of a quiet suspect's links.
pub fn Model.splits_a_quiet_suspect(self, lines: [Text], pair: Str) -> Bool {
  change = @change_at(pair, @now) else return false
  for line in lines {
    ["trend", group, fraction, _] = line.words().list()[..] else continue
    counts = fraction.trim_prefix("lost=").split('/').filter_map(word => word.to_int())
    is_crossed = group.split(',').map(link => change.links.has(link))
    if counts[0] * 100 <= counts[1] and is_crossed.has(true) and is_crossed.has(false) {
      return true
    }
  }

  false
}
