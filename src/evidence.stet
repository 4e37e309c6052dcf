// Judges each report against its route, and adds up the probes on each path.
import ./network { Pair, Route }
import ./reports { Probes, Report }
import ./routes { History, Span }
import ./weighing { Criteria, Verdict }

// Why nobody can say which links a report's probes crossed.
pub type Obstacle = no_route | route_changed

// A pair on one route. A pair whose route has changed has a path for each route that was measured.
// `recent` has those of its probes that are in recent reports, if there are any.
pub data Path { pair: Pair, route: Route, probes: Probes, recent: Probes?, verdict: Verdict }

pub fn Path.is_lossy(self) -> Bool { @verdict is :lossy(_) }

pub fn Path.is_healthy(self) -> Bool { @verdict is :healthy }

pub fn Path.is_conclusive(self) -> Bool { @verdict is not :inconclusive(_) }

// Probes that were set aside. They get no verdict, and go by the plain tolerance, with no margin.
pub data Unjudged { pair: Pair, obstacle: Obstacle, probes: Probes, is_over_tolerance: Bool }

pub data Evidence { paths: List<Path> = [], unjudged: List<Unjudged> = [] }

pub type Placement = on(Route) | nowhere(Obstacle)

pub fn place(history: History, span: Span) -> Placement {
  claim if result is :on(route) {
    not route.is_empty() and every time: Moment {
      if span.has(time) { history.route_at(time) == route }
    }
  }

  // A report is set aside only if it has to be.
  claim if result is :nowhere(:no_route) { history.route_at(span.start).is_empty() }
  claim if result is :nowhere(:route_changed) { history.route_during(span) is none }

  route = history.route_during(span) else return :nowhere(:route_changed)
  if route.is_empty() { :nowhere(:no_route) } else { :on(route) }
}

// The sum of `count` over the reports that have this placement.
spec fn total_at(
  placement: Placement,
  history: History,
  reports: [Report],
  count: fn(Report) -> Int,
) -> Int {
  reports.sum(report => if place(history, report.span) == placement { count(report) } else { 0 })
}

// Whether `total` adds up the reports that have this placement.
spec fn is_sum(total: Probes?, placement: Placement, history: History, reports: [Report]) -> Bool {
  (total?.sent else 0) == total_at(placement, history, reports, report => report.probes.sent)
    and (total?.received else 0)
      == total_at(placement, history, reports, report => report.probes.received)
}

// The same, for just the recent ones.
spec fn is_recent_sum(
  total: Probes?,
  placement: Placement,
  history: History,
  reports: [Report],
  now: Moment,
  criteria: Criteria,
) -> Bool {
  sent = total_at(placement, history, reports, report => {
    if criteria.finds_recent(report, now) { report.probes.sent } else { 0 }
  })

  received = total_at(placement, history, reports, report => {
    if criteria.finds_recent(report, now) { report.probes.received } else { 0 }
  })

  (total?.sent else 0) == sent and (total?.received else 0) == received
}

data Tally { probes: Probes, recent: Probes? }

spec fn is_tally(
  totals: Map<Placement, Tally>,
  history: History,
  reports: [Report],
  now: Moment,
  criteria: Criteria,
) -> Bool {
  every placement: Placement {
    is_sum(totals.get(placement)?.probes, placement, history, reports)
      and is_recent_sum(totals.get(placement)?.recent, placement, history, reports, now, criteria)
  }
}

fn tally(
  history: History,
  reports: [Report],
  now: Moment,
  criteria: Criteria,
) -> Map<Placement, Tally> {
  // Each report is counted once, where it belongs, and nothing else is counted.
  claim is_tally(result, history, reports, now, criteria)
  claim every placement: Placement {
    result.has(placement) == any report in reports { place(history, report.span) == placement }
  }

  cutoff = criteria.recent_cutoff(now)
  var totals = Map<Placement, Tally>()
  for at, report in reports {
    invariant is_tally(totals, history, reports[..at], now, criteria)

    placement = place(history, report.span)
    before = totals.get(placement)
    (probes, recent) = (before?.probes, before?.recent)
    totals[placement] = Tally {
      probes: report.probes.added_to(probes),
      recent: if report.span.end > cutoff { report.probes.added_to(recent) } else { recent },
    }
  }

  totals
}

// A path's probes, or some that were set aside. It lets one claim cover both.
pub type Total = on(Path) | nowhere(Unjudged)

pub spec fn Total.pair(self) -> Pair {
  match self {
    :on(path) => path.pair
    :nowhere(item) => item.pair
  }
}

pub spec fn Total.placement(self) -> Placement {
  match self {
    :on(path) => :on(path.route)
    :nowhere(item) => :nowhere(item.obstacle)
  }
}

pub spec fn Total.probes(self) -> Probes {
  match self {
    :on(path) => path.probes
    :nowhere(item) => item.probes
  }
}

pub spec fn Evidence.has(self, total: Total) -> Bool {
  match total {
    :on(path) => @paths.has(path)
    :nowhere(item) => @unjudged.has(item)
  }
}

// Whether some of the reports have this placement, and it's the sum of just those.
pub spec fn Total.is_right(
  self,
  history: History,
  reports: [Report],
  now: Moment,
  criteria: Criteria,
) -> Bool {
  is_sum(@probes(), @placement(), history, reports)
    and match self {
      :on(path) => is_recent_sum(path.recent, @placement(), history, reports, now, criteria)
        and path.verdict == criteria.judge(path.probes, path.recent)
      :nowhere(item) => item.is_over_tolerance == item.probes.exceeds(criteria.tolerance)
    }
    and any report in reports { place(history, report.span) == @placement() }
}

// How many totals there are for this pair and placement.
pub spec fn Evidence.count(self, pair: Pair, placement: Placement) -> Int {
  match placement {
    :on(route) => @paths.count(path => path.pair == pair and path.route == route)
    :nowhere(obstacle) => @unjudged.count(item => item.pair == pair and item.obstacle == obstacle)
  }
}

// Adds all of one pair's reports in the window.
pub fn Evidence.add(
  edit self,
  pair: Pair,
  history: History,
  reports: [Report],
  now: Moment,
  criteria: Criteria,
) {
  claim every total: Total {
    if @has(total) {
      (old self).has(total)
        or (total.pair() == pair and total.is_right(history, reports, now, criteria))
    }
  }

  claim every other: Pair {
    every placement: Placement {
      is_new = other == pair and any report in reports { place(history, report.span) == placement }
      @count(other, placement) == (old self).count(other, placement) + if is_new { 1 } else { 0 }
    }
  }

  totals = tally(history, reports, now, criteria)
  for placement, sums in totals {
    invariant every total: Total {
      if @has(total) {
        (old self).has(total)
          or (total.pair() == pair and total.is_right(history, reports, now, criteria))
      }
    }

    invariant every other: Pair {
      every done: Placement {
        is_new = other == pair and totals.has(done) and not _rest.has(done)
        @count(other, done) == (old self).count(other, done) + if is_new { 1 } else { 0 }
      }
    }

    Tally { probes, recent } = sums
    match placement {
      :on(route) =>
        @paths.push(Path { pair, route, probes, recent, verdict: criteria.judge(probes, recent) })
      :nowhere(obstacle) => @unjudged.push(Unjudged {
        pair,
        obstacle,
        probes,
        is_over_tolerance: probes.is_over(criteria.tolerance),
      })
    }
  }
}

// ## Proofs

// A sum has all that its reports lost, and has a loss or an arrival only if one of them does.
pub proof fn sums_reflect_reports(placement: Placement, history: History, reports: [Report]) {
  spec received = total_at(placement, history, reports, report => report.probes.received)
  spec lost = total_at(placement, history, reports, report => report.probes.sent) - received
  claim lost >= 0
  claim every report in reports {
    if place(history, report.span) == placement { report.probes.lost() <= lost }
  }

  claim lost == 0 or any report in reports {
    place(history, report.span) == placement and report.probes.lost() > 0
  }

  claim received == 0 or any report in reports {
    place(history, report.span) == placement and report.probes.received > 0
  }

  if reports.size > 0 {
    sums_reflect_reports(placement, history, reports[..reports.size - 1])
  }
}

pub proof fn counted_total_exists(found: Evidence, pair: Pair, placement: Placement) {
  require found.count(pair, placement) > 0
  claim any total: Total {
    found.has(total) and total.pair() == pair and total.placement() == placement
  }

  match placement {
    :on(route) => if found.paths.first_where(path => path.pair == pair and path.route == route)
        is some(path) {
      prove found.has(:on(path))
    }
    :nowhere(obstacle) => if found.unjudged.first_where(
      item => item.pair == pair and item.obstacle == obstacle
    ) is some(item) {
      prove found.has(:nowhere(item))
    }
  }
}
