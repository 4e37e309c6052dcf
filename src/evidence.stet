// Judges each report against its route, and adds up the probes on each path.
import ./network { Pair, Route }
import ./reports { Probes, Report, Tolerance }
import ./routes { History, Span }

// Why nobody can say which links a report's probes crossed.
pub type Obstacle = no_route | route_changed

// A pair on one route. A pair whose route has changed has a path for each route that was measured.
pub data Path { pair: Pair, route: Route, probes: Probes, is_lossy: Bool }

pub data Unjudged { pair: Pair, obstacle: Obstacle, probes: Probes, is_lossy: Bool }

pub data Evidence { paths: List<Path> = [], unjudged: List<Unjudged> = [] }

type Placement = on(Route) | nowhere(Obstacle)

fn place(history: History, span: Span) -> Placement {
  claim if result is :on(route) {
    not route.is_empty() and every time: Moment {
      if span.has(time) { history.route_at(time) == route }
    }
  }

  // A report is set aside only if it has to be.
  claim if result is :nowhere(:no_route) { history.route_at(span.start).is_empty() }
  claim if result is :nowhere(:route_changed) { history.route_during(span) is none }

  route = history.route_during(span) else return :nowhere(:route_changed)
  if route.is_empty() { :nowhere(:no_route) } else { :on(route) }
}

// The sum of `count` over the reports that have this placement.
spec fn total_at(
  placement: Placement,
  history: History,
  reports: [Report],
  count: fn(Probes) -> Int,
) -> Int {
  reports.sum(report => if place(history, report.span) == placement {
    count(report.probes)
  } else {
    0
  })
}

spec fn is_tally(totals: Map<Placement, Probes>, history: History, reports: [Report]) -> Bool {
  every placement: Placement {
    (totals.get(placement)?.sent else 0)
        == total_at(placement, history, reports, probes => probes.sent)
      and (totals.get(placement)?.received else 0)
        == total_at(placement, history, reports, probes => probes.received)
  }
}

fn tally(history: History, reports: [Report]) -> Map<Placement, Probes> {
  // Each report is counted once, where it belongs, and nothing else is counted.
  claim is_tally(result, history, reports)

  var totals = Map<Placement, Probes>()
  for at, report in reports {
    invariant is_tally(totals, history, reports[..at])

    placement = place(history, report.span)
    totals[placement] = if totals.get(placement) is some(total) {
      total.plus(report.probes)
    } else {
      report.probes
    }
  }

  totals
}

// Adds all of one pair's reports.
pub fn Evidence.add(
  edit self,
  pair: Pair,
  history: History,
  reports: [Report],
  tolerance: Tolerance,
) {
  for placement, probes in tally(history, reports) {
    is_lossy = probes.is_lossy(tolerance)
    match placement {
      :on(route) => @paths.push(Path { pair, route, probes, is_lossy })
      :nowhere(obstacle) => @unjudged.push(Unjudged { pair, obstacle, probes, is_lossy })
    }
  }
}
