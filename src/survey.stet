// Works out all that a reader is told, from one snapshot of the saved data.
import ./advice { Candidate, Suggestion }
import ./diagnosis { Diagnosis }
import ./evidence { Evidence, Path, Placement, Total }
import ./network { Link, Pair }
import ./reports { Report, Tolerance }
import ./state { State }

pub data Survey { evidence: Evidence, diagnosis: Diagnosis, suggestion: Suggestion? }

// Whether it's saved, and its span ends after `since`.
spec fn counts(state: State, since: Moment, report: Report) -> Bool {
  state.has_report(report) and report.span.end > since
}

spec fn placement_of(state: State, report: Report) -> Placement {
  evidence.place(state.history(report.pair), report.span)
}

// Uses the reports whose spans ended within the last `window`.
pub fn of(state: State, now: Moment, window: Duration, tolerance: Tolerance) -> Survey {
  claim result.evidence == gather(state, now - window, tolerance)
  claim identical(result.diagnosis, diagnosis.diagnose(result.evidence.paths, known_links(state)))

  evidence = gather(state, now - window, tolerance)
  diagnosis = diagnosis.diagnose(evidence.paths, known_links(state))
  suggestion = advice.suggest(unmeasured(state, evidence.paths, now), diagnosis)
  Survey { evidence, diagnosis, suggestion }
}

fn gather(state: State, since: Moment, tolerance: Tolerance) -> Evidence {
  claim every pair: Pair {
    every placement: Placement {
      is_measured = any report: Report {
        counts(state, since, report)
          and report.pair == pair
          and placement_of(state, report) == placement
      }

      result.count(pair, placement) == if is_measured { 1 } else { 0 }
    }
  }

  claim every total: Total {
    if result.has(total) {
      total.is_right(
        state.history(total.pair),
        state.reports_ending_after(total.pair, since),
        tolerance,
      )
    }
  }

  var found = Evidence {}
  pairs = state.pairs_with_reports()
  for at, pair in pairs {
    invariant every other: Pair {
      every placement: Placement {
        is_measured = pairs[..at].has(other) and any report: Report {
          counts(state, since, report)
            and report.pair == other
            and placement_of(state, report) == placement
        }

        found.count(other, placement) == if is_measured { 1 } else { 0 }
      }
    }

    invariant every total: Total {
      if found.has(total) {
        total.is_right(
          state.history(total.pair),
          state.reports_ending_after(total.pair, since),
          tolerance,
        )
      }
    }

    found.add(pair, state.history(pair), state.reports_ending_after(pair, since), tolerance)
  }

  found
}

spec fn is_in_a_route(state: State, link: Link) -> Bool {
  any pair: Pair { state.history(pair).has_link(link) }
}

fn known_links(state: State) -> Set<Link> {
  claim every link: Link { result.has(link) == is_in_a_route(state, link) }

  var links = Set<Link>()
  for row in state.routes.all() {
    invariant every link: Link {
      links.has(link) == any pair: Pair {
        not _rest.rows_left().has(pair) and state.history(pair).has_link(link)
      }
    }

    row.value().add_links_to(edit links)
  }

  links
}

// The pairs whose present route hasn't been measured, even if an earlier one has.
fn unmeasured(state: State, paths: [Path], now: Moment) -> List<Candidate> {
  measured = Set.of(paths.map(path => Candidate { pair: path.pair, route: path.route }))
  var candidates =
    state.routes.all().map(row => Candidate { pair: row.key(), route: row.value().route_at(now) })
  candidates.retain(candidate => not measured.has(candidate))
  candidates
}
