// Works out all that a reader is told, from one snapshot of the saved data.
import ./advice { Candidate, Suggestion }
import ./diagnosis { Diagnosis }
import ./evidence { Evidence, Path }
import ./network { Link }
import ./reports { Tolerance }
import ./state { State }

pub data Survey { evidence: Evidence, diagnosis: Diagnosis, suggestion: Suggestion? }

// Uses the reports whose spans ended within the last `window`.
pub fn of(state: State, now: Moment, window: Duration, tolerance: Tolerance) -> Survey {
  var evidence = Evidence {}
  for pair in state.pairs_with_reports() {
    evidence.add(
      pair,
      state.history(pair),
      state.reports_ending_after(pair, now - window),
      tolerance,
    )
  }

  diagnosis = diagnosis.diagnose(evidence.paths, known_links(state))
  suggestion = advice.suggest(unmeasured(state, evidence.paths, now), diagnosis)
  Survey { evidence, diagnosis, suggestion }
}

fn known_links(state: State) -> Set<Link> {
  var links = Set<Link>()
  for row in state.routes.all() {
    for change in row.value().changes { links.extend(change.route) }
  }

  links
}

// The pairs whose present route hasn't been measured, even if an earlier one has.
fn unmeasured(state: State, paths: [Path], now: Moment) -> List<Candidate> {
  measured = Set.of(paths.map(path => Candidate { pair: path.pair, route: path.route }))
  var candidates =
    state.routes.all().map(row => Candidate { pair: row.key(), route: row.value().route_at(now) })
  candidates.retain(candidate => not measured.has(candidate))
  candidates
}
