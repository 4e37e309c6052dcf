// Works out all that a reader is told, from one snapshot of the saved data.
import ./diagnosis { Diagnosis }
import ./evidence { Evidence }
import ./network { Link }
import ./reports { Tolerance }
import ./state { State }

pub data Survey { evidence: Evidence, diagnosis: Diagnosis }

// Uses the reports whose spans ended within the last `window`.
pub fn of(state: State, now: Moment, window: Duration, tolerance: Tolerance) -> Survey {
  var evidence = Evidence {}
  for pair in state.pairs_with_reports() {
    evidence.add(
      pair,
      state.history(pair),
      state.reports_ending_after(pair, now - window),
      tolerance,
    )
  }

  diagnosis = diagnosis.diagnose(evidence.paths, known_links(state))
  Survey { evidence, diagnosis }
}

fn known_links(state: State) -> Set<Link> {
  var links = Set<Link>()
  for row in state.routes.all() {
    for change in row.value().changes { links.extend(change.route) }
  }

  links
}
