// Works out all that a reader is told, from one snapshot of the saved data.
import ./advice { Candidate, Suggestion }
import ./diagnosis { Diagnosis }
import ./evidence { Evidence, Path, Placement, Total, counted_total_exists }
import ./network { Link, Pair }
import ./reports { Report }
import ./state { Shortage, State }
import ./weighing { Criteria }

part proofs/survey

pub data Survey {
  shortage: Shortage,
  evidence: Evidence,
  diagnosis: Diagnosis,
  suggestion: Suggestion?,
}

// Whether it's saved, and its span ends after `since`.
spec fn counts(state: State, since: Moment, report: Report) -> Bool {
  state.has_report(report) and report.span.end > since
}

spec fn placement_of(state: State, report: Report) -> Placement {
  evidence.place(state.history(report.pair), report.span)
}

// Whether the link was on the pair's route at every moment of the report's span.
spec fn crossed(state: State, report: Report, link: Link) -> Bool {
  every time: Moment {
    if report.span.has(time) { state.history(report.pair).route_at(time).has(link) }
  }
}

// Whether the path has good probes, isn't lossy, and has a recent report among those that count.
spec fn is_firm_and_recent(
  state: State,
  since: Moment,
  now: Moment,
  criteria: Criteria,
  path: Path,
) -> Bool {
  opaque
  criteria.finds_good(path.probes)
    and not criteria.finds_bad(path.probes)
    and not (path.recent is some(recent) and criteria.finds_bad(recent))
    and any report: Report {
      counts(state, since, report)
        and criteria.finds_recent(report, now)
        and report.pair == path.pair
        and placement_of(state, report) == :on(path.route)
    }
}

// Uses the reports whose spans ended within the last `window`.
pub fn of(state: State, now: Moment, window: Duration, criteria: Criteria) -> Survey {
  spec since = now - window
  claim result.shortage == state.shortage()
  claim result.evidence == gather(state, since, now, criteria)
  claim identical(
    result.diagnosis,
    diagnosis.diagnose(result.evidence.paths, known_links(state), criteria),
  )
  claim every suspect in result.diagnosis.suspects {
    suspect.is_right(result.evidence.paths, criteria)
  }

  // **No false all-clear.** A loss hasn't ended while any path across the suspect has bad recent
  // probes.
  claim every suspect in result.diagnosis.suspects {
    every path in result.evidence.paths {
      if path.recent is some(recent)
          and criteria.finds_bad(recent)
          and suspect.trend.status is :ended {
        every link in suspect.group.links { not path.route.has(link) }
      }
    }
  }

  // **No false comfort.** A link is healthy only if a probe crossed it and arrived.
  claim every link in result.diagnosis.healthy {
    any report: Report {
      counts(state, since, report) and crossed(state, report, link) and report.probes.received > 0
    }
  }

  // **Firm and recent.** Nothing less clears a link.
  claim every link in result.diagnosis.healthy {
    any path in result.evidence.paths {
      path.route.has(link) and is_firm_and_recent(state, since, now, criteria, path)
    }
  }

  // **No false blame.** A link is in doubt only if a probe that was sent over it was lost.
  claim every link: Link {
    if result.diagnosis.is_suspect(link) or result.diagnosis.is_possible(link) {
      any report: Report {
        counts(state, since, report) and crossed(state, report, link) and report.probes.lost() > 0
      }
    }
  }

  // **Unknown.** A saved route's link is listed as unknown unless a probe was sent over it.
  claim every link: Link {
    if is_in_a_route(state, link) {
      result.diagnosis.unknown.has(link) or any report: Report {
        counts(state, since, report) and crossed(state, report, link)
      }
    }
  }

  // **One answer for each link.**
  claim every link: Link {
    if is_in_a_route(state, link) { result.diagnosis.count_answers(link) == 1 }
  }

  // **No loss is hidden.** These are the verdicts that get a line in the reply.
  claim every path in result.evidence.paths {
    if path.probes.exceeds(criteria.tolerance) {
      path.verdict is :lossy(_) | :inconclusive(:stale | :too_close)
    }
  }

  // **No loss is left out.** Each report's lost probes are in a total for its pair.
  claim every report: Report {
    if counts(state, since, report) {
      any total: Total {
        result.evidence.has(total)
          and total.pair() == report.pair
          and total.probes().lost() >= report.probes.lost()
      }
    }
  }

  evidence = gather(state, now - window, now, criteria)
  diagnosis = diagnosis.diagnose(evidence.paths, known_links(state), criteria)
  suggestion = advice.suggest(unmeasured(state, evidence.paths, now), diagnosis)
  proof {
    paths_are_borne_out(state, since, now, criteria, evidence)
    each_report_has_a_total(state, since, now, criteria, evidence)
    bad_paths_avoid_ended_suspects(evidence.paths, diagnosis.suspects, criteria)
  }

  Survey { shortage: state.shortage(), evidence, diagnosis, suggestion }
}

fn gather(state: State, since: Moment, now: Moment, criteria: Criteria) -> Evidence {
  claim every pair: Pair {
    every placement: Placement {
      is_measured = any report: Report {
        counts(state, since, report)
          and report.pair == pair
          and placement_of(state, report) == placement
      }

      result.count(pair, placement) == if is_measured { 1 } else { 0 }
    }
  }

  claim every total: Total {
    if result.has(total) {
      total.is_right(
        state.history(total.pair()),
        state.reports_ending_after(total.pair(), since),
        now,
        criteria,
      )
    }
  }

  claim every total: Total {
    if result.has(total) { reflects_reports(state, since, total) }
  }

  var found = Evidence {}
  pairs = state.pairs_with_reports()
  for at, pair in pairs {
    invariant every other: Pair {
      every placement: Placement {
        is_measured = pairs[..at].has(other) and any report: Report {
          counts(state, since, report)
            and report.pair == other
            and placement_of(state, report) == placement
        }

        found.count(other, placement) == if is_measured { 1 } else { 0 }
      }
    }

    invariant every total: Total {
      if found.has(total) {
        total.is_right(
          state.history(total.pair()),
          state.reports_ending_after(total.pair(), since),
          now,
          criteria,
        )
      }
    }

    invariant every total: Total {
      if found.has(total) { reflects_reports(state, since, total) }
    }

    (history, reports) = (state.history(pair), state.reports_ending_after(pair, since))
    prove every total: Total {
      if total.pair() == pair and total.is_right(history, reports, now, criteria) {
        reflects_reports(state, since, total)
      }
    } by {
      right_total_reflects_reports(state, since, total, reports, now, criteria)
    }

    found.add(pair, history, reports, now, criteria)
  }

  found
}

spec fn is_in_a_route(state: State, link: Link) -> Bool {
  any pair: Pair { state.history(pair).has_link(link) }
}

fn known_links(state: State) -> Set<Link> {
  claim every link: Link { result.has(link) == is_in_a_route(state, link) }

  state.links_of_pairs(_ => true)
}

// The pairs whose present route has no conclusive measurement, even if an earlier one has.
pub fn unmeasured(state: State, paths: [Path], now: Moment) -> List<Candidate> {
  measured = Set.of(paths.filter_map(path => if path.is_conclusive() {
    Candidate { pair: path.pair, route: path.route }
  } else {
    none
  }))

  var candidates =
    state.routes.all().map(row => Candidate { pair: row.key(), route: row.value().route_at(now) })
  candidates.retain(candidate => not measured.has(candidate))
  candidates
}
