// Leads from the totals in a survey's evidence back to single saved reports.
part of survey

spec fn is_part_of(state: State, since: Moment, report: Report, total: Total) -> Bool {
  counts(state, since, report)
    and report.pair == total.pair()
    and placement_of(state, report) == total.placement()
}

spec fn bears_out(report: Report, path: Path) -> Bool {
  match path.verdict {
    :healthy => report.probes.received > 0
    :lossy(_) => report.probes.lost() > 0
    :inconclusive(_) => true
  }
}

// What follows from a total's being right, in terms of single reports.
spec fn reflects_reports(state: State, since: Moment, total: Total) -> Bool {
  every report: Report {
    if is_part_of(state, since, report, total) { report.probes.lost() <= total.probes().lost() }
  }
    and any report: Report {
      is_part_of(state, since, report, total)
        and (total is not :on(_) or total is :on(path) and bears_out(report, path))
    }
}

proof fn right_total_reflects_reports(
  state: State,
  since: Moment,
  total: Total,
  reports: [Report],
  now: Moment,
  criteria: Criteria,
) {
  require every report: Report {
    reports.has(report) == (counts(state, since, report) and report.pair == total.pair())
  }

  require total.is_right(state.history(total.pair()), reports, now, criteria)
  claim reflects_reports(state, since, total)

  evidence.sums_reflect_reports(total.placement(), state.history(total.pair()), reports)
}

// Whether a report crossed all of the path's links, and bears out its verdict.
spec fn was_crossed(state: State, since: Moment, path: Path) -> Bool {
  any report: Report {
    counts(state, since, report)
      and bears_out(report, path)
      and every link in path.route { crossed(state, report, link) }
  }
}

proof fn path_was_crossed(state: State, since: Moment, found: Evidence, path: Path) {
  require found.paths.has(path)
  require every total: Total {
    if found.has(total) { reflects_reports(state, since, total) }
  }

  claim was_crossed(state, since, path)

  total = Total.on(path)
  prove found.has(total) and reflects_reports(state, since, total)
}

proof fn verdict_is_borne_out(
  state: State,
  since: Moment,
  now: Moment,
  criteria: Criteria,
  path: Path,
  reports: [Report],
) {
  require every report in reports { counts(state, since, report) and report.pair == path.pair }
  require Total.on(path).is_right(state.history(path.pair), reports, now, criteria)
  claim if path.is_healthy() { is_firm_and_recent(state, since, now, criteria, path) }
  claim if path.probes.exceeds(criteria.tolerance) {
    path.verdict is :lossy(_) | :inconclusive(:stale | :too_close)
  }

  prove if path.recent is not none {
    any report in reports {
      report.span.end > now - 1m * criteria.recent
        and evidence.place(state.history(path.pair), report.span) == :on(path.route)
    }
  }
}

pub proof fn path_is_on_a_saved_route(
  state: State,
  now: Moment,
  window: Duration,
  criteria: Criteria,
  path: Path,
) {
  require of(state, now, window, criteria).evidence.paths.has(path)
  claim every link in path.route { state.history(path.pair).has_link(link) }

  prove Total.on(path).is_right(
    state.history(path.pair),
    state.reports_ending_after(path.pair, now - window),
    now,
    criteria,
  )
}

// A path with bad recent probes is lossy, so it's one of the paths of each group that it crosses.
proof fn bad_path_avoids_ended_suspect(
  paths: [Path],
  suspect: diagnosis.Suspect,
  criteria: Criteria,
  path: Path,
) {
  require every link in suspect.group.links { suspect.trend.is_right(link, paths, criteria) }
  require paths.has(path) and path.verdict == criteria.judge(path.probes, path.recent)
  claim if path.recent is some(recent)
      and criteria.finds_bad(recent)
      and suspect.trend.status is :ended {
    every link in suspect.group.links { not path.route.has(link) }
  }
}
