// Leads from the totals in a survey's evidence back to single saved reports.
part of survey

spec fn is_part_of(state: State, since: Moment, report: Report, total: Total) -> Bool {
  counts(state, since, report)
    and report.pair == total.pair()
    and placement_of(state, report) == total.placement()
}

spec fn bears_out(report: Report, path: Path) -> Bool {
  match path.verdict {
    :healthy => report.probes.received > 0
    :lossy(_) => report.probes.lost() > 0
    :inconclusive(_) => true
  }
}

// What follows from a total's being right, in terms of single reports.
spec fn reflects_reports(state: State, since: Moment, total: Total) -> Bool {
  every report: Report {
    if is_part_of(state, since, report, total) { report.probes.lost() <= total.probes().lost() }
  }
    and any report: Report {
      is_part_of(state, since, report, total)
        and (total is not :on(_) or total is :on(path) and bears_out(report, path))
    }
}

proof fn right_total_reflects_reports(
  state: State,
  since: Moment,
  total: Total,
  reports: [Report],
  now: Moment,
  criteria: Criteria,
) {
  require every report: Report {
    reports.has(report) == (counts(state, since, report) and report.pair == total.pair())
  }

  require total.is_right(state.history(total.pair()), reports, now, criteria)
  claim reflects_reports(state, since, total)

  evidence.sums_reflect_reports(total.placement(), state.history(total.pair()), reports)
}

// Whether a report crossed all of the path's links, and bears out its verdict.
spec fn was_crossed(state: State, since: Moment, path: Path) -> Bool {
  any report: Report {
    counts(state, since, report)
      and bears_out(report, path)
      and every link in path.route { crossed(state, report, link) }
  }
}

proof fn path_was_crossed(state: State, since: Moment, found: Evidence, path: Path) {
  require found.paths.has(path)
  require every total: Total {
    if found.has(total) { reflects_reports(state, since, total) }
  }

  claim was_crossed(state, since, path)

  total = Total.on(path)
  prove found.has(total) and reflects_reports(state, since, total)
}

proof fn verdict_is_borne_out(
  state: State,
  since: Moment,
  now: Moment,
  criteria: Criteria,
  path: Path,
  reports: [Report],
) {
  require every report in reports { counts(state, since, report) and report.pair == path.pair }
  require Total.on(path).is_right(state.history(path.pair), reports, now, criteria)
  claim if path.is_healthy() { is_firm_and_recent(state, since, now, criteria, path) }
  claim if path.probes.exceeds(criteria.tolerance) {
    path.verdict is :lossy(_) | :inconclusive(:stale | :too_close)
  }

  prove if path.recent is not none {
    any report in reports {
      criteria.finds_recent(report, now)
        and evidence.place(state.history(path.pair), report.span) == :on(path.route)
    }
  }
}

// ## The steps of `of`

proof fn paths_are_borne_out(
  state: State,
  since: Moment,
  now: Moment,
  criteria: Criteria,
  found: Evidence,
) {
  require found == gather(state, since, now, criteria)
  claim every path in found.paths { path.verdict == criteria.judge(path.probes, path.recent) } by {
    prove found.has(:on(path))
  }

  claim every path in found.paths { was_crossed(state, since, path) } by {
    path_was_crossed(state, since, found, path)
  }

  claim every path in found.paths {
    (not path.is_healthy() or is_firm_and_recent(state, since, now, criteria, path))
      and (not path.probes.exceeds(criteria.tolerance)
        or path.verdict is :lossy(_) | :inconclusive(:stale | :too_close))
  } by {
    reports = state.reports_ending_after(path.pair, since)
    verdict_is_borne_out(state, since, now, criteria, path, reports)
  }
}

proof fn each_report_has_a_total(
  state: State,
  since: Moment,
  now: Moment,
  criteria: Criteria,
  found: Evidence,
) {
  require found == gather(state, since, now, criteria)
  claim every report: Report {
    if counts(state, since, report) {
      any total: Total { found.has(total) and is_part_of(state, since, report, total) }
    }
  } by {
    counted_total_exists(found, report.pair, placement_of(state, report))
  }
}

// A path with bad recent probes is lossy, so it counts in the trend of each suspect that it
// crosses.
proof fn bad_paths_avoid_ended_suspects(
  paths: [Path],
  suspects: [diagnosis.Suspect],
  criteria: Criteria,
) {
  require every path in paths { path.verdict == criteria.judge(path.probes, path.recent) }
  require every suspect in suspects { suspect.is_right(paths, criteria) }
  claim every suspect in suspects {
    every path in paths {
      if path.recent is some(recent)
          and criteria.finds_bad(recent)
          and suspect.trend.status is :ended {
        every link in suspect.group.links { not path.route.has(link) }
      }
    }
  }
}

// ## For src/excerpt.stet

pub proof fn path_is_on_a_saved_route(
  state: State,
  now: Moment,
  window: Duration,
  criteria: Criteria,
  path: Path,
) {
  require of(state, now, window, criteria).evidence.paths.has(path)
  claim every link in path.route { state.history(path.pair).has_link(link) }

  prove Total.on(path).is_right(
    state.history(path.pair),
    state.reports_ending_after(path.pair, now - window),
    now,
    criteria,
  )
}
