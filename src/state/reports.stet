// Adds reports, and finds them again.
part of state

const end_of_time = Moment.checked_from_micros(1 << 59) else panic("that's the last Moment")

// Keys are in order of pair, and then of time. So a search that begins after this key goes straight
// to the next pair, without reading the rest of this one's reports, of which there may be
// thousands.
fn last_possible_key(pair: Pair) -> ReportKey { (pair, end_of_time) }

fn report_from(key: ReportKey, row: ReportRow) -> Report {
  Report { pair: key.0, span: Span { start: row.start, end: key.1 }, probes: row.probes }
}

pub spec fn State.has_report(self, report: Report) -> Bool {
  @reports.row((report.pair, report.span.end)) is some(row)
    and row.start == report.span.start
    and row.probes == report.probes
}

// Adding a report that's already here succeeds, and changes nothing.
pub fn State.add_report(edit self, report: Report, now: Moment) {
  claim every other: Report {
    @has_report(other) == ((old self).has_report(other) or (succeeds and other == report))
  }

  // A report is refused only for one of the reasons that README.md gives.
  claim if report.span.end - report.span.start <= 1h and now - 1h < report.span.end <= now + 1m {
    succeeds or fails Rejection(:overlap) or fails Rejection(:too_many_reports)
  }

  claim if fails Rejection(:overlap) {
    any other: Report {
      @has_report(other)
        and other != report
        and other.pair == report.pair
        and other.span.overlaps(report.span)
    }
  }

  claim if @is_valid() and fails Rejection(:too_many_reports) {
    not @has_report(report)
      and (@reports.count_in(:all) >= 1_500_000 or @reports.count_in(:under(report.pair)) >= 4_000)
  }

  // **No refusal is hidden.**
  claim if (old self).shortage() returns told {
    if fails Rejection(:too_many_reports) { told.covers(report.pair) }
  }

  report.check_times(now)
  if @first_overlap(report.pair, report.span) is some(earlier) {
    if earlier == report { return }
    fail Rejection.overlap
  }

  if @is_server_full() or @is_pair_full(report.pair) { fail Rejection.too_many_reports }
  @reports.insert((report.pair, report.span.end), ReportRow {
    start: report.span.start,
    probes: report.probes,
  })
}

// A pair's saved spans never overlap, so only the first to end after this one's start can matter.
fn State.first_overlap(self, pair: Pair, span: Span) -> Report? {
  claim if result is some(found) {
    @has_report(found) and found.pair == pair and found.span.overlaps(span)
  }

  claim if result is none and @is_valid() {
    every key: ReportKey {
      if key.0 == pair and @reports.row(key) is some(row) {
        key.1 <= span.start or span.end <= row.start
      }
    }
  }

  (key, row) = try @first_row_after((pair, span.start))
  if key.0 == pair and row.start < span.end { report_from(key, row) } else { none }
}

fn State.first_row_after(self, cut: ReportKey) -> (ReportKey, ReportRow)? {
  claim if result is some((key, row)) { key > cut and @reports.row(key) == row }
  claim every other: ReportKey {
    if other > cut and @reports.row(other) is not none { result is some((key, _)) and key <= other }
  }

  var rows = @rows_after(cut)
  first = try rows.next()
  (first.key(), first.value())
}

fn State.rows_after(self, cut: ReportKey) -> store.Iter<ReportKey, ReportRow> {
  from self
  claim not result.has_started and result.rows_allowed() > 0
  claim identical(result.plan, store.WalkPlan { rows: result.rows_left(), is_exact: true })
  claim every key: ReportKey {
    result.plan.rows.get(key) == if key > cut { @reports.row(key) } else { none }
  }

  // The prover knows that these two walks have every row between them, in order. But with a record
  // in the key, it doesn't know where they meet, so the row on each side is checked.
  var earlier = @reports.all().through(cut).reversed(), later = @reports.all().after(cut)
  if earlier.next() is some(last) and last.key() > cut { panic("the store's keys are in order") }
  if later.next() is some(first) and first.key() <= cut { panic("the store's keys are in order") }
  @reports.all().after(cut)
}

pub fn State.pairs_with_reports(self) -> List<Pair> {
  claim every key: ReportKey {
    if @reports.row(key) is not none { result.has(key.0) }
  }

  claim every report: Report {
    if @has_report(report) { result.has(report.pair) }
  }

  claim result.all_distinct(pair => pair)

  var pairs = List<Pair>(), rows = @reports.all()
  first = rows.next() else return pairs
  var pair = first.key().0
  loop {
    invariant every earlier in pairs { earlier < pair }
    invariant pairs.all_distinct(earlier => earlier)
    invariant every key: ReportKey {
      if key.0 < pair and @reports.row(key) is not none { pairs.has(key.0) }
    }

    pairs.push(pair)
    (next, _) = @first_row_after(last_possible_key(pair)) else return pairs
    pair = next.0
  }
}

pub fn State.reports_ending_after(self, pair: Pair, time: Moment) -> List<Report> {
  claim every report: Report {
    result.has(report) == (@has_report(report) and report.pair == pair and report.span.end > time)
  }

  // They're in order, so none comes twice.
  claim every i in 1..result.size { result[i - 1].span.end < result[i].span.end }

  rows = @rows_after((pair, time)).under(pair).to_list()
  rows.map(((key, row)) => report_from(key, row))
}
