// The saved data.
import server/saved_state
import server/store
import ./network { Pair }
import ./rejection { Rejection }
import ./reports { Probes, Report }
import ./routes { Change, History, Span }

const max_pairs = 20_000
const max_reports = 1_500_000
const max_reports_per_pair = 4_000  // This is enough for one a second.

// A report is saved as it came, and only judged when it's read. So a route that's supplied late, or
// corrected, still applies to it.
pub type ReportKey = (Pair, Moment)  // The moment is the end of its span.
data ReportRow { start: Moment, probes: Probes }

pub type State {
  pub readonly routes: store.Table<Pair, History> = store.Table(max_rows: max_pairs),
  reports: store.Table<ReportKey, ReportRow> = store.Table(max_rows: max_reports),
}

pub State is store.Tables

pub State is saved_state.Stored {
  fn rules(_before: State, _after: State, edit _tx: saved_state.Tx) {}
}

pub const database = saved_state.Database<State>.new()

pub fn State.new() -> State { State {} }

// ## Routes

pub fn State.history(self, pair: Pair) -> History { @routes.get(pair) else History() }

pub fn State.change_route(edit self, pair: Pair, change: Change) {
  if @routes.size() >= max_pairs and not @routes.has(pair) { fail Rejection.too_many_pairs }
  var history = @history(pair)
  history.record(change)
  @routes.put(pair, history)
}

// ## Reports

fn report_from(key: ReportKey, row: ReportRow) -> Report {
  Report { pair: key.0, span: Span { start: row.start, end: key.1 }, probes: row.probes }
}

// Adding a report that's already here succeeds, and changes nothing.
pub fn State.add_report(edit self, report: Report, now: Moment) {
  report.check_times(now)
  if @first_overlap(report.pair, report.span) is some(earlier) {
    if earlier == report { return }
    fail Rejection.overlap
  }

  if @reports.size() >= max_reports or @reports.count_under(report.pair) >= max_reports_per_pair {
    fail Rejection.too_many_reports
  }

  @reports.insert((report.pair, report.span.end), ReportRow {
    start: report.span.start,
    probes: report.probes,
  })
}

// A pair's saved spans never overlap, so only the first to end after this one's start can matter.
fn State.first_overlap(self, pair: Pair, span: Span) -> Report? {
  var later = @reports.all().under(pair).after((pair, span.start))
  row = try later.next()
  report = report_from(row.key(), row.value())
  if report.span.start < span.end { report } else { none }
}

pub fn State.pairs_with_reports(self) -> List<Pair> {
  var pairs = List<Pair>(), rest = @reports.all()
  while rest.next() is some(row) {
    pair = row.key().0
    rest = @reports.all().after(pair)
    pairs.push(pair)
  }

  pairs
}

pub fn State.reports_ending_after(self, pair: Pair, time: Moment) -> List<Report> {
  @reports.all().under(pair).after((pair, time)).map(row => report_from(row.key(), row.value()))
}

// ## Expiry

pub fn State.expired_reports(self, now: Moment) -> List<ReportKey> {
  @pairs_with_reports()
    .flat_map(pair => @reports.all().under(pair).through((pair, now - reports.max_age)).keys())
}

pub fn State.remove_reports(edit self, keys: [ReportKey]) {
  for key in keys { @reports.remove(key) }
}

pub fn State.pairs_with_expired_routes(self, now: Moment) -> List<Pair> {
  since = reports.earliest_start(now)
  @routes.all()
    .filter_map(row => if row.value().count_obsolete(since) > 0 { row.key() } else { none })
}

pub fn State.remove_expired_routes(edit self, pairs: [Pair], now: Moment) {
  for pair in pairs {
    var history = @history(pair)
    history.forget_before(reports.earliest_start(now))
    if history.changes.is_empty() { @routes.remove(pair) } else { @routes.put(pair, history) }
  }
}
