// The saved data.
import server/saved_state
import server/store
import ./network { Pair }
import ./rejection { Rejection }
import ./reports { Probes, Report }
import ./routes { Change, History, Span }

const max_pairs = 20_000
const max_reports = 1_500_000
const max_reports_per_pair = 4_000  // This is enough for one a second.
const end_of_time = Moment.checked_from_micros(1 << 59) else panic("that's the last Moment")

// A report is saved as it came, and only judged when it's read. So a route that's supplied late, or
// corrected, still applies to it.
pub type ReportKey = (Pair, Moment)  // The moment is the end of its span.
data ReportRow { start: Moment, probes: Probes }

// A pair's last withdrawal is never forgotten, so only the pairs with routes count toward the
// limit.
pub data RouteIndexes { has_route: store.Index<Bool> }

pub RouteIndexes is store.Indexes<Pair, History> {
  fn add_keys(edit self, _pair: Pair, history: History) { @has_route.add(history.has_route()) }
}

pub type State {
  pub readonly routes: store.Table<Pair, History, store.InMemory, RouteIndexes> = store.Table(),
  reports: store.Table<ReportKey, ReportRow> = store.Table(max_rows: max_reports),
}

pub State is store.Tables

pub State is saved_state.Stored {
  // These are proved of every change, so they don't run.
  fn rules(before: State, after: State, edit tx: saved_state.Tx) {
    if not tx.skips_proof {
      proved require if before.is_valid() { after.is_valid() }
      proved require after.keeps_reports(before, tx.now)
      proved require after.keeps_routes(before, tx.now)
    }
  }
}

// Each saved span lasts for up to an hour, and no two of one pair's overlap.
pub spec fn State.is_valid(self) -> Bool {
  every key: ReportKey {
    if @reports.row(key) is some(row) {
      0s < key.1 - row.start <= 1h and every other: ReportKey {
        if other.0 == key.0 and other.1 < key.1 and @reports.row(other) is not none {
          other.1 <= row.start
        }
      }
    }
  }
}

// A report stays as it came until an hour after its span ends.
spec fn State.keeps_reports(self, before: State, now: Moment) -> Bool {
  every key: ReportKey {
    if before.reports.row(key) is some(row) and key.1 > now - 1h { @reports.row(key) == row }
  }
}

// The team may add to a history, correct it, or call off what hasn't taken effect. Any other change
// leaves the route as it was from two hours ago on, and drops only what had been replaced by then.
spec fn State.keeps_routes(self, before: State, now: Moment) -> Bool {
  every pair: Pair {
    (ours, theirs) = (@history(pair), before.history(pair))
    ours.has_every_moment_of(theirs)
      or ours.has_same_past(now, theirs)
      or (ours.agrees_from(now - 2h, theirs) and ours.keeps_changes_from(now - 2h, theirs))
  }
}

pub proof fn two_hours_of_routes_are_enough(state: State, report: Report, now: Moment) {
  require state.is_valid() and state.has_report(report)
  claim if report.span.end > now - 1h { report.span.start >= now - 2h }
}

pub proof fn new_state_is_valid() { claim State {}.is_valid() }

pub proof fn no_moment_is_reported_twice(state: State, a: Report, b: Report, time: Moment) {
  require state.is_valid() and state.has_report(a) and state.has_report(b)
  claim if a.pair == b.pair and a.span.has(time) and b.span.has(time) { a == b }
}

pub const database = saved_state.Database<State>.new()

pub fn State.new() -> State { State {} }

// ## Routes

pub fn State.history(self, pair: Pair) -> History { @routes.get(pair) else History() }

fn State.count_pairs_with_routes(self) -> Int { @routes.count_by(it => it.has_route, true) }

pub fn State.change_route(edit self, pair: Pair, change: Change) {
  claim succeeds
    or (not @history(pair).has_route() and @count_pairs_with_routes() >= 20_000)
    or @history(pair).changes.size >= 256
  claim if succeeds { @history(pair).changes.has(change) }
  claim @history(pair).has_every_moment_of((old self).history(pair))
  claim every other in @history(pair).changes {
    other == change or (old self).history(pair).changes.has(other)
  }

  claim every other: Pair {
    other == pair or @history(other) == (old self).history(other)
  }

  var history = @history(pair)
  needs_room = not change.route.is_empty() and not history.has_route()
  if needs_room and @count_pairs_with_routes() >= max_pairs { fail Rejection.too_many_pairs }
  history.record(change)
  @routes.put(pair, history)
}

pub fn State.cancel_change(edit self, pair: Pair, since: Moment, now: Moment) {
  claim (fails Rejection(:too_late)) == (since <= now)
  claim succeeds
    == (since > now and (old self).history(pair).changes.any(change => change.since == since))

  // It removes the change that it names, and no other.
  claim every other: Pair {
    every change: Change {
      is_named = succeeds and other == pair and change.since == since
      @history(other).changes.has(change)
        == ((old self).history(other).changes.has(change) and not is_named)
    }
  }

  // The route stays as it was, at every time up to the present.
  claim every time: Moment {
    if time <= now {
      @history(pair).route_at(time) == (old self).history(pair).route_at(time)
    }
  }

  var history = @history(pair)
  history.cancel(since, now)
  if history.changes.is_empty() { @routes.remove(pair) } else { @routes.put(pair, history) }
}

// ## Reports

fn report_from(key: ReportKey, row: ReportRow) -> Report {
  Report { pair: key.0, span: Span { start: row.start, end: key.1 }, probes: row.probes }
}

pub spec fn State.has_report(self, report: Report) -> Bool {
  @reports.row((report.pair, report.span.end)) is some(row)
    and row.start == report.span.start
    and row.probes == report.probes
}

// Adding a report that's already here succeeds, and changes nothing.
pub fn State.add_report(edit self, report: Report, now: Moment) {
  claim every other: Report {
    @has_report(other) == ((old self).has_report(other) or (succeeds and other == report))
  }

  // A report is refused only for one of the reasons that README.md gives.
  claim if report.span.end - report.span.start <= 1h and now - 1h < report.span.end <= now + 1m {
    succeeds or fails Rejection(:overlap) or fails Rejection(:too_many_reports)
  }

  claim if fails Rejection(:overlap) {
    any other: Report {
      @has_report(other)
        and other != report
        and other.pair == report.pair
        and other.span.overlaps(report.span)
    }
  }

  claim if @is_valid() and fails Rejection(:too_many_reports) {
    not @has_report(report)
      and (@reports.count_in(:all) >= 1_500_000 or @reports.count_in(:under(report.pair)) >= 4_000)
  }

  // **No refusal is hidden.**
  claim if (old self).shortage() returns told {
    if fails Rejection(:too_many_reports) { told.covers(report.pair) }
  }

  report.check_times(now)
  if @first_overlap(report.pair, report.span) is some(earlier) {
    if earlier == report { return }
    fail Rejection.overlap
  }

  if @is_server_full() or @is_pair_full(report.pair) { fail Rejection.too_many_reports }
  @reports.insert((report.pair, report.span.end), ReportRow {
    start: report.span.start,
    probes: report.probes,
  })
}

// A pair's saved spans never overlap, so only the first to end after this one's start can matter.
fn State.first_overlap(self, pair: Pair, span: Span) -> Report? {
  claim if result is some(found) {
    @has_report(found) and found.pair == pair and found.span.overlaps(span)
  }

  claim if result is none and @is_valid() {
    every key: ReportKey {
      if key.0 == pair and @reports.row(key) is some(row) {
        key.1 <= span.start or span.end <= row.start
      }
    }
  }

  (key, row) = try @first_row_after((pair, span.start))
  if key.0 == pair and row.start < span.end { report_from(key, row) } else { none }
}

fn State.first_row_after(self, cut: ReportKey) -> (ReportKey, ReportRow)? {
  claim if result is some((key, row)) { key > cut and @reports.row(key) == row }
  claim every other: ReportKey {
    if other > cut and @reports.row(other) is not none { result is some((key, _)) and key <= other }
  }

  var rows = @rows_after(cut)
  first = try rows.next()
  (first.key(), first.value())
}

fn State.rows_after(self, cut: ReportKey) -> store.Iter<ReportKey, ReportRow> {
  from self
  claim not result.has_started and result.rows_allowed() > 0
  claim identical(result.plan, store.WalkPlan { rows: result.rows_left(), is_exact: true })
  claim every key: ReportKey {
    result.plan.rows.get(key) == if key > cut { @reports.row(key) } else { none }
  }

  // The prover knows that these two walks have every row between them, in order. But with a record
  // in the key, it doesn't know where they meet, so the row on each side is checked.
  var earlier = @reports.all().through(cut).reversed(), later = @reports.all().after(cut)
  if earlier.next() is some(last) and last.key() > cut { panic("the store's keys are in order") }
  if later.next() is some(first) and first.key() <= cut { panic("the store's keys are in order") }
  @reports.all().after(cut)
}

pub fn State.pairs_with_reports(self) -> List<Pair> {
  claim every key: ReportKey {
    if @reports.row(key) is not none { result.has(key.0) }
  }

  claim every report: Report {
    if @has_report(report) { result.has(report.pair) }
  }

  claim result.all_distinct(pair => pair)

  var pairs = List<Pair>(), rows = @reports.all()
  first = rows.next() else return pairs
  var pair = first.key().0
  loop {
    invariant every earlier in pairs { earlier < pair }
    invariant pairs.all_distinct(earlier => earlier)
    invariant every key: ReportKey {
      if key.0 < pair and @reports.row(key) is not none { pairs.has(key.0) }
    }

    pairs.push(pair)
    (next, _) = @first_row_after((pair, end_of_time)) else return pairs
    pair = next.0
  }
}

pub fn State.reports_ending_after(self, pair: Pair, time: Moment) -> List<Report> {
  claim every report: Report {
    result.has(report) == (@has_report(report) and report.pair == pair and report.span.end > time)
  }

  // They're in order, so none comes twice.
  claim every i in 1..result.size { result[i - 1].span.end < result[i].span.end }

  rows = @rows_after((pair, time)).under(pair).to_list()
  rows.map(((key, row)) => report_from(key, row))
}

// ## Room for reports

fn State.is_server_full(self) -> Bool { @reports.size() >= max_reports }

fn State.is_pair_full(self, pair: Pair) -> Bool {
  @reports.count_under(pair) >= max_reports_per_pair
}

// Where there's no room for another report. The pairs are in order.
pub data Shortage { is_server_full: Bool, full_pairs: List<Pair> }

pub spec fn Shortage.covers(self, pair: Pair) -> Bool { @is_server_full or @full_pairs.has(pair) }

pub fn State.shortage(self) -> Shortage {
  claim result.is_server_full == (@reports.count_in(:all) >= 1_500_000)
  claim every pair: Pair {
    result.full_pairs.has(pair) == (@reports.count_in(:under(pair)) >= 4_000)
  }

  prove every pair: Pair {
    if @reports.count_in(:under(pair)) > 0 {
      any key: ReportKey { key.0 == pair and @reports.row(key) is not none }
    }
  }

  Shortage {
    is_server_full: @is_server_full(),
    full_pairs: @pairs_with_reports().filter(pair => @is_pair_full(pair)),
  }
}

// ## Expiry

// Returns the first `limit` of those that come after `last`.
pub fn State.expired_reports(self, now: Moment, limit: Int, last: ReportKey?) -> List<ReportKey> {
  var keys = List<ReportKey>(), cut = last
  while keys.size < limit {
    var rows = @reports.all().after(cut)
    first = rows.next() else break
    (pair, end) = first.key()
    expired = @reports.all().from((pair, end)).through((pair, now - reports.max_age))
    keys.append(expired.limit(limit - keys.size).keys())
    cut = (pair, end_of_time)
  }

  keys
}

// Each is tested again, since the clock may have been set back after it was found.
pub fn State.remove_expired_reports(edit self, keys: [ReportKey], now: Moment) {
  claim @keeps_reports(old self, now)

  for key in keys {
    if key.1 <= now - reports.max_age { @reports.remove(key) }
  }
}

// Returns those that come after `last`, until their histories have `limit` changes and links in
// all.
pub fn State.pairs_with_expired_routes(self, now: Moment, limit: Int, last: Pair?) -> List<Pair> {
  var pairs = List<Pair>(), size = 0
  for row in @routes.all().after(last) {
    if row.value().count_obsolete(reports.earliest_start(now)) == 0 { continue }
    pairs.push(row.key())
    size += row.value().changes.sum(change => 1 + change.route.size)
    if size >= limit { break }
  }

  pairs
}

pub fn State.remove_expired_routes(edit self, pairs: [Pair], now: Moment) {
  claim every pair: Pair {
    @history(pair).agrees_from(now - 2h, (old self).history(pair))
      and @history(pair).keeps_changes_from(now - 2h, (old self).history(pair))
  }

  for pair in pairs {
    var history = @history(pair)
    history.forget_before(reports.earliest_start(now))
    @routes.put(pair, history)
  }
}
