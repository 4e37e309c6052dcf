// The saved data, and the rules that every change to it keeps. Its methods are in state/.
//
// This module's claims give limits and ages as bare numbers, taken from README.md. If they used the
// code's constants, a slip in one would change the claim too, and it would still be proved.
import server/saved_state
import server/store
import ./network { Link, Pair }
import ./rejection { Rejection }
import ./reports { Probes, Report }
import ./routes { Change, History, Span }

part state/routes, state/reports, state/room, state/expiry

const max_pairs = 20_000
const max_reports = 1_500_000
const max_reports_per_pair = 4_000  // This is enough for one a second.

// A report is saved as it came, and only judged when it's read. So a route that's supplied late, or
// corrected, still applies to it.
pub type ReportKey = (Pair, Moment)  // The moment is the end of its span.
data ReportRow { start: Moment, probes: Probes }

// A pair's last withdrawal is never forgotten, so only the pairs with routes count toward the
// limit.
pub data RouteIndexes { has_route: store.Index<Bool> }

pub RouteIndexes is store.Indexes<Pair, History> {
  fn add_keys(edit self, _pair: Pair, history: History) { @has_route.add(history.has_route()) }
}

pub type State {
  pub readonly routes: store.Table<Pair, History, store.InMemory, RouteIndexes> = store.Table(),
  reports: store.Table<ReportKey, ReportRow> = store.Table(max_rows: max_reports),
}

pub State is store.Tables

pub const database = saved_state.Database<State>.new()

pub fn State.new() -> State { State {} }

// ## Rules

pub State is saved_state.Stored {
  // These are proved of every change, so they don't run.
  fn rules(before: State, after: State, edit tx: saved_state.Tx) {
    if not tx.skips_proof {
      proved require if before.is_valid() { after.is_valid() }
      proved require after.keeps_reports(before, tx.now)
      proved require after.keeps_routes(before, tx.now)
    }
  }
}

// Each saved span lasts for up to an hour, and no two of one pair's overlap.
pub spec fn State.is_valid(self) -> Bool {
  every key: ReportKey {
    if @reports.row(key) is some(row) {
      0s < key.1 - row.start <= 1h and every other: ReportKey {
        if other.0 == key.0 and other.1 < key.1 and @reports.row(other) is not none {
          other.1 <= row.start
        }
      }
    }
  }
}

// A report stays as it came until an hour after its span ends.
spec fn State.keeps_reports(self, before: State, now: Moment) -> Bool {
  every key: ReportKey {
    if before.reports.row(key) is some(row) and key.1 > now - 1h { @reports.row(key) == row }
  }
}

// Each pair's history is left as it was, or is edited in one of three ways.
spec fn State.keeps_routes(self, before: State, now: Moment) -> Bool {
  every pair: Pair {
    (ours, theirs) = (@history(pair), before.history(pair))

    // ROUTE and WITHDRAW add a change, or replace the one that has the same `since`.
    is_addition = ours.has_every_moment_of(theirs)

    // CANCEL removes a change that hasn't taken effect.
    is_cancellation = ours.has_same_past(now, theirs)

    // Expiry drops only what had been replaced two hours ago, so the route since then is as it was.
    is_expiry = ours.agrees_from(now - 2h, theirs) and ours.keeps_changes_from(now - 2h, theirs)

    is_addition or is_cancellation or is_expiry
  }
}

pub proof fn two_hours_of_routes_are_enough(state: State, report: Report, now: Moment) {
  require state.is_valid() and state.has_report(report)
  claim if report.span.end > now - 1h { report.span.start >= now - 2h }
}

pub proof fn new_state_is_valid() { claim State {}.is_valid() }

pub proof fn no_moment_is_reported_twice(state: State, a: Report, b: Report, time: Moment) {
  require state.is_valid() and state.has_report(a) and state.has_report(b)
  claim if a.pair == b.pair and a.span.has(time) and b.span.has(time) { a == b }
}
