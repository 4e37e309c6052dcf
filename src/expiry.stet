// Removes the reports and routes that can no longer affect a diagnosis.
import cores
import tasks
import server/rules
import ./network { Pair }
import ./state { ReportKey, State, database }

const interval = 1m

// Old data is found and removed a batch at a time, so that it takes little memory however much
// there is, and other writers don't wait long.
const reports_per_batch = 1_000
const history_per_batch = 10_000  // in changes and links, since each history is written again

// Runs until it's canceled.
pub fn run() {
  while tasks.sleep(interval) is :woke { run_once() }
}

pub fn run_once() {
  sweep(Clock.now()) catch failure { Log.line("can't remove old data: {failure}") }
}

// The clock may have been set back since `now` was read, so each change uses the earlier time.
fn sweep(now: Moment) {
  var keys = List<ReportKey>()
  loop {
    keys = search(state => state.expired_reports(now, reports_per_batch, keys.last())) else return
    if keys.is_empty() { break }
    database.change(
      rules.no_caller(),
      (state, tx) => state.remove_expired_reports(keys, min(now, tx.now)),
    )
  }

  var pairs = List<Pair>()
  loop {
    pairs = search(state => state.pairs_with_expired_routes(now, history_per_batch, pairs.last()))
      else return
    if pairs.is_empty() { break }
    database.change(
      rules.no_caller(),
      (state, tx) => state.remove_expired_routes(pairs, min(now, tx.now)),
    )
  }
}

// Each search has its own snapshot, since one that was kept would hold on to all that's removed.
// Returns none if it's canceled.
fn search<T: Copy + Owned>(find: pure fn(State) -> List<T>) -> List<T>? {
  snapshot = database.state()
  cores.compute(() => find(snapshot))
}
