// Removes the reports and routes that can no longer affect a diagnosis.
import cores
import tasks
import server/rules
import ./state { database }

const interval = 1m

// Other writers wait for a change, and the store limits its size, so each is kept small.
const reports_per_change = 1_000
const pairs_per_change = 50  // Each one's history is written again, and can be half a megabyte.

// Runs until it's canceled.
pub fn run() {
  while tasks.sleep(interval) is :woke { run_once() }
}

pub fn run_once() {
  sweep(Clock.now()) catch failure { Log.line("can't remove old data: {failure}") }
}

fn sweep(now: Moment) {
  snapshot = database.state()
  (keys, pairs) = cores.compute(
    () => (snapshot.expired_reports(now), snapshot.pairs_with_expired_routes(now))
  ) else return

  // The clock may have been set back since `now` was read, so each change uses the earlier time.
  for batch in keys.chunks(reports_per_change) {
    database.change(
      rules.no_caller(),
      (state, tx) => state.remove_expired_reports(batch, min(now, tx.now)),
    )
  }

  for batch in pairs.chunks(pairs_per_change) {
    database.change(
      rules.no_caller(),
      (state, tx) => state.remove_expired_routes(batch, min(now, tx.now)),
    )
  }
}
