// The routes that one pair of sites has had over time.
import server/store
import ./network { Route }
import ./rejection { Rejection }

const max_changes = 256

// A route is in force from `since` until the next change.
pub data Change { since: Moment, route: Route }

pub type History { pub readonly changes: List<Change> = [] }
  // allow(slow-guard): a history has at most `max_changes` entries.
  claim every i in 0..@changes.size {
    every j in 0..i { @changes[j].since < @changes[i].since }
  }

pub History is store.Row

pub fn History.new() -> History { History {} }

// Changes may be given in any order. One replaces any other that was given for the same moment.
pub fn History.record(edit self, change: Change) {
  claim if succeeds { @changes.has(change) }
  claim every other in old @changes { other.since == change.since or @changes.has(other) }
  claim every other in @changes { other == change or (old @changes).has(other) }

  at = @changes.find_where(other => other.since >= change.since) else @changes.size
  if at < @changes.size and @changes[at].since == change.since {
    @changes[at] = change
  } else {
    if @changes.size >= max_changes { fail Rejection.too_many_changes }
    @changes.insert(at, change)
  }
}
