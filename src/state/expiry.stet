// Finds and removes old data, a batch at a time. src/expiry.stet decides when.
part of state

// Returns the first `limit` of those that come after `last`.
pub fn State.expired_reports(self, now: Moment, limit: Int, last: ReportKey?) -> List<ReportKey> {
  var keys = List<ReportKey>(), cut = last
  while keys.size < limit {
    var rows = @reports.all().after(cut)
    first = rows.next() else break
    (pair, end) = first.key()
    expired = @reports.all().from((pair, end)).through((pair, now - reports.max_age))
    keys.append(expired.limit(limit - keys.size).keys())
    cut = last_possible_key(pair)  // Its other reports haven't expired, or else the batch is full.
  }

  keys
}

// Each is tested again, since the clock may have been set back after it was found.
pub fn State.remove_expired_reports(edit self, keys: [ReportKey], now: Moment) {
  claim @keeps_reports(old self, now)

  for key in keys {
    if key.1 <= now - reports.max_age { @reports.remove(key) }
  }
}

// Returns those that come after `last`, until their histories have `limit` changes and links in
// all.
pub fn State.pairs_with_expired_routes(self, now: Moment, limit: Int, last: Pair?) -> List<Pair> {
  var pairs = List<Pair>(), size = 0
  for row in @routes.all().after(last) {
    if row.value().count_obsolete(reports.earliest_start(now)) == 0 { continue }
    pairs.push(row.key())
    size += row.value().changes.sum(change => 1 + change.route.size)
    if size >= limit { break }
  }

  pairs
}

pub fn State.remove_expired_routes(edit self, pairs: [Pair], now: Moment) {
  claim every pair: Pair {
    @history(pair).agrees_from(now - 2h, (old self).history(pair))
      and @history(pair).keeps_changes_from(now - 2h, (old self).history(pair))
  }

  for pair in pairs {
    var history = @history(pair)
    history.forget_before(reports.earliest_start(now))
    @routes.put(pair, history)
  }
}
