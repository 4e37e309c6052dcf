// Reads and changes the pairs' routes.
part of state

pub fn State.history(self, pair: Pair) -> History { @routes.get(pair) else History() }

// The links on any of the wanted pairs' routes, be it a past, present or future one.
pub fn State.links_of_pairs(self, is_wanted: pure fn(Pair) -> Bool) -> Set<Link> {
  claim every link: Link {
    result.has(link) == any pair: Pair { is_wanted(pair) and @history(pair).has_link(link) }
  }

  var links = Set<Link>()
  for row in @routes.all() {
    invariant every link: Link {
      links.has(link) == any pair: Pair {
        not _rest.rows_left().has(pair) and is_wanted(pair) and @history(pair).has_link(link)
      }
    }

    if is_wanted(row.key()) { row.value().add_links_to(edit links) }
  }

  links
}

fn State.count_pairs_with_routes(self) -> Int { @routes.count_by(it => it.has_route, true) }

pub fn State.change_route(edit self, pair: Pair, change: Change) {
  claim succeeds
    or (not @history(pair).has_route() and @count_pairs_with_routes() >= 20_000)
    or @history(pair).changes.size >= 256
  claim if succeeds { @history(pair).changes.has(change) }
  claim @history(pair).has_every_moment_of((old self).history(pair))
  claim every other in @history(pair).changes {
    other == change or (old self).history(pair).changes.has(other)
  }

  claim every other: Pair {
    other == pair or @history(other) == (old self).history(other)
  }

  var history = @history(pair)
  needs_room = not change.route.is_empty() and not history.has_route()
  if needs_room and @count_pairs_with_routes() >= max_pairs { fail Rejection.too_many_pairs }
  history.record(change)
  @routes.put(pair, history)
}

pub fn State.cancel_change(edit self, pair: Pair, since: Moment, now: Moment) {
  claim (fails Rejection(:too_late)) == (since <= now)
  claim succeeds
    == (since > now and (old self).history(pair).changes.any(change => change.since == since))

  // It removes the change that it names, and no other.
  claim every other: Pair {
    every change: Change {
      is_named = succeeds and other == pair and change.since == since
      @history(other).changes.has(change)
        == ((old self).history(other).changes.has(change) and not is_named)
    }
  }

  // The route stays as it was, at every time up to the present.
  claim every time: Moment {
    if time <= now {
      @history(pair).route_at(time) == (old self).history(pair).route_at(time)
    }
  }

  var history = @history(pair)
  history.cancel(since, now)
  if history.changes.is_empty() { @routes.remove(pair) } else { @routes.put(pair, history) }
}
