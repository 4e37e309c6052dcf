// The routes that one pair of sites has had over time.
import server/store
import ./network { Link, Route }
import ./rejection { Rejection }

const max_changes = 256

// A stretch of time, which includes its start but not its end.
pub data Span { start: Moment, end: Moment } where start < end

pub fn Span.has(self, time: Moment) -> Bool { @start <= time < @end }

pub spec fn Span.overlaps(self, other: Span) -> Bool { @start < other.end and other.start < @end }

// A route is in force from `since` until the next change.
pub data Change { since: Moment, route: Route }

pub type History { pub readonly changes: List<Change> = [] }
  // allow(slow-guard): a history has at most `max_changes` entries.
  claim every i in 0..@changes.size {
    every j in 0..i { @changes[j].since < @changes[i].since }
  }

pub History is store.Row

pub fn History.new() -> History { History {} }

// Whether this has a change at each moment that the other has one.
pub spec fn History.has_every_moment_of(self, other: History) -> Bool {
  every theirs in other.changes {
    any ours in @changes { ours.since == theirs.since }
  }
}

// Changes may be given in any order. One replaces any other that was given for the same moment.
pub fn History.record(edit self, change: Change) {
  claim if succeeds { @changes.has(change) }
  claim every other in old @changes { other.since == change.since or @changes.has(other) }
  claim every other in @changes { other == change or (old @changes).has(other) }

  at = @changes.find_where(other => other.since >= change.since) else @changes.size
  if at < @changes.size and @changes[at].since == change.since {
    @changes[at] = change
  } else {
    if @changes.size >= max_changes { fail Rejection.too_many_changes }
    @changes.insert(at, change)
  }
}

// Whether the two have the same changes, up to and including this time.
pub spec fn History.has_same_past(self, time: Moment, other: History) -> Bool {
  every change: Change {
    if change.since <= time { @changes.has(change) == other.changes.has(change) }
  }
}

// Calls off the change that's planned for `since`.
pub fn History.cancel(edit self, since: Moment, now: Moment) {
  claim every change: Change {
    @changes.has(change)
      == ((old @changes).has(change) and not (succeeds and change.since == since))
  }

  if since <= now { fail Rejection.too_late }
  at = @changes.find_where(change => change.since == since) else fail Rejection.no_such_change
  _ = @changes.remove(at)
}

// Whether this is the last change to have taken effect by that time.
spec fn History.is_in_force(self, change: Change, time: Moment) -> Bool {
  change.since <= time
    and every other in @changes { other.since <= change.since or other.since > time }
}

pub fn History.route_at(self, time: Moment) -> Route {
  claim every change in @changes {
    if @is_in_force(change, time) { result == change.route }
  }

  claim if @changes.all(change => change.since > time) { result.is_empty() }
  claim every link in result { @has_link(link) }

  at = @changes.find_last_where(change => change.since <= time) else return []
  @changes[at].route
}

// Returns the route that was in force throughout a span, or none if it changed along the way.
pub fn History.route_during(self, span: Span) -> Route? {
  claim if result is some(route) {
    every time: Moment {
      if span.has(time) { @route_at(time) == route }
    }
  }

  claim if result is none {
    any change in @changes {
      span.has(change.since) and @route_at(change.since) != @route_at(span.start)
    }
  }

  route = @route_at(span.start)
  if @changes.any(change => span.has(change.since) and change.route != route) { return none }
  route
}

// Whether any of the routes has this link, be it a past, present or future one.
pub spec fn History.has_link(self, link: Link) -> Bool {
  any change in @changes { change.route.has(link) }
}

pub fn History.add_links_to(self, edit links: Set<Link>) {
  claim every link: Link {
    links.has(link) == ((old links).has(link) or @has_link(link))
  }

  for change in @changes { links.extend(change.route) }
}

// Whether it has anything but withdrawals.
pub fn History.has_route(self) -> Bool { @changes.any(change => not change.route.is_empty()) }

// The number of changes at the front that had been replaced by this time.
pub fn History.count_obsolete(self, time: Moment) -> Size {
  @changes.find_last_where(change => change.since <= time) else 0
}

// Whether the two give the same route at this time, and at every later one.
pub spec fn History.agrees_from(self, time: Moment, other: History) -> Bool {
  every later: Moment {
    if later >= time { @route_at(later) == other.route_at(later) }
  }
}

// Whether each of the other's changes is here, unless a later one had taken effect by this time.
// Agreeing isn't enough, since a change also ends any route that's later backdated to before it.
pub spec fn History.keeps_changes_from(self, time: Moment, other: History) -> Bool {
  every theirs in other.changes {
    any ours in @changes { ours == theirs or theirs.since < ours.since <= time }
  }
}

pub fn History.forget_before(edit self, time: Moment) {
  claim @agrees_from(time, old self)
  claim @keeps_changes_from(time, old self)

  @changes.remove_range(0, @count_obsolete(time))
}
