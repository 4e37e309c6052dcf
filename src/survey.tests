// Compares the saved state, the survey and its reply with the plain version in model.tests.
import random
import ./excerpt
import ./model { Model }
import ./network { Pair, Site }
import ./replies
import ./reports { Probes, Report }
import ./routes { Change, Span }
import ./samples
import ./weighing

// One site's name begins with another's, since the store finds a pair's reports by a prefix.
const pairs: List<Pair> = [
  Pair { from: "x", to: "y" },
  Pair { from: "x", to: "y-2" },
  Pair { from: "x-2", to: "y" },
  Pair { from: "y", to: "x" },
]

type Trial { rng: random.Rng, state: State = State(), plain: Model = Model { now: 1_000 } }

fn moment(minute: Int) -> Moment { Moment.epoch() + 1m * minute }

fn Trial.pick<T: Copy + Owned>(edit self, choices: [T]) -> T { choices[@rng.below(choices.size)] }

fn Trial.change_route(edit self) {
  pair = @pick(pairs)
  since = @plain.now + @pick([-180, -121, -120, -119, -90, -60, -15, -1, 0, 1, 30])
  route = samples.route(@pick<Text>(["", "a", "ab", "ba", "aba", "bcd", "cde", "cdfg", "eh", "i"]))
  @state.change_route(pair, Change { since: moment(since), route })
  @plain.change_route(model.Change {
    pair: pair.words(),
    since,
    links: route.map(link => "{link}"),
  })
}

// It names one of the latest changes, though perhaps for another pair.
fn Trial.cancel_change(edit self) {
  if @plain.changes.is_empty() { return }
  (pair, since) = (@pick(pairs), @pick(copy @plain.changes.last_items(4)).since)
  if @plain.cancel(pair.words(), since) {
    @state.cancel_change(pair, moment(since), moment(@plain.now))
  } else {
    expect @state.cancel_change(pair, moment(since), moment(@plain.now)) fails _
  }
}

fn Trial.add_report(edit self) {
  (pair, sent) = (@pick(pairs), @pick([100, 400, 900]))
  lost = @pick([0, 0, 0, 1, 2, 3, 4, 8, 9, 15, 16, 50, sent])
  end = @plain.now + @pick([-60, -59, -58, -30, -15, -14, -1, 0, 1, 2])
  start = end - @pick([1, 1, 1, 2, 15, 60, 61])
  report = Report {
    pair,
    span: Span { start: moment(start), end: moment(end) },
    probes: Probes { sent, received: sent - lost },
  }

  if @plain.add_report(model.Report { pair: pair.words(), start, end, sent, lost }) {
    for _ in 0..@pick([1, 2]) { @state.add_report(report, moment(@plain.now)) }
  } else {
    expect @state.add_report(report, moment(@plain.now)) fails _
  }
}

fn Trial.wait(edit self) {
  @plain.now += @pick([0, 1, 1, 1, 14, 45])
  @plain.remove_old_data()
  now = moment(@plain.now)
  @state.remove_expired_reports(@state.expired_reports(now, 1_000, none), now)
  @state.remove_expired_routes(@state.pairs_with_expired_routes(now, 1_000, none), now)
}

fn expect_reply(found: Survey, expected: [Text]) {
  reply = replies.of_survey(found)
  lines = reply.lines()
  expect lines[0] == "OK {lines.size - 1}"
  expect lines[1..].filter(line => not line.starts_with("measure ")).join("\n")
    == expected.join("\n")
}

// What would be suggested if no suspect were quiet.
fn best_of(candidates: [Candidate], whole: Survey) -> Suggestion? {
  var found = copy whole.diagnosis
  for edit suspect in found.suspects { suspect.trend.is_quiet = false }
  advice.suggest(candidates, found)
}

fn Trial.compare(self, window: Int, criteria: Criteria, site: Site) {
  now = moment(@plain.now)
  whole = of(@state, now, 1m * window, criteria)
  lines =
    @plain.diagnose(model.Settings { window, margin: criteria.margin, recent: criteria.recent })
  expect_reply(whole, lines)

  shown = excerpt.of(whole, @state, now, site)
  expect_reply(shown, @plain.cut_down(lines, site))

  // The pair to measure is the best of those that split no quiet suspect.
  allowed = unmeasured(@state, whole.evidence.paths, now)
    .filter(candidate => not @plain.splits_a_quiet_suspect(lines, candidate.pair.words()))
  expect whole.suggestion == best_of(allowed, whole)
  expect shown.suggestion == best_of(allowed.filter(candidate => candidate.pair.has(site)), whole)

  // A site is told to measure only its own pairs, and the network's best if that's one of them.
  if shown.suggestion is some(next) { expect next.pair.words().words().has(site) }
  if whole.suggestion is none
      or whole.suggestion is some(best) and best.pair.words().words().has(site) {
    expect shown.suggestion == whole.suggestion
  }
}

test "after any routes, reports and expiry, a reader is told what the plain version says" (
  seed: u64,
) {
  var trial = Trial { rng: random.new(seed) }
  for _ in 0..72 {
    match trial.rng.below(12) {
      0 => trial.wait()
      1..=3 => trial.change_route()
      4 | 5 => trial.cancel_change()
      else => trial.add_report()
    }

    for window in [1, 15, 60] {
      margin = trial.pick<weighing.Margin>([0, 1, 2, 2, 5])
      recent = trial.pick<weighing.Minutes>([1, 5, 14, 15, 60])
      site = trial.pick<Site>(["x", "x-2", "y", "y-2", "X"])
      trial.compare(window, Criteria { tolerance: 1, margin, recent }, site)
    }
  }
}

// ## Room for reports

const noon = Moment.epoch() + 12h

// The reports last a millisecond each, and the first one begins `age` before noon.
fn fill(edit state: State, pair: Pair, count: Int, age: Duration) {
  for i in 0..count {
    span = Span { start: noon - age + 1ms * i, end: noon - age + 1ms * (i + 1) }
    state.add_report(Report { pair, span, probes: Probes { sent: 5, received: 4 } }, span.end)
  }
}

fn is_refused(state: State, pair: Pair) -> Bool {
  var draft = copy state
  fill(edit draft, pair, 1, 0s) catch :too_many_reports { return true }
  false
}

// Only these lines of the reply may begin with "full", and they have to come first.
fn expect_warnings(found: Survey, expected: [Text]) {
  reply = replies.of_survey(found)
  lines = reply.lines()
  expect lines[0] == "OK {lines.size - 1}"
  expect lines.filter(line => line.starts_with("full")).join("\n") == expected.join("\n")
  expect lines[1..].first_items(expected.size).join("\n") == expected.join("\n")
}

test "readers are warned of just the pairs whose next report would be refused, by name" {
  set_time_limit(120s)

  // Some reports are outside a window, and some have expired but haven't been removed.
  var nearly_full = State()
  for at, age in [30m, 61m, 1m, 30m] { fill(edit nearly_full, pairs[at], 3_999, age) }
  for pair in pairs[..2] {
    nearly_full.change_route(pair, Change { since: noon - 3h, route: ["a"] })
  }

  for subset in 0..1 << pairs.size {
    var state = copy nearly_full
    for at, pair in reverse pairs {
      if (subset >> at) % 2 == 1 { fill(edit state, pair, 1, 10s) }
    }

    refused = pairs.filter(pair => is_refused(state, pair)).map(pair => "full {pair.words()}")
    expect refused.size == u8(subset).count_ones()
    for window in [1m, 60m] {
      whole = of(state, noon, window, samples.default_criteria)
      expect_warnings(whole, refused.sorted())
      for site in ["x", "x-2", "y", "y-2", "X"] {
        shown = excerpt.of(whole, state, noon, samples.name(site))
        expect_warnings(shown, refused.sorted().filter(line => line.words().has(site)))
      }
    }
  }
}
