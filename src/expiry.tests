import system
import tasks
import server/saved_state
import ./network { Pair, Route }
import ./reports { Probes, Report }
import ./routes { Change, Span }
import ./samples

with Fs, Disk, FileInfo, FileControl = system.FakeDisk.new()

fn longest_name(number: Int) -> network.Name { samples.name("{number}".pad_end(64, '_')) }

fn longest_pair(number: Int) -> Pair { Pair { from: longest_name(-1), to: longest_name(number) } }

// Saves a history for each pair, in which just the first change is obsolete at `now`.
fn add_histories(now: Moment, pairs: Int, changes: Int, links: Int, pairs_per_save: Int = 20) {
  route: Route = List.filled_by(links, longest_name)
  for batch in List.filled_by(pairs, number => number).chunks(pairs_per_save) {
    database.change(rules.no_caller(), (state, _) => {
      for number in batch {
        for i in 0..changes {
          state.change_route(longest_pair(number), Change { since: now - 4h + 2h * i, route })
        }
      }
    })
  }
}

// Saves reports of a millisecond each, the first `expired` of which have expired an hour later.
fn add_reports(pairs: Int, expired: Int, kept: Int) {
  now = Clock.now()
  for batch in List.filled_by(pairs, number => number).chunks(20) {
    database.change(rules.no_caller(), (state, _) => {
      for number in batch {
        for i in -expired..kept {
          span = Span { start: now + 1ms * i, end: now + 1ms * (i + 1) }
          probes = Probes { sent: 10, received: 10 }
          state.add_report(Report { pair: longest_pair(number), span, probes }, now)
        }
      }
    })
  }
}

// The rows that it writes again are frozen. They don't count, since they take the place of others.
fn sweep_within(megabytes: Int, now: Moment) {
  tasks.isolated(
    limits: tasks.Limits { memory: megabytes << 20 },
    count_frozen: false,
    () => sweep(now),
  )
}

test "old routes are removed when many pairs have long histories" {
  set_time_limit(120s)
  with saved_state.Store = database.open_in("data") {
    now = Clock.now()
    add_histories(now, pairs: 1_000, changes: 36, links: 32)
    sweep(now)
    expect database.state().routes.all().map(row => row.value().changes.size)
      == List.filled(1_000, 35)
  }
}

test "each change is a small part of what the store allows, even with the largest histories" {
  share = saved_state.Options {}.max_change_bytes / 50
  with saved_state.Store =
      database.open_in("data", saved_state.Options { max_change_bytes: share }) {
    now = Clock.now()
    add_histories(now, pairs: 5, changes: 256, links: 32, pairs_per_save: 1)
    sweep(now)
    for number in 0..5 {
      expect database.state().history(longest_pair(number)).changes.size == 255
    }
  }
}

test "a sweep ends, and removes nothing, if the clock is set back once it has begun" {
  with saved_state.Store = database.open_in("data") {
    now = Clock.now()
    add_reports(2, 1_500, 0)
    database.change(rules.no_caller(), (state, _) => {
      for since in [now - 3h, now - 1h] {
        state.change_route(longest_pair(0), Change { since, route: ["a"] })
      }
    })

    sweep(now + 1h)
    state = database.state()
    expect state.history(longest_pair(0)).changes.size == 2
    for number in 0..2 {
      expect state.reports_ending_after(longest_pair(number), now - 1h).size == 1_500
    }
  }
}

// ## Memory

test "removing reports takes little memory, however they're spread over the pairs" {
  set_time_limit(120s)
  (pairs, expired, kept) =
    each((5, 4_000, 0), (20_000, 1, 0), (20_000, 0, 1), (10_000, 1, 2), (20, 1_001, 99))
  with saved_state.Store = database.open_in("data") {
    now = Clock.now()
    add_reports(pairs, expired, kept)
    _ = tasks.sleep(1h)
    sweep_within(2, now + 1h)
    state = database.state()
    for number in 0..pairs {
      expect state.reports_ending_after(longest_pair(number), now - 1h).size == kept
    }
  }
}

test "removing routes takes little memory, however many and however long the histories are" {
  set_time_limit(120s)
  (pairs, changes, links) = each((20, 256, 32), (2_000, 2, 32), (100, 256, 0), (50_000, 2, 0))
  with saved_state.Store = database.open_in("data") {
    now = Clock.now()
    add_histories(now, pairs, changes, links)
    sweep_within(8, now)
    expect database.state().routes.all().map(row => row.value().changes.size)
      == List.filled(pairs, changes - 1)
  }
}
