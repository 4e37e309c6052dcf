import system
import server/saved_state
import ./network { Pair, Route }
import ./routes { Change }
import ./samples

with Fs, Disk, FileInfo, FileControl = system.FakeDisk.new()

fn longest_name(number: Int) -> network.Name { samples.name("{number}".pad_end(64, '_')) }

fn longest_pair(number: Int) -> Pair { Pair { from: longest_name(-1), to: longest_name(number) } }

fn longest_route() -> Route { List.filled_by(32, longest_name) }

test "old routes are removed when many pairs have long histories" {
  set_time_limit(120s)
  with saved_state.Store = database.open_in("data") {
    (now, route) = (Clock.now(), longest_route())
    for number in 0..1_000 {
      database.change(rules.no_caller(), (state, _) => {
        for i in 0..36 {  // The first is obsolete.
          since = if i < 2 { now - 4h + 1h * i } else { now + 1m * i }
          state.change_route(longest_pair(number), Change { since, route })
        }
      })
    }

    sweep(now)
    expect database.state().routes.all().map(row => row.value().changes.size)
      == List.filled(1_000, 35)
  }
}

test "the largest history fits in its share of one change" {
  share = saved_state.Options {}.max_change_bytes / pairs_per_change
  with saved_state.Store =
      database.open_in("data", saved_state.Options { max_change_bytes: share }) {
    (now, route) = (Clock.now(), longest_route())
    database.change(rules.no_caller(), (state, _) => {
      for i in 0..256 {
        state.change_route(longest_pair(0), Change { since: now - 4h + 2h * i, route })
      }
    })

    sweep(now)
    expect database.state().history(longest_pair(0)).changes.size == 255
  }
}
