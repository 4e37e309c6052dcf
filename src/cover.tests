fn group_on(take paths: List<Size>) -> Group { Group { links: ["a"], paths } }

test "the group that covers the most goes first, and one that adds nothing is passed over" {
  cover = choose([group_on([0]), group_on([2, 3]), group_on([0, 1, 2]), group_on([3])], 4)
  expect cover.chosen == [group_on([0, 1, 2]), group_on([2, 3])]
  expect cover.passed_over == [group_on([0]), group_on([3])]
}

// The textbook method, which looks at every candidate again before each choice.
fn plain_greedy(candidates: [Group]) -> List<Group> {
  var chosen = List<Group>()
  loop {
    var best: Group? = none, most = 0
    for candidate in candidates {
      count = candidate.paths.count(path => not chosen.any(group => group.paths.has(path)))
      if count > most {
        best = candidate
        most = count
      }
    }

    chosen.push(best else return chosen)
  }
}

test "it chooses as the textbook method does" (rows: List<[Bool; 10]>) {
  candidates = rows.map(row => group_on(List.filled_by(10, i => Size(i)).filter(i => row[i])))
  expect choose(candidates, 10).chosen == plain_greedy(candidates)
}
