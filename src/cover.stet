// Greedily chooses a few groups that cover the same paths as all of the candidates do.
import ./groups { Group }

pub data Cover { chosen: List<Group>, passed_over: List<Group> }

pub spec fn covers(groups: [Group], path: Int) -> Bool {
  any group in groups { group.paths.has(path) }
}

// The number of a group's paths that aren't covered yet.
fn gain(group: Group, is_covered: [Bool]) -> Size {
  group.paths.count(path => not is_covered[path])
}

// Each choice has the largest gain at the time, and the earlier candidate wins a tie.
pub fn choose(candidates: [Group], path_count: Size) -> Cover {
  require every group in candidates {
    every path in group.paths { path < path_count }
  }

  claim result.is_split_of(candidates)
  claim every group in candidates {
    every path in group.paths { covers(result.chosen, path) }
  }

  var cover = Cover { chosen: [], passed_over: candidates }
  var is_covered = List.filled(path_count, false)

  // Gains never rise, so one pass can make every choice that has the best gain. That falls with
  // each pass, so there are only about sqrt(2 * path_count) of them.
  loop {
    best = cover.passed_over.map(group => gain(group, is_covered)).max() else 0
    if best == 0 { return cover }

    cover.choose_all_that_gain(best, edit is_covered)
  }
}

fn Cover.choose_all_that_gain(edit self, best: Size, edit is_covered: List<Bool>) {
  proved require only_marks_covered(is_covered, @chosen)
  claim is_covered.size == old is_covered.size and only_marks_covered(is_covered, @chosen)
  claim is_permutation(@chosen + @passed_over, old @chosen + old @passed_over)

  waiting = replace(edit @passed_over, [])
  for at, group in waiting {
    invariant is_covered.size == old is_covered.size and only_marks_covered(is_covered, @chosen)
    invariant is_permutation(@chosen + @passed_over, old @chosen + waiting[..at])

    if gain(group, is_covered) < best {
      @passed_over.push(group)
    } else {
      @chosen.push(group)
      for path in group.paths { is_covered[path] = true }
    }
  }
}

// Each candidate is either chosen or passed over.
pub spec fn Cover.is_split_of(self, candidates: [Group]) -> Bool {
  is_permutation(@chosen + @passed_over, candidates)
}

spec fn only_marks_covered(is_covered: [Bool], chosen: [Group]) -> Bool {
  every path in 0..is_covered.size {
    if is_covered[path] { covers(chosen, path) }
  }
}
