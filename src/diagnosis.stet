// Clears the links on healthy paths, and chooses suspects among the rest.
import ./cover { Cover }
import ./evidence { Path }
import ./groups { Group, GroupSummary }
import ./network { Link }
import ./trend { Trend }
import ./weighing { Criteria }

pub data Suspect { group: GroupSummary, trend: Trend }

pub data Diagnosis {
  suspects: List<Suspect>,  // Between them, these are on every lossy path that can be explained.
  possible: List<GroupSummary>,  // These aren't cleared, but the suspects are enough without them.
  healthy: Set<Link>,
  uncleared: Set<Link>,  // These are only on inconclusive paths.
  unknown: Set<Link>,
  unexplained: List<Path>,  // These are lossy, though each of their links was cleared.
}

spec fn is_crossed(paths: [Path], link: Link) -> Bool {
  any path in paths { path.route.has(link) }
}

spec fn is_cleared(paths: [Path], link: Link) -> Bool {
  any path in paths { path.is_healthy() and path.route.has(link) }
}

spec fn is_on_lossy_path(paths: [Path], link: Link) -> Bool {
  any path in paths { path.is_lossy() and path.route.has(link) }
}

spec fn is_in(groups: [Group], link: Link) -> Bool {
  any group in groups { group.links.has(link) }
}

pub spec fn Suspect.is_right(self, paths: [Path], criteria: Criteria) -> Bool {
  @group.is_exact(paths) and every link in @group.links { @trend.is_right(link, paths, criteria) }
}

pub spec fn Diagnosis.is_suspect(self, link: Link) -> Bool {
  any suspect in @suspects { suspect.group.links.has(link) }
}

pub spec fn Diagnosis.is_possible(self, link: Link) -> Bool {
  any group in @possible { group.links.has(link) }
}

// How many of suspect, possible, healthy, uncleared and unknown the link is said to be.
pub spec fn Diagnosis.count_answers(self, link: Link) -> Int {
  Int(@is_suspect(link))
    + Int(@is_possible(link))
    + Int(@healthy.has(link))
    + Int(@uncleared.has(link))
    + Int(@unknown.has(link))
}

// `known_links` are the ones to list as unknown, if no path has them.
pub fn diagnose(paths: [Path], known_links: Set<Link>, criteria: Criteria) -> Diagnosis {
  // **Together.** A link is reported with all of the links that are on the same conclusive
  // paths, and no others.
  claim every suspect in result.suspects { suspect.group.is_exact(paths) }
  claim every group in result.possible { group.is_exact(paths) }

  // An inconclusive path never splits a group.
  claim every group in result.suspects.map(suspect => suspect.group) + result.possible {
    every link in group.links {
      every other: Link {
        group.links.has(other)
          == (not is_cleared(paths, other) and every path in paths {
            if path.is_lossy() { path.route.has(link) == path.route.has(other) }
          })
      }
    }
  }

  claim every suspect in result.suspects {
    every link in suspect.group.links { suspect.trend.is_right(link, paths, criteria) }
  }

  // **One answer for each link.**
  claim every link in known_links { result.count_answers(link) == 1 }

  // **Healthy, uncleared and unknown.** Only a healthy path clears a link, so one that no probe
  // crossed isn't healthy.
  claim every link: Link { result.healthy.has(link) == is_cleared(paths, link) }
  claim every link: Link {
    result.uncleared.has(link)
      == (is_crossed(paths, link)
        and not is_on_lossy_path(paths, link)
        and not is_cleared(paths, link))
  }

  claim every link: Link {
    result.unknown.has(link) == (known_links.has(link) and not is_crossed(paths, link))
  }

  // **Blame.** The links in doubt are just those that are on a lossy path and weren't cleared.
  claim every link: Link {
    (result.is_suspect(link) or result.is_possible(link))
      == (is_on_lossy_path(paths, link) and not is_cleared(paths, link))
  }

  // **No loss is hidden.**
  claim every path in paths {
    if path.is_lossy() {
      result.unexplained.has(path) or any link in path.route { result.is_suspect(link) }
    }
  }

  claim every path in result.unexplained {
    paths.has(path) and path.is_lossy() and every link in path.route { is_cleared(paths, link) }
  }

  healthy = links_on(paths, path => path.is_healthy())
  tested = links_on(paths, path => path.is_conclusive())
  uncleared = links_on(paths, path => not path.is_conclusive()).difference(tested)
  candidates = groups_in_doubt(paths, healthy)
  choice = cover.choose(candidates, paths.size)
  proof suspects_cover_paths(paths, candidates, choice.chosen)
  prove every link: Link {
    not (is_in(choice.chosen, link) and is_in(choice.passed_over, link))
  } by {
    split_keeps_groups_apart(candidates, choice, link)
  }

  // Without this step, proving the possible groups exact takes a long search.
  prove every group in choice.passed_over { group.is_exact(paths) }

  Diagnosis {
    suspects: with_trends(choice.chosen, paths, criteria),
    possible: summaries(choice.passed_over),
    healthy,
    uncleared,
    unknown: known_links.difference(tested).difference(uncleared),
    unexplained: paths.filter(
      path => path.is_lossy() and path.route.all(link => healthy.has(link))
    ),
  }
}

fn with_trends(take chosen: List<Group>, paths: [Path], criteria: Criteria) -> List<Suspect> {
  proved require every group in chosen { group.is_exact(paths) }
  claim every suspect in result { suspect.is_right(paths, criteria) }
  claim every link: Link {
    is_in(old chosen, link) == any suspect in result { suspect.group.links.has(link) }
  }

  var suspects = List<Suspect>()
  for group in take chosen {
    invariant every suspect in suspects { suspect.is_right(paths, criteria) }

    trend = trend.of(group, paths, criteria)
    suspects.push(Suspect { group: group.into_summary(), trend })
  }

  suspects
}

fn summaries(take groups: List<Group>) -> List<GroupSummary> {
  claim result == (old groups).map(group => group.into_summary())

  var found = List<GroupSummary>()
  for group in take groups { found.push(group.into_summary()) }
  found
}

fn groups_in_doubt(paths: [Path], healthy: Set<Link>) -> List<Group> {
  proved require every link: Link { healthy.has(link) == is_cleared(paths, link) }
  claim every group in result { group.is_exact(paths) }
  claim groups.are_apart(result)
  claim every link: Link {
    is_in(result, link) == (is_on_lossy_path(paths, link) and not is_cleared(paths, link))
  }

  all = groups.group_links(paths)
  prove every group in all {
    every link in group.links {
      is_tested(paths, link) and is_cleared(paths, link) == is_cleared(paths, group.links[0])
    }
  } by {
    group_is_cleared_together(paths, group, link)
  }

  all.filter(group => not healthy.has(group.links[0]))
}

fn links_on(paths: [Path], is_wanted: pure fn(Path) -> Bool) -> Set<Link> {
  claim every link: Link {
    result.has(link) == any path in paths { is_wanted(path) and path.route.has(link) }
  }

  var links = Set<Link>()
  for path in paths {
    if is_wanted(path) { links.extend(path.route) }
  }

  links
}

// ## Proofs

spec fn is_tested(paths: [Path], link: Link) -> Bool {
  is_on_lossy_path(paths, link) or is_cleared(paths, link)
}

proof fn group_is_cleared_together(paths: [Path], group: Group, link: Link) {
  require group.is_exact(paths) and group.links.has(link)
  claim is_tested(paths, link)
  claim is_cleared(paths, link) == is_cleared(paths, group.links[0])
}

proof fn suspects_cover_paths(paths: [Path], candidates: [Group], suspects: [Group]) {
  require every group in candidates { group.is_exact(paths) }
  require every group in suspects { group.is_exact(paths) }
  require every group in candidates {
    every at in group.paths { cover.covers(suspects, at) }
  }

  claim every path in paths {
    every link in path.route {
      if path.is_lossy() and is_in(candidates, link) {
        any other in path.route { is_in(suspects, other) }
      }
    }
  }

  prove every group in suspects {
    every at in group.paths {
      paths[at].route.has(group.links[0]) and is_in(suspects, group.links[0])
    }
  }
}

proof fn split_keeps_groups_apart(candidates: [Group], choice: Cover, link: Link) {
  require groups.are_apart(candidates) and choice.is_split_of(candidates)
  claim not (is_in(choice.chosen, link) and is_in(choice.passed_over, link))
}
