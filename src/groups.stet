// Groups the links that the measurements can't tell apart. An inconclusive path tells nothing
// apart, so it's passed over.
import ./evidence { Path }
import ./network { Link }

// Links that are on exactly the same conclusive paths. `paths` has the positions of those paths, in
// order.
pub data Group { links: List<Link>, paths: List<Size> }

// What a diagnosis keeps of a group. It has no positions, so it means the same when some of the
// paths are left out, as they are for one site.
pub data GroupSummary { links: List<Link>, path_count: Size }

pub fn Group.into_summary(take self) -> GroupSummary {
  Group { links, paths } = take self
  GroupSummary { links, path_count: paths.size }
}

pub spec fn is_tested_by(path: Path, link: Link) -> Bool {
  path.is_conclusive() and path.route.has(link)
}

pub spec fn are_on_same_paths(paths: [Path], a: Link, b: Link) -> Bool {
  every path in paths { is_tested_by(path, a) == is_tested_by(path, b) }
}

// The positions of the conclusive paths that cross the link, in order.
pub spec fn paths_through(paths: [Path], link: Link) -> [Int] {
  claim every at in result { 0 <= at < paths.size }
  claim every at in 0..paths.size { result.has(at) == is_tested_by(paths[at], link) }
  claim result.size == paths.count(path => is_tested_by(path, link))

  last = paths.last() else return []
  before = paths_through(paths[..paths.size - 1], link)
  if is_tested_by(last, link) { before + [paths.size - 1] } else { before }
}

// The group lists just the paths that its links are on, and has every link that's on just those.
pub spec fn Group.is_exact(self, paths: [Path]) -> Bool {
  not @links.is_empty()
    and not @paths.is_empty()
    and every at in @paths { at < paths.size }
    and every link in @links { @paths == paths_through(paths, link) }
    and every link in @links {
      every at in 0..paths.size { @paths.has(at) == is_tested_by(paths[at], link) }
    }
    and every link in @links {
      every other: Link { @links.has(other) == are_on_same_paths(paths, link, other) }
    }
}

// It counts just the paths that its links are on, and has every link that's on just those.
pub spec fn GroupSummary.is_exact(self, paths: [Path]) -> Bool {
  not @links.is_empty()
    and @path_count > 0
    and every link in @links { @path_count == paths.count(path => is_tested_by(path, link)) }
    and every link in @links {
      every other: Link { @links.has(other) == are_on_same_paths(paths, link, other) }
    }
}

// No link is in more than one of them.
pub spec fn are_apart(groups: [Group]) -> Bool {
  every link: Link { groups.count(group => group.links.has(link)) <= 1 }
}

pub fn group_links(paths: [Path]) -> List<Group> {
  claim every group in result { group.is_exact(paths) }
  claim are_apart(result)
  claim every path in paths {
    every link in path.route {
      if path.is_conclusive() {
        any group in result { group.links.has(link) }
      }
    }
  }

  by_link = paths_by_link(paths)
  groups = group_equal_lists(by_link)
  prove every group in groups { group.is_exact(paths) } by {
    one_list_makes_a_group(paths, by_link, group)
  }

  groups
}

fn group_equal_lists(by_link: Map<Link, List<Size>>) -> List<Group> {
  claim every group in result { group.has_all_with_its_list(by_link) }
  claim are_apart(result)
  claim every link, _ in by_link {
    any group in result { group.links.has(link) }
  }

  var by_paths = Map<List<Size>, List<Link>>()
  for link, crossing in by_link {
    invariant every key, links in by_paths {
      not links.is_empty() and every other: Link {
        links.has(other) == (by_link.has(other) and not _rest.has(other) and by_link[other] == key)
      }
    }

    invariant every other, key in by_link { _rest.has(other) or by_paths.has(key) }

    by_paths.get_or_insert(crossing, []).push(link)
  }

  groups = by_paths.map((crossing, links) => Group { links, paths: crossing })
  prove every link: Link { groups.count(group => group.links.has(link)) <= 1 } by {
    different_lists_share_no_link(by_link, groups, link)
  }

  groups
}

fn paths_by_link(paths: [Path]) -> Map<Link, List<Size>> {
  claim every link: Link { is_listed(result, link, paths_through(paths, link)) }

  var found = Map<Link, List<Size>>()
  for at, path in paths {
    invariant every link: Link { is_listed(found, link, paths_through(paths[..at], link)) }

    if not path.is_conclusive() { continue }
    for hop, link in path.route {
      invariant every other: Link {
        before = paths_through(paths[..at], other)
        is_listed(found, other, if path.route[..hop].has(other) { before + [at] } else { before })
      }

      edit crossing = found.get_or_insert(link, [])
      if crossing.last() != at { crossing.push(at) }  // A route may cross a link twice.
    }
  }

  found
}

// ## Proofs

spec fn is_listed(by_link: Map<Link, List<Size>>, link: Link, expected: [Int]) -> Bool {
  if by_link.get(link) is some(listed) {
    listed == expected and listed.size > 0
  } else {
    expected.size == 0
  }
}

proof fn same_paths_give_same_list(paths: [Path], a: Link, b: Link) {
  claim are_on_same_paths(paths, a, b) == (paths_through(paths, a) == paths_through(paths, b))

  if paths.size > 0 { same_paths_give_same_list(paths[..paths.size - 1], a, b) }
}

spec fn Group.has_all_with_its_list(self, by_link: Map<Link, List<Size>>) -> Bool {
  not @links.is_empty() and every link: Link {
    @links.has(link) == (by_link.has(link) and by_link[link] == @paths)
  }
}

proof fn one_list_makes_a_group(paths: [Path], by_link: Map<Link, List<Size>>, group: Group) {
  require every link: Link { is_listed(by_link, link, paths_through(paths, link)) }
  require group.has_all_with_its_list(by_link)
  claim group.is_exact(paths)

  prove every link in group.links {
    every other: Link {
      group.links.has(other) == are_on_same_paths(paths, link, other)
    }
  } by {
    same_paths_give_same_list(paths, link, other)
  }
}

proof fn different_lists_share_no_link(
  by_link: Map<Link, List<Size>>,
  groups: [Group],
  link: Link,
) {
  require groups.all_distinct(group => group.paths)
  require every group in groups { group.has_all_with_its_list(by_link) }
  claim groups.count(group => group.links.has(link)) <= 1

  if groups.size > 0 {
    different_lists_share_no_link(by_link, groups[..groups.size - 1], link)
  }
}
