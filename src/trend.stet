// Says whether a suspect is still losing probes.
import ./evidence { Path }
import ./groups { Group, is_tested_by, paths_through }
import ./network { Link }
import ./reports { Probes }
import ./weighing { Criteria }

pub type Status = ongoing | ended | unclear

// `recent` is none if none of the suspect's paths has a recent report. A suspect is quiet if so, or
// if those probes lost no more than the plain tolerance.
pub data Trend { recent: Probes?, status: Status, is_quiet: Bool }

// Whether it adds up the recent probes on the conclusive paths across the link, and its status is
// what they show.
pub spec fn Trend.is_right(self, link: Link, paths: [Path], criteria: Criteria) -> Bool {
  (@recent?.sent else 0) == recently_sent(paths, link)
    and (@recent?.received else 0) == recently_received(paths, link)
    and (@status is :ongoing) == (@recent is some(probes) and criteria.finds_bad(probes))
    and (@status is :ended)
      == (@recent is some(probes) and criteria.finds_good(probes) and not any path in paths {
        is_tested_by(path, link) and path.recent is some(own) and criteria.finds_bad(own)
      })
}

spec fn recently_sent(paths: [Path], link: Link) -> Int {
  paths.sum(path => if is_tested_by(path, link) { path.recent?.sent else 0 } else { 0 })
}

spec fn recently_received(paths: [Path], link: Link) -> Int {
  paths.sum(path => if is_tested_by(path, link) { path.recent?.received else 0 } else { 0 })
}

pub fn of(suspect: Group, paths: [Path], criteria: Criteria) -> Trend {
  proved require suspect.is_exact(paths)
  claim every link in suspect.links { result.is_right(link, paths, criteria) } by {
    sums_by_position_agree(paths, paths.size, link)
  }

  recent = recent_probes(suspect.paths, paths)
  total = recent else return Trend { recent, status: :unclear, is_quiet: true }

  // A busy path that has recovered can outweigh one that hasn't.
  is_one_bad =
    suspect.paths.any(at => paths[at].recent is some(own) and criteria.weigh(own) is :bad)
  status: Status = match criteria.weigh(total) {
    :bad => :ongoing
    :good => if is_one_bad { :unclear } else { :ended }
    :neither => :unclear
  }

  Trend { recent, status, is_quiet: not total.is_over(criteria.tolerance) }
}

fn recent_probes(positions: [Size], paths: [Path]) -> Probes? {
  claim (result?.sent else 0) == positions.sum(at => paths.get(at)?.recent?.sent else 0)
  claim (result?.received else 0) == positions.sum(at => paths.get(at)?.recent?.received else 0)

  var total: Probes? = none
  for at in positions {
    if paths[at].recent is some(probes) { total = probes.added_to(total) }
  }

  total
}

// ## Proofs

proof fn sums_by_position_agree(paths: [Path], count: Int, link: Link) {
  spec positions = paths_through(paths[..count], link)

  require 0 <= count <= paths.size

  claim recently_sent(paths[..count], link)
    == positions.sum(at => paths.get(at)?.recent?.sent else 0)
  claim recently_received(paths[..count], link)
    == positions.sum(at => paths.get(at)?.recent?.received else 0)

  if count > 0 { sums_by_position_agree(paths, count - 1, link) }
}
