// Says whether a suspect is still losing probes.
import ./evidence { Path }
import ./groups { Group }
import ./reports { Probes }
import ./weighing { Criteria }

pub type Status = ongoing | ended | unclear

// `recent` is none if none of the suspect's paths has a recent report. A suspect is quiet if so, or
// if those probes lost no more than the plain tolerance.
pub data Trend { recent: Probes?, status: Status, is_quiet: Bool }

// Whether it adds up the recent probes on the suspect's paths, and its status is what they show.
pub spec fn Trend.is_right(self, suspect: Group, paths: [Path], criteria: Criteria) -> Bool {
  adds_up(@recent, suspect.paths, paths)
    and (@status is :ongoing) == (@recent is some(probes) and criteria.finds_bad(probes))
    and (@status is :ended)
      == (@recent is some(probes) and criteria.finds_good(probes) and not any at in suspect.paths {
        paths.get(at)?.recent is some(own) and criteria.finds_bad(own)
      })
}

spec fn adds_up(total: Probes?, positions: [Size], paths: [Path]) -> Bool {
  (total?.sent else 0) == positions.sum(at => paths.get(at)?.recent?.sent else 0)
    and (total?.received else 0) == positions.sum(at => paths.get(at)?.recent?.received else 0)
}

pub fn of(suspect: Group, paths: [Path], criteria: Criteria) -> Trend {
  claim result.is_right(suspect, paths, criteria)

  var recent: Probes? = none
  for at in suspect.paths {
    if paths[at].recent is some(probes) { recent = probes.added_to(recent) }
  }

  total = recent else return Trend { recent, status: :unclear, is_quiet: true }

  // A busy path that has recovered can outweigh one that hasn't.
  is_one_bad =
    suspect.paths.any(at => paths[at].recent is some(own) and criteria.weigh(own) is :bad)
  status: Status = match criteria.weigh(total) {
    :bad => :ongoing
    :good => if is_one_bad { :unclear } else { :ended }
    :neither => :unclear
  }

  Trend { recent, status, is_quiet: not total.is_over(criteria.tolerance) }
}
