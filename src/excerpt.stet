// Cuts the survey of the whole network down to what concerns one site.
import ./advice
import ./diagnosis { Diagnosis }
import ./evidence { Evidence }
import ./groups { Group }
import ./network { Link, Site }
import ./state { State }
import ./survey { Survey }
import ./trend { Trend }

// Nothing is judged again, so a group's `paths` are still positions in the whole survey's evidence.
pub fn of(whole: Survey, state: State, now: Moment, site: Site) -> Survey {
  (found, links) = (whole.diagnosis, links_of(state, site))
  var suspects = List<Group>(), trends = List<Trend>()
  for at, group in found.suspects {
    if has_any(group, links) {
      suspects.push(group)
      trends.push(whole.trends[at])
    }
  }

  paths = whole.evidence.paths.filter(path => path.pair.has(site))
  var candidates = survey.unmeasured(state, paths, now)
  candidates.retain(candidate => candidate.pair.has(site))
  Survey {
    evidence: Evidence {
      paths,
      unjudged: whole.evidence.unjudged.filter(item => item.pair.has(site)),
    },
    diagnosis: Diagnosis {
      suspects,
      possible: found.possible.filter(group => has_any(group, links)),
      healthy: links.intersection(found.healthy),
      uncleared: links.intersection(found.uncleared),
      unknown: links.intersection(found.unknown),
      unexplained: found.unexplained.filter(path => path.pair.has(site)),
    },
    trends,
    suggestion: advice.suggest(candidates, found),
  }
}

// A group is kept whole or not at all, since any of its links could be the one at fault.
fn has_any(group: Group, links: Set<Link>) -> Bool { group.links.any(link => links.has(link)) }

fn links_of(state: State, site: Site) -> Set<Link> {
  var links = Set<Link>()
  for row in state.routes.all() {
    if row.key().has(site) { row.value().add_links_to(edit links) }
  }

  links
}
