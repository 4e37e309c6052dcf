// Cuts the survey of the whole network down to what concerns one site.
import ./advice
import ./diagnosis { Diagnosis, Suspect }
import ./evidence { Evidence }
import ./groups { GroupSummary }
import ./network { Link, Pair, Site }
import ./state { Shortage, State }
import ./survey { Survey }
import ./weighing { Criteria }

spec fn is_pair_of(site: Site, pair: Pair) -> Bool { pair.from == site or pair.to == site }

spec fn is_link_of(state: State, site: Site, link: Link) -> Bool {
  any pair: Pair {
    is_pair_of(site, pair) and state.history(pair).has_link(link)
  }
}

spec fn is_group_of(state: State, site: Site, group: GroupSummary) -> Bool {
  any link in group.links { is_link_of(state, site, link) }
}

// Nothing is judged again, so the verdicts still rest on the whole network's evidence.
pub fn of(whole: Survey, state: State, now: Moment, site: Site) -> Survey {
  spec ours = result.diagnosis
  spec theirs = whole.diagnosis

  // **The same warnings,** of the whole server and of just the site's pairs.
  claim result.shortage.is_server_full == whole.shortage.is_server_full
  claim result.shortage.full_pairs
    == whole.shortage.full_pairs.filter(pair => is_pair_of(site, pair))

  // **The same verdicts.**
  claim every link: Link {
    if is_link_of(state, site, link) {
      ours.is_suspect(link) == theirs.is_suspect(link)
        and ours.is_possible(link) == theirs.is_possible(link)
        and ours.healthy.has(link) == theirs.healthy.has(link)
        and ours.uncleared.has(link) == theirs.uncleared.has(link)
        and ours.unknown.has(link) == theirs.unknown.has(link)
    }
  }

  // **The same losses,** of just the site's pairs.
  claim result.evidence.paths == whole.evidence.paths.filter(path => is_pair_of(site, path.pair))
  claim result.evidence.unjudged
    == whole.evidence.unjudged.filter(item => is_pair_of(site, item.pair))
  claim ours.unexplained == theirs.unexplained.filter(path => is_pair_of(site, path.pair))

  // **Together.** Another site's link is shown only in a whole group that has one of this one's.
  // A suspect keeps its own trend.
  claim every suspect: Suspect {
    ours.suspects.has(suspect)
      == (theirs.suspects.has(suspect) and is_group_of(state, site, suspect.group))
  }

  claim every group: GroupSummary {
    ours.possible.has(group) == (theirs.possible.has(group) and is_group_of(state, site, group))
  }

  claim every link: Link {
    if ours.healthy.has(link) or ours.uncleared.has(link) or ours.unknown.has(link) {
      is_link_of(state, site, link)
    }
  }

  (found, links) = (whole.diagnosis, links_of(state, site))
  paths = whole.evidence.paths.filter(path => path.pair.has(site))
  var candidates = survey.unmeasured(state, paths, now)
  candidates.retain(candidate => candidate.pair.has(site))
  Survey {
    shortage: Shortage {
      is_server_full: whole.shortage.is_server_full,
      full_pairs: whole.shortage.full_pairs.filter(pair => pair.has(site)),
    },
    evidence: Evidence {
      paths,
      unjudged: whole.evidence.unjudged.filter(item => item.pair.has(site)),
    },
    diagnosis: Diagnosis {
      suspects: found.suspects.filter(suspect => has_any(suspect.group, links)),
      possible: found.possible.filter(group => has_any(group, links)),
      healthy: links.intersection(found.healthy),
      uncleared: links.intersection(found.uncleared),
      unknown: links.intersection(found.unknown),
      unexplained: found.unexplained.filter(path => path.pair.has(site)),
    },
    suggestion: advice.suggest(candidates, found),
  }
}

// A group is kept whole or not at all, since any of its links could be the one at fault.
fn has_any(group: GroupSummary, links: Set<Link>) -> Bool {
  group.links.any(link => links.has(link))
}

fn links_of(state: State, site: Site) -> Set<Link> {
  claim every link: Link { result.has(link) == is_link_of(state, site, link) }

  state.links_of_pairs(pair => pair.has(site))
}

// **No loss is hidden** by leaving suspects out, since a site's paths cross only its own links.
pub proof fn each_loss_is_accounted_for(
  state: State,
  now: Moment,
  window: Duration,
  criteria: Criteria,
  site: Site,
  whole: Survey,
  shown: Survey,
) {
  require identical(whole, survey.of(state, now, window, criteria))
  require identical(shown, of(whole, state, now, site))
  claim every path in shown.evidence.paths {
    if path.is_lossy() {
      shown.diagnosis.unexplained.has(path)
        or any link in path.route { shown.diagnosis.is_suspect(link) }
    }
  }

  prove every path in shown.evidence.paths {
    every link in path.route { is_link_of(state, site, link) }
  } by {
    survey.path_is_on_a_saved_route(state, now, window, criteria, path)
  }
}
