// Chooses the pair that would be the most useful to measure next.
import ./diagnosis { Diagnosis }
import ./network { Link, Pair, Route }

// What a measurement would be for. One with a higher priority is always preferred.
pub table Purpose | priority: Int {
  separate        | 4  // It crosses some, but not all, of a group of suspects.
  rule_out        | 3  // It crosses links that are possible.
  explore         | 2  // It crosses links that are unknown or uncleared.
  confirm         | 1  // It crosses a whole group of suspects, and so should turn out lossy.
}

pub data Candidate { pair: Pair, route: Route }

// `score` compares suggestions that have the same purpose.
pub data Suggestion { pair: Pair, purpose: Purpose, score: Int }

// The earlier candidate wins a tie. Returns none if none of them would help.
pub fn suggest(candidates: [Candidate], found: Diagnosis) -> Suggestion? {
  doubts = Doubts.of(found)
  candidates
    .filter_map(candidate => assess(candidate, found, doubts))
    .max_by(suggestion => (suggestion.purpose.priority, suggestion.score))
}

// Finds the links in doubt by name. A suspect has the position of its group in the Diagnosis.
type Doubts { suspects: Map<Link, Size> = Map(), possible: Set<Link> = Set() }

fn Doubts.of(found: Diagnosis) -> Doubts {
  var doubts = Doubts {}
  for at, suspect in found.suspects {
    for link in suspect.group.links { doubts.suspects[link] = at }
  }

  for group in found.possible { doubts.possible.extend(group.links) }
  doubts
}

fn assess(candidate: Candidate, found: Diagnosis, doubts: Doubts) -> Suggestion? {
  (pair, links) = (candidate.pair, Set.of(candidate.route))
  possible = links.count(link => doubts.possible.has(link))
  unexplored = links.count(link => found.unknown.has(link) or found.uncleared.has(link))

  var crossed_by_group = Map<Size, Int>()
  for link in links {
    if doubts.suspects.get(link) is some(at) { crossed_by_group.increment(at) }
  }

  // A quiet suspect may have been mended. Then the links that were measured would be cleared, even
  // the one that failed, and the others would be left with the blame.
  for at, crossed in crossed_by_group {
    suspect = found.suspects[at]
    if suspect.trend.is_quiet and crossed < suspect.group.links.size { return none }
  }

  var separated = 0  // How many pairs of suspects it would tell apart.
  for at, crossed in crossed_by_group {
    avoided = found.suspects[at].group.links.size - crossed

    // A loss that's expected anyway says nothing about the route's other links, so the fewer of
    // those are in doubt, the better.
    if avoided == 0 {
      return Suggestion { pair, purpose: :confirm, score: -(possible + unexplored) }
    }

    separated += crossed * avoided
  }

  if separated > 0 {
    return Suggestion { pair, purpose: :separate, score: separated }
  }

  if possible > 0 {
    return Suggestion { pair, purpose: :rule_out, score: possible }
  }

  if unexplored > 0 {
    return Suggestion { pair, purpose: :explore, score: unexplored }
  }

  none
}
