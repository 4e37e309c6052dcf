import ./samples { healthy, inconclusive, letters, lossy, route }

fn diagnosis_of(paths: [Path]) -> Diagnosis { diagnose(paths, Set.of(route("abcde"))) }

fn spelled(found: [Group]) -> List<Text> { found.map(group => letters(group.links)) }

test "with no measurements, every link is unknown" {
  found = diagnosis_of([])
  expect letters(found.unknown.keys()) == "abcde"
  expect found.healthy.is_empty() and found.suspects.is_empty()
}

test "a healthy path clears its links, and what's left of a lossy one is reported together" {
  found = diagnosis_of([lossy("abc"), healthy("ad")])
  expect spelled(found.suspects) == ["bc"] and found.possible.is_empty()
  expect letters(found.healthy.keys()) == "ad" and letters(found.unknown.keys()) == "e"
}

test "a link that lossy paths share is preferred, but the others aren't called healthy" {
  found = diagnosis_of([lossy("ab"), lossy("cb")])
  expect spelled(found.suspects) == ["b"] and spelled(found.possible) == ["a", "c"]
  expect found.healthy.is_empty()
}

test "the loser of a tie is still shown as possible" {
  found = diagnosis_of([lossy("ab"), lossy("bc"), lossy("ca")])
  expect spelled(found.suspects) == ["a", "b"] and spelled(found.possible) == ["c"]
}

test "a lossy path whose links were all cleared is unexplained" {
  found = diagnosis_of([healthy("ac"), lossy("ab"), healthy("bd")])
  expect found.suspects.is_empty() and found.unexplained == [lossy("ab")]
}

test "an inconclusive path neither clears nor blames, and its own links are uncleared" {
  found = diagnosis_of([lossy("ab"), inconclusive("bcd"), healthy("d")])
  expect spelled(found.suspects) == ["ab"] and found.possible.is_empty()
  expect letters(found.healthy.keys()) == "d" and letters(found.uncleared.keys()) == "c"
  expect letters(found.unknown.keys()) == "e"
}

test "a tie goes by the order of the lossy paths alone" {
  found = diagnosis_of([inconclusive("c"), lossy("ab"), lossy("bc"), lossy("ca")])
  expect spelled(found.suspects) == ["a", "b"] and spelled(found.possible) == ["c"]
}

type Cable = a | b | c | d | e

test "if one link is bad and a probe crossed it, it's in the only group of suspects" (
  routes: List<List<Cable>>,
  bad: Cable,
) {
  paths = routes.filter(cables => 1 <= cables.size <= 32).map(cables => {
    links = cables.map(cable => cable.name).join("")
    if cables.has(bad) { lossy(links) } else { healthy(links) }
  })

  found = diagnosis_of(paths)
  expect found.unexplained.is_empty()
  if paths.any(path => path.is_lossy()) {
    expect found.suspects is [only] and only.links.has(samples.name(bad.name))
  } else {
    expect found.suspects.is_empty() and found.unknown.has(samples.name(bad.name))
  }
}
