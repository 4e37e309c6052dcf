import ./samples { default_criteria, healthy, inconclusive, letters, lossy, route }

fn diagnosis_of(paths: [Path]) -> Diagnosis {
  diagnose(paths, Set.of(route("abcde")), default_criteria)
}

fn suspects_in(found: Diagnosis) -> List<Text> {
  found.suspects.map(suspect => letters(suspect.group.links))
}

fn possible_in(found: Diagnosis) -> List<Text> { found.possible.map(group => letters(group.links)) }

test "with no measurements, every link is unknown" {
  found = diagnosis_of([])
  expect letters(found.unknown.keys()) == "abcde"
  expect found.healthy.is_empty() and found.suspects.is_empty()
}

test "a healthy path clears its links, and what's left of a lossy one is reported together" {
  found = diagnosis_of([lossy("abc"), healthy("ad")])
  expect suspects_in(found) == ["bc"] and found.possible.is_empty()
  expect letters(found.healthy.keys()) == "ad" and letters(found.unknown.keys()) == "e"
}

test "a link that lossy paths share is preferred, but the others aren't called healthy" {
  found = diagnosis_of([lossy("ab"), lossy("cb")])
  expect suspects_in(found) == ["b"] and possible_in(found) == ["a", "c"]
  expect found.healthy.is_empty()
}

test "the loser of a tie is still shown as possible" {
  found = diagnosis_of([lossy("ab"), lossy("bc"), lossy("ca")])
  expect suspects_in(found) == ["a", "b"] and possible_in(found) == ["c"]
}

test "a lossy path whose links were all cleared is unexplained" {
  found = diagnosis_of([healthy("ac"), lossy("ab"), healthy("bd")])
  expect found.suspects.is_empty() and found.unexplained == [lossy("ab")]
}

test "an inconclusive path neither clears nor blames, and its own links are uncleared" {
  found = diagnosis_of([lossy("ab"), inconclusive("bcd"), healthy("d")])
  expect suspects_in(found) == ["ab"] and found.possible.is_empty()
  expect letters(found.healthy.keys()) == "d" and letters(found.uncleared.keys()) == "c"
  expect letters(found.unknown.keys()) == "e"
}

test "a tie goes by the order of the lossy paths alone" {
  found = diagnosis_of([inconclusive("c"), lossy("ab"), lossy("bc"), lossy("ca")])
  expect suspects_in(found) == ["a", "b"] and possible_in(found) == ["c"]
}

type Cable = a | b | c | d | e

test "if one link is bad and a probe crossed it, it's in the only group of suspects" (
  routes: List<List<Cable>>,
  bad: Cable,
) {
  paths = routes.filter(cables => 1 <= cables.size <= 32).map(cables => {
    links = cables.map(cable => cable.name).join("")
    if cables.has(bad) { lossy(links) } else { healthy(links) }
  })

  found = diagnosis_of(paths)
  expect found.unexplained.is_empty()
  if paths.any(path => path.is_lossy()) {
    expect found.suspects is [only] and only.group.links.has(samples.name(bad.name))
  } else {
    expect found.suspects.is_empty() and found.unknown.has(samples.name(bad.name))
  }
}
