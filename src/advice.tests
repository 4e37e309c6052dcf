import ./evidence { Path }
import ./samples { default_criteria, healthy, inconclusive, lossy, name, route }

// Returns the route that's suggested and why, or "nothing".
fn advice_for(paths: [Path], routes: [Str]) -> Text {
  candidates = routes.map(links => Candidate {
    pair: Pair { from: "hub", to: name(links) },
    route: route(links),
  })

  found = diagnosis.diagnose(paths, Set.of(route("abcdefgh")), default_criteria)
  suggestion = suggest(candidates, found) else return "nothing"
  "{suggestion.pair.to} {suggestion.purpose.name}"
}

test "the route that splits the suspects most evenly is best, and the first wins a tie" {
  expect advice_for([lossy("abcd")], ["efgh", "abcd", "a", "ab", "cd", "abc"]) == "ab separate"
}

test "a link that's crossed twice counts once" {
  expect advice_for([lossy("ab")], ["aa"]) == "aa separate"
}

test "a route can't separate suspects if another suspect would make it lossy anyway" {
  paths = [lossy("ab"), lossy("c")]
  expect advice_for(paths, ["ac", "h"]) == "h explore"
  expect advice_for(paths, ["ac"]) == "ac confirm"
}

test "a route may cross all of a quiet suspect or none, but never part, whatever else it's good for" {
  paths = [Path { ..lossy("ab"), recent: none }, lossy("cd"), lossy("e")]
  expect advice_for(paths, ["a", "aa", "ac", "ea", "ae", "ah"]) == "nothing"
  expect advice_for(paths, ["ac", "ab"]) == "ab confirm"
  expect advice_for(paths, ["a", "ab", "c"]) == "c separate"
}

test "with nothing to separate, possible links come before unknown ones" {
  paths = [lossy("ab"), lossy("cb")]
  expect advice_for(paths, ["b", "fgh", "a", "ac"]) == "ac rule_out"
  expect advice_for(paths, ["b", "h", "fgh"]) == "fgh explore"
  expect advice_for(paths, ["bgh", "b"]) == "b confirm"
}

test "an uncleared link counts as an unknown one" {
  expect advice_for([inconclusive("ab")], ["h", "ab"]) == "ab explore"
  expect advice_for([lossy("a"), inconclusive("ab")], ["ab", "a"]) == "a confirm"
}

test "a route over healthy links alone isn't worth measuring" {
  expect advice_for([healthy("ab"), lossy("ac")], ["a", "ba"]) == "nothing"
  expect advice_for([lossy("ab")], []) == "nothing"
}

test "following the advice narrows eight suspects down to the bad one in three steps" {
  bad = each("a", "b", "c", "d", "e", "f", "g", "h")
  routes: [Str] = ["a", "ab", "abcd", "abef", "aceg", "abcdefg"]
  var paths: List<Path> = [lossy("abcdefgh")]
  for _ in 0..3 {
    advice = advice_for(paths, routes)
    [links, "separate"] = advice.words().list()[..] else panic("the advice was {advice}")
    paths.push(if links.contains(bad) { lossy(links) } else { healthy(links) })
  }

  found = diagnosis.diagnose(paths, Set(), default_criteria)
  expect found.suspects is [only] and only.group.links == [name(bad)]
}
