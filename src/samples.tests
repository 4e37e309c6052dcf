// Helpers for tests that need some paths.
import ./evidence { Path }
import ./network { Name, Pair, Route }
import ./reports { Probes }
import ./weighing { Criteria, Verdict }

pub const default_criteria = Criteria { tolerance: 1, margin: 2, recent: 5 }

pub fn name(word: Str) -> Name { Name.of(word) else panic("that isn't a name") }

// Each letter is a link, so "ab" is the route over a and b.
pub fn route(letters: Str) -> Route { letters.char_list().map(letter => name("{letter}")) }

pub fn letters(links: [Name]) -> Text { links.sorted().join("") }

fn path(links: Str, verdict: Verdict) -> Path {
  probes = Probes { sent: 100, received: if verdict is :lossy(_) { 80 } else { 100 } }
  Path {
    pair: Pair { from: "hub", to: name(links) },
    route: route(links),
    probes,
    recent: probes,
    verdict,
  }
}

pub fn healthy(links: Str) -> Path { path(links, :healthy) }

pub fn lossy(links: Str) -> Path { path(links, :lossy(:window)) }

pub fn inconclusive(links: Str) -> Path { path(links, :inconclusive(:too_few)) }
