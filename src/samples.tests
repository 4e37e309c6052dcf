// Helpers for tests that need some paths.
import ./evidence { Path }
import ./network { Name, Pair, Route }
import ./reports { Probes }

pub fn name(word: Str) -> Name { Name.of(word) else panic("that isn't a name") }

// Each letter is a link, so "ab" is the route over a and b.
pub fn route(letters: Str) -> Route { letters.char_list().map(letter => name("{letter}")) }

pub fn letters(links: [Name]) -> Text { links.sorted().join("") }

fn path(links: Str, is_lossy: Bool) -> Path {
  Path {
    pair: Pair { from: "hub", to: name(links) },
    route: route(links),
    probes: Probes { sent: 100, received: if is_lossy { 80 } else { 100 } },
    is_lossy,
  }
}

pub fn healthy(links: Str) -> Path { path(links, false) }

pub fn lossy(links: Str) -> Path { path(links, true) }
