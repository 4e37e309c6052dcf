// The names of sites and links, which are checked once, where they're read.

const max_name_size = 64
const max_links_per_route = 32

pub type Name = Text where is_name(it)
pub type Site = Name
pub type Link = Name

// The links that a probe crosses on its way. An empty route means that none is known.
pub type Route = List<Link> where it.size <= max_links_per_route

// Probes go from one site to another. The way back is a different pair.
pub data Pair { from: Site, to: Site }
pub Pair is Ordered

fn is_name(text: Str) -> Bool {
  1 <= text.size <= max_name_size
    and text.bytes.all(c => c is 'a'..='z' | 'A'..='Z' | '0'..='9' | '-' | '_' | '.' | ':' | '/')
}

pub fn Pair.has(self, site: Site) -> Bool { @from == site or @to == site }

pub fn Pair.words(self) -> Text { "{@from} {@to}" }
