// Which steps the sleeper can take without waking.
import ./lexicon { Kind, Lexicon, Link }

// Where the sleeper's mind is. At the start of a night it hasn't come from a word or by a link.
pub data Place { word: Text, arrived_by: Kind? = none, came_from: Text? = none }

pub fn place_after(from: Str, link: Link) -> Place {
  Place { word: link.to, arrived_by: link.kind, came_from: from }
}

// Where a route has got to after this many of its steps.
pub fn place_at(start: Place, route: [Link], steps: Int) -> Place {
  if steps == 0 { return start }
  place_after(if steps == 1 { start.word } else { route[steps - 2].to }, route[steps - 1])
}

pub fn end_of(start: Place, route: [Link]) -> Place { place_at(start, route, route.size) }

// To bounce is to step straight back to the word before, which the first releases allowed.
pub data Mind { lexicon: Frozen<Lexicon>, worries: List<Text>, may_bounce: Bool = false }

pub fn Mind.bars(self, from: Place, word: Str) -> Bool {
  not @may_bounce and from.came_from == word
}

// A step needs a real link, of another kind than the last, to a word that isn't barred.
pub fn Mind.allows(self, from: Place, link: Link) -> Bool {
  link.to != from.word
    and from.arrived_by != link.kind
    and not @bars(from, link.to)
    and @lexicon.links_from(from.word).has(link)
}

pub fn Mind.is_near(self, worry: Str, word: Str) -> Bool {
  word == worry or @lexicon.links_from(worry).any(link => link.to == word)
}

// The worry that a step is leaving doesn't count, or else no night could have a first step.
pub fn Mind.is_jolting(self, from: Str, to: Str) -> Bool {
  @worries.any(worry => worry != from and @is_near(worry, to))
}

pub fn Mind.is_calm_step(self, from: Place, link: Link) -> Bool {
  @allows(from, link) and not @is_jolting(from.word, link.to)
}

pub spec fn Mind.is_calm(self, start: Place, route: [Link]) -> Bool {
  every i in 0..route.size { @is_calm_step(place_at(start, route, i), route[i]) }
}

// How many of a route's steps can be taken before the first that isn't calm.
pub fn Mind.calm_steps(self, start: Place, route: [Link]) -> Int {
  claim 0 <= result <= route.size and @is_calm(start, route[..result])
  claim result == route.size or not @is_calm_step(place_at(start, route, result), route[result])

  for i, link in route {
    if not @is_calm_step(place_at(start, route, i), link) { return i }
  }

  route.size
}
