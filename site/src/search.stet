// Finds the way to a dream, or finds that there's none.
import ./lexicon { Kind, Link }
import ./routes { Mind, Place, end_of, place_after }

pub spec fn leads_to(mind: Mind, start: Place, route: [Link], goal: Str) -> Bool {
  mind.is_calm(start, route) and end_of(start, route).word == goal
}

// The search goes by arrivals and not by words, since how a word was reached decides which links
// can leave it. The best route to an arrival can't go on to the word that it came from, so a spare
// is kept too, which came from another. Between them they can go wherever a third could.
data Arrival { word: Text, by: Kind?, is_spare: Bool }

type Reached = Map<Arrival, List<Link>>

fn best(place: Place) -> Arrival {
  Arrival { word: place.word, by: place.arrived_by, is_spare: false }
}

fn spare(place: Place) -> Arrival { Arrival { ..best(place), is_spare: true } }

pub fn shortest_route(mind: Mind, start: Place, goal: Str) -> List<Link>? {
  claim if result is some(route) { leads_to(mind, start, route, goal) }
  claim every other: List<Link> {
    if leads_to(mind, start, other, goal) { result is some(route) and route.size <= other.size }
  }

  // Keeping spares makes a search about three times as slow, and the best route seldom bounces.
  route = try search(Mind { ..mind, may_bounce: true }, start, goal)
  if mind.calm_steps(start, route) == route.size { route } else { search(mind, start, goal) }
}

fn search(mind: Mind, start: Place, goal: Str) -> List<Link>? {
  claim if result is some(route) { leads_to(mind, start, route, goal) }
  claim every other: List<Link> {
    if leads_to(mind, start, other, goal) { result is some(route) and route.size <= other.size }
  }

  var reached = Reached()
  reached[best(start)] = []
  var depth = 0
  loop {
    invariant depth >= 0 and reached.get(best(start)) is some(first) and first.is_empty()
    invariant is_sound(mind, start, reached, depth)
    invariant every arrival, route in reached {
      if route.size < depth {
        arrival.word != goal and is_explored(mind, start, reached, route)
      }
    }

    frontier = reached.keys().filter(arrival => reached.get(arrival)?.size == depth)
    if frontier.is_empty() {
      prove every other: List<Link> { not leads_to(mind, start, other, goal) } by {
        reaches_in_time(mind, start, reached, other)
      }

      return none
    }

    if frontier.first_where(arrival => arrival.word == goal) is some(found) {
      prove every other: List<Link> {
        if other.size < depth { not leads_to(mind, start, other, goal) }
      } by {
        reaches_in_time(mind, start, reached, other)
      }

      return reached.get(found)
    }

    spec before = reached
    for at, arrival in frontier {
      invariant keeps(before, reached) and is_sound(mind, start, reached, depth + 1)
      invariant every later, route in reached { before.has(later) or route.size == depth + 1 }
      invariant every done in frontier[..at] {
        before.get(done) is some(route) and is_explored(mind, start, reached, route)
      }

      route = copy (reached.get(arrival) else panic("an arrival is reached before it's explored"))
      spec earlier = reached
      explore(mind, start, route, edit reached)
      prove every _, done in before {
        if is_explored(mind, start, earlier, done) { is_explored(mind, start, reached, done) }
      } by {
        stays_explored(mind, start, earlier, reached, done)
      }
    }

    prove every _, done in before {
      if is_explored(mind, start, before, done) { is_explored(mind, start, reached, done) }
    } by {
      stays_explored(mind, start, before, reached, done)
    }

    depth += 1
  }
}

// Records each new arrival that's one calm step from the end of this route.
fn explore(mind: Mind, start: Place, route: [Link], edit reached: Reached) {
  proved require mind.is_calm(start, route) and is_sound(mind, start, reached, route.size + 1)
  claim keeps(old reached, reached) and is_sound(mind, start, reached, route.size + 1)
  claim every arrival, found in reached {
    (old reached).has(arrival) or found.size == route.size + 1
  }

  claim is_explored(mind, start, reached, route)

  from = end_of(start, route)
  links = mind.lexicon.links_from(from.word)
  for at, link in links {
    invariant keeps(old reached, reached) and is_sound(mind, start, reached, route.size + 1)
    invariant every arrival, found in reached {
      (old reached).has(arrival) or found.size == route.size + 1
    }

    invariant every done in links[..at] {
      if mind.is_calm_step(from, done) {
        is_covered(mind, start, reached, place_after(from.word, done), route.size + 1)
      }
    }

    if from.arrived_by == link.kind { continue }  // This saves about half of the lookups.
    arrival = opening_for(mind, start, reached, from.word, link) else continue
    if mind.is_calm_step(from, link) { reached[arrival] = route + [link] }
  }
}

// Where a route that ends with this step would be kept, unless those there already do as well.
fn opening_for(mind: Mind, start: Place, reached: Reached, from: Str, link: Link) -> Arrival? {
  arrival = Arrival { word: link.to, by: link.kind, is_spare: false }
  first = reached.get(arrival) else return arrival
  if mind.may_bounce or end_of(start, first).came_from == from { return none }
  second = Arrival { ..arrival, is_spare: true }
  if reached.has(second) { none } else { second }
}

spec fn keeps(before: Reached, after: Reached) -> Bool {
  every arrival, route in before { after.get(arrival) == route }
}

// Each route is calm, goes where it's said to, and has at most `longest` steps. A spare comes from
// another word than the best.
spec fn is_sound(mind: Mind, start: Place, reached: Reached, longest: Int) -> Bool {
  every arrival, route in reached {
    end = end_of(start, route)
    mind.is_calm(start, route)
      and route.size <= longest
      and (end.word == arrival.word and end.arrived_by == arrival.by)
      and if arrival.is_spare {
        reached.get(best(end)) is some(first) and end_of(start, first) != end
      }
  }
}

// In at most this many steps, the search has routes that can go on wherever this place can.
spec fn is_covered(mind: Mind, start: Place, reached: Reached, place: Place, steps: Int) -> Bool {
  reached.get(best(place)) is some(first)
    and first.size <= steps
    and (mind.may_bounce
      or end_of(start, first) == place
      or (reached.get(spare(place)) is some(second) and second.size <= steps))
}

// Whatever is one calm step from the end of this route was covered in at most one step more.
spec fn is_explored(mind: Mind, start: Place, reached: Reached, route: [Link]) -> Bool {
  from = end_of(start, route)
  every link in mind.lexicon.links_from(from.word) {
    if mind.is_calm_step(from, link) {
      is_covered(mind, start, reached, place_after(from.word, link), route.size + 1)
    }
  }
}

proof fn stays_explored(mind: Mind, start: Place, before: Reached, after: Reached, route: [Link]) {
  require keeps(before, after)
  claim if is_explored(mind, start, before, route) { is_explored(mind, start, after, route) }
}

// No calm route can get anywhere ahead of the search.
proof fn reaches_in_time(mind: Mind, start: Place, reached: Reached, other: [Link]) {
  require reached.get(best(start)) is some(first) and first.is_empty()
  require is_sound(mind, start, reached, Size.max_items())
  require every _, route in reached {
    if route.size < other.size { is_explored(mind, start, reached, route) }
  }

  claim if mind.is_calm(start, other) {
    is_covered(mind, start, reached, end_of(start, other), other.size)
  }

  if not other.is_empty() {
    reaches_in_time(mind, start, reached, other[..other.size - 1])
  }
}
