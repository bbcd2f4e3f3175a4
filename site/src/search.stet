// Finds the way to a dream, or finds that there's none.
import ./lexicon { Link }
import ./routes { Mind, Place, end_of, place_after }

pub spec fn leads_to(mind: Mind, start: Place, route: [Link], goal: Str) -> Bool {
  mind.is_calm(start, route) and end_of(start, route).word == goal
}

// The best route to each place that the search has reached. It goes by places and not by words,
// since how a word was reached decides which links can leave it.
type Reached = Map<Place, List<Link>>

pub fn shortest_route(mind: Mind, start: Place, goal: Str) -> List<Link>? {
  claim if result is some(route) { leads_to(mind, start, route, goal) }
  claim every other: List<Link> {
    if leads_to(mind, start, other, goal) { result is some(route) and route.size <= other.size }
  }

  var reached = Reached()
  reached[start] = []
  var depth = 0
  loop {
    invariant depth >= 0 and reached.get(start) is some(first) and first.is_empty()
    invariant is_sound(mind, start, reached, depth)
    invariant every place, route in reached {
      if route.size < depth {
        place.word != goal and is_explored(mind, reached, place, route.size)
      }
    }

    frontier = reached.keys().filter(place => reached.get(place)?.size == depth)
    if frontier.is_empty() {
      prove every other: List<Link> { not leads_to(mind, start, other, goal) } by {
        reaches_in_time(mind, start, reached, other)
      }

      return none
    }

    if frontier.first_where(place => place.word == goal) is some(found) {
      prove every other: List<Link> {
        if other.size < depth { not leads_to(mind, start, other, goal) }
      } by {
        reaches_in_time(mind, start, reached, other)
      }

      return reached.get(found)
    }

    spec before = reached
    for at, place in frontier {
      invariant keeps(before, reached) and is_sound(mind, start, reached, depth + 1)
      invariant every later, route in reached { before.has(later) or route.size == depth + 1 }
      invariant every done in frontier[..at] { is_explored(mind, reached, done, depth) }

      explore(mind, start, place, depth, edit reached)
    }

    depth += 1
  }
}

// Records each new place that's one calm step from this one.
fn explore(mind: Mind, start: Place, from: Place, depth: Int, edit reached: Reached) {
  proved require reached.get(from)?.size == depth and is_sound(mind, start, reached, depth + 1)
  claim keeps(old reached, reached) and is_sound(mind, start, reached, depth + 1)
  claim every place, route in reached { (old reached).has(place) or route.size == depth + 1 }
  claim is_explored(mind, reached, from, depth)

  route = copy (reached.get(from) else panic("a place is reached before it's explored"))
  for link in mind.lexicon.links_from(from.word) {
    place = place_after(link)
    if not reached.has(place) and mind.is_calm_step(from, link) { reached[place] = route + [link] }
  }
}

spec fn keeps(before: Reached, after: Reached) -> Bool {
  every place, route in before { after.get(place) == route }
}

// Each route is calm, goes where it's said to, and has at most `longest` steps.
spec fn is_sound(mind: Mind, start: Place, reached: Reached, longest: Int) -> Bool {
  every place, route in reached {
    mind.is_calm(start, route) and end_of(start, route) == place and route.size <= longest
  }
}

// Whatever is one calm step from here was reached in at most one step more.
spec fn is_explored(mind: Mind, reached: Reached, from: Place, steps: Int) -> Bool {
  every link in mind.lexicon.links_from(from.word) {
    if mind.is_calm_step(from, link) {
      reached.get(place_after(link)) is some(route) and route.size <= steps + 1
    }
  }
}

// No calm route can get anywhere ahead of the search.
proof fn reaches_in_time(mind: Mind, start: Place, reached: Reached, other: [Link]) {
  require reached.get(start) is some(first) and first.is_empty()
  require every place, route in reached {
    if route.size < other.size { is_explored(mind, reached, place, route.size) }
  }

  claim if mind.is_calm(start, other) {
    reached.get(end_of(start, other)) is some(route) and route.size <= other.size
  }

  if not other.is_empty() {
    reaches_in_time(mind, start, reached, other[..other.size - 1])
  }
}
