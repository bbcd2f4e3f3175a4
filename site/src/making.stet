// Finds a dream and some earlier worries that make a night of the player's own worry.
import random
import ./editions { Editions }
import ./lexicon { Lexicon }
import ./maze { Maze }
import ./night { Plan }
import ./old_rule { needs_bounces }
import ./own { Length, OwnNight, fewest_worries, most_worries, words_for }
import ./stories { earlier_worries, stories }

// What the player asks for. The word has to be a sound one, with a category just if it needs one.
pub data Wish { word: Text, category: Text? = none, length: Length }

// This bounds the wait for an answer. With it, about one word in sixteen has no Long night, and
// far more tries would find few more.
const tries_per_dream = 20

// The seed only orders the dreams, so asking again never changes whether there's a night.
pub fn make_night(editions: Editions, wish: Wish, last_dream: Text?, seed: Int) -> OwnNight? {
  claim if result is some(night) {
    night.flaw(editions) is none
      and not needs_bounces(editions, night)
      and night.edition == editions.newest()
      and wish == Wish { word: night.plan.nag, category: night.category, length: night.length }
  }

  plan = try propose(words_for(editions.current, wish.word, wish.category), wish, last_dream, seed)
  night = OwnNight {
    edition: editions.newest(),
    plan,
    category: wish.category,
    length: wish.length,
  }

  if night.flaw(editions) is not none or needs_bounces(editions, night) {
    panic("a night that's found keeps the rules")
  }

  night
}

fn propose(lexicon: Frozen<Lexicon>, wish: Wish, last_dream: Text?, seed: Int) -> Plan? {
  var dreams = stories.map(story => Text(story.dream)), rng = random.new(seed)
  rng.shuffle(edit dreams)
  dreams.sort_by(dream => last_dream == dream)

  maze = Maze(lexicon, wish.word)
  for dream in dreams {
    var hunt = Hunt { maze, dream, length: wish.length }
    if hunt.add_worries(worries_to_try(maze, wish.word, dream)) {
      return Plan { nag: wish.word, earlier: hunt.chosen, dream }
    }
  }

  none
}

// Each pair of words has them in an order of its own, so that nights differ in their worries too.
fn worries_to_try(maze: Maze, word: Str, dream: Str) -> List<Text> {
  var worries = earlier_worries(), rng = random.new("{word}{dream}".bytes.sum(it => Int(it)))
  rng.shuffle(edit worries)
  near = maze.those_near(worries, [word, dream])
  worries.filter(worry => not near.has(worry))
}

// A search for earlier worries that put one dream at the right distance.
type Hunt {
  maze: read Maze,
  dream: Str,
  length: Length,
  chosen: List<Text> = [],
  tries_left: Int = tries_per_dream,
}

// Returns false, with `chosen` as it was, if it finds none of the spare worries that will do.
fn Hunt.add_worries(edit self, spare: [Text]) -> Bool {
  if @tries_left == 0 { return false }
  @tries_left -= 1
  route = @maze.route(@dream, @chosen) else return false
  fits = @length.fits(route.size)
  if fits and @chosen.size >= fewest_worries { return true }

  // Another worry can only make the route longer, and only by spoiling this one.
  is_too_long = not fits and Length.long.fits(route.size)
  if is_too_long or @chosen.size == most_worries { return false }
  useful = if fits { copy spare } else { @maze.those_near(spare, route) }
  for at, worry in useful {
    @chosen.push(worry)
    if @add_worries(spare.filter(other => not useful[..at + 1].has(other))) { return true }
    _ = @chosen.pop()
  }

  false
}
