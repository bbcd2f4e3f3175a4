// Which nights may bounce, that is, step straight back to the word before. The first releases
// allowed it, so a night that they saved is read with `may_bounce`. A fresh night bars it, and the
// old rule is kept in just these:
//
// - The dream of an earlier night, which stays as it was played.
// - A night that an earlier release left as tonight, if the new rule would change or lose it.
// - An own night that needs a bounce to be won at its length, so that its link goes on opening.
import ./editions { Editions }
import ./game { Game, Record, game_of }
import ./lexicon { Lexicon }
import ./night { best_route }
import ./own { OwnNight }

pub type Rule = bars_bouncing | allows_bouncing

// The newest rule by which an own night can be won at its length. Without one, it's refused.
pub fn rule_that_fits(night: OwnNight, lexicon: Frozen<Lexicon>) -> Rule? {
  if has_its_length(night, lexicon, may_bounce: false) { return :bars_bouncing }
  if has_its_length(night, lexicon, may_bounce: true) { return :allows_bouncing }
  none
}

fn has_its_length(night: OwnNight, lexicon: Frozen<Lexicon>, may_bounce: Bool) -> Bool {
  best_route(night.played_by(lexicon, may_bounce)) is some(route) and night.length.fits(route.size)
}

pub fn needs_bounces(editions: Editions, night: OwnNight) -> Bool {
  rule_that_fits(night, editions.lexicon(night.edition)) == :allows_bouncing
}

// Bars bouncing in a night that allows it, unless that would change how it has gone, lose it, or
// spoil an own night's length. It's done when a diary is carried over, or a night is tried again.
pub fn with_newest_rule(editions: Editions, take record: Record) -> Record {
  claim result == Record { ..old record, may_bounce: result.may_bounce }
  claim (old record).may_bounce or not result.may_bounce

  // No saved move is given another meaning, so no dream is lost, and nor is a night.
  spec was = game_of(editions, old record)
  spec now = game_of(editions, result)
  claim now.night.chain == was.night.chain and now.night.is_asleep() == was.night.is_asleep()
  claim now.jolts == was.jolts and now.minutes_awake == was.minutes_awake
  claim result == old record or now.night.outlook() is not :cut_off
  claim if result.title() is :own(night) and needs_bounces(editions, night) { result == old record }

  if not record.may_bounce or not editions.has(record.edition) { return record }
  if record.title() is :own(night) and needs_bounces(editions, night) { return record }
  barred = Record { ..record, may_bounce: false }
  game = game_of(editions, barred)
  is_unharmed = went_alike(game, game_of(editions, record)) and game.night.outlook() is not :cut_off
  if is_unharmed { barred } else { record }
}

// Whether the two have gone the same way so far, whichever rule each has.
fn went_alike(game: Game, other: Game) -> Bool {
  (game.latest, game.sheep, game.minutes_awake) == (other.latest, other.sheep, other.minutes_awake)
    and game.jolts == other.jolts
    and game.night.chain == other.night.chain
    and game.night.is_asleep() == other.night.is_asleep()
}
