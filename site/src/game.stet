// A night is kept as the moves that were made in it, and is played through the rules again when
// it's needed. So no saved text, however it was changed, can give a chain that breaks them.
import json { Json }
import ./dealing { NightNumber }
import ./editions { Edition, Editions }
import ./lexicon { Lexicon, Link }
import ./night { Jolt, Night, Plan }
import ./own { Length, OwnNight, words_for }
import ./routes { place_at }

pub type Move = step(Link) | back | count_sheep
pub Move is Json

// What a player chose for an own night, besides its word.
pub data Choices is Json { category: Text? = none, length: Length }

// The nights that were saved with no edition were all played in the first. An own night has no
// number, so its `number` is that of the numbered night that the player last left. old_rule.stet
// says which nights have `may_bounce`.
pub data Record is Json {
  number: NightNumber,
  edition: Edition = 1,
  plan: Plan,
  moves: List<Move> = [],
  own: Choices? = none,
  may_bounce: Bool = true,
}

// Which night it is, however often it's tried.
pub type Title = numbered(NightNumber) | own(OwnNight)

pub fn Record.title(self) -> Title {
  chosen = @own else return :numbered(@number)
  :own(OwnNight {
    edition: @edition,
    plan: @plan,
    category: chosen.category,
    length: chosen.length,
  })
}

// Every night that's played begins here, whether it's numbered or an own one.
pub fn Record.at_bedtime(self, lexicon: Frozen<Lexicon>) -> Night {
  Night(lexicon, @plan, may_bounce: @may_bounce)
}

pub type Event =
  | began
  | drifted(from: Text, link: Link)
  | jolted(Jolt)
  | let_go(word: Text)
  | counted_sheep

const minutes_for_step = 3
const minutes_for_sheep = 10
const minutes_for_jolt = 25

pub type Game {
  pub readonly title: Title,
  pub readonly night: Night,
  pub readonly latest: Event = :began,
  pub readonly jolts: List<Jolt> = [],
  pub readonly sheep: Int = 0,
  pub readonly minutes_awake: Int = 0,
}
  // What's on show is never stale: it's true of the night as it is now.
  claim match @latest {
    :began => @night.chain.is_empty() and @jolts.is_empty()
    :drifted(from, link) => @night.chain.last() == link
      and from == place_at(@night.start, @night.chain, @night.chain.size - 1).word
    :jolted(jolt) => @jolts.last() == jolt
    :let_go(_) | :counted_sheep => true
  }
  claim every jolt in @jolts { @night.mind.worries.has(jolt.word) }
  claim every method { @title == old @title and @night.follows(old @night) }
  // Nothing changes a night that has been won.
  claim every method {
    if (old @night).is_asleep() { identical(self, old self) }
  }

pub fn Game.new(lexicon: Frozen<Lexicon>, record: Record) -> Game {
  claim result.title == record.title() and identical(result.night, record.at_bedtime(lexicon))
  claim result.latest is :began and result.sheep == 0 and result.minutes_awake == 0

  Game { title: record.title(), night: record.at_bedtime(lexicon) }
}

pub fn replay(lexicon: Frozen<Lexicon>, record: Record) -> Game {
  claim identical(some(result), Game(lexicon, record).after_all(record.moves))
  claim if record.moves.is_empty() { identical(result.night, record.at_bedtime(lexicon)) }
  claim result.title == record.title() and result.night.follows(record.at_bedtime(lexicon))

  var game = Game(lexicon, record)
  for at, move in record.moves {
    invariant identical(some(game), Game(lexicon, record).after_all(record.moves[..at]))

    game = game.after(move)
  }

  game
}

// Replays a saved night with the words that it began with.
pub fn game_of(editions: Editions, record: Record) -> Game {
  claim if record.title() is :own(night) and record.moves.is_empty() {
    identical(result.night, night.played_by(editions.lexicon(night.edition), record.may_bounce))
  }

  // Only a night that brought a word has anything but its edition's words.
  claim if record.own?.category is none {
    identical(result.night.mind.lexicon, editions.lexicon(record.edition))
  }

  replay(words_for(editions.lexicon(record.edition), record.plan.nag, record.own?.category), record)
}

// Each move is made once, in order. It's none only if one of them panics, as when a count
// overflows.
pub spec fn Game.after_all(self, moves: [Move]) -> Game? {
  last = moves.last() else return self
  (try @after_all(moves[..moves.size - 1])).checked_after(last)
}

fn Game.checked_after(self, move: Move) -> Game? { @after(move) }

pub fn Game.after(take self, move: Move) -> Game {
  match move {
    :step(link) => @step(link)
    :back => @step_back()
    :count_sheep => @count_sheep()
  }

  self
}

fn Game.step(edit self, link: Link) {
  from = @night.place().word
  match @night.step(link) {
    :refused => {}
    :drifted(taken) => {
      @latest = :drifted(from, taken)
      @minutes_awake += minutes_for_step
    }
    :jolted(jolt) => {
      @latest = :jolted(jolt)
      @jolts.push(jolt)
      @minutes_awake += minutes_for_jolt
    }
  }
}

fn Game.step_back(edit self) {
  word = @night.place().word
  if @night.step_back() { @latest = :let_go(word) }
}

// A second sheep at the same word would have nothing new to say.
fn Game.count_sheep(edit self) {
  if @latest is :counted_sheep or @night.is_asleep() { return }
  @latest = :counted_sheep
  @sheep += 1
  @minutes_awake += minutes_for_sheep
}
