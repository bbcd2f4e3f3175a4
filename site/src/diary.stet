// All that's saved: tonight's moves, and those of the earlier nights that were won.
import json { Json }
import ./dealing { NightNumber, deal, first_plan }
import ./editions { Editions }
import ./game { Choices, Game, Move, Record, game_of }
import ./night { can_be_won }
import ./old_rule { needs_bounces, with_newest_rule }
import ./own { OwnNight }

// `dreamed` has the earlier nights that were won, oldest first.
pub type Diary {
  pub readonly tonight: Record,
  dreamed: List<Record> = [],
  // The dream of the latest own night, which the next one avoids.
  pub readonly last_own_dream: Text? = none,
}
  // A night that's been put away is never changed or taken out.
  claim every method { (old @dreamed).is_prefix_of(@dreamed) }

pub Diary is Json

pub fn Diary.new(editions: Editions) -> Diary {
  claim result.tonight.edition == editions.newest() and not result.tonight.may_bounce

  tonight = Record { number: 1, edition: editions.newest(), plan: first_plan, may_bounce: false }
  Diary { tonight }
}

pub fn fresh_night(editions: Editions, number: NightNumber) -> Record {
  claim result.number == number and result.edition == editions.newest() and result.moves.is_empty()
  claim not result.may_bounce and can_be_won(result.at_bedtime(editions.lexicon(result.edition)))

  plan = deal(editions.current, number)
  Record { number, edition: editions.newest(), plan, may_bounce: false }
}

// The number of a fresh night. An own night gives back the one that was left for it, unless the
// journal has that one's dream.
pub fn Diary.next_number(self, editions: Editions) -> NightNumber {
  spec has_its_dream = any night in @won(editions) { night.title() == :numbered(@tonight.number) }
  claim if @tonight.own is not none and not has_its_dream {
    result == @tonight.number
  } else {
    result == @tonight.number + 1 or @tonight.number == Int.max_value()
  }

  left = @tonight.number
  is_done_with = @tonight.own is none
    or @dreamed.any(night => night.own is none and night.number == left and is_won(editions, night))

  // The count can only run out if the saved text was changed by hand.
  if is_done_with { left.checked_add(1) else 1 } else { left }
}

pub fn Diary.own_night(self, editions: Editions, night: OwnNight) -> Record {
  claim result.title() == :own(night) and result.moves.is_empty()
  claim result.number == @tonight.number and result.may_bounce == needs_bounces(editions, night)
  claim identical(game_of(editions, result).night, night.at_bedtime(editions))

  own = Choices { category: night.category, length: night.length }
  may_bounce = needs_bounces(editions, night)
  Record { number: @tonight.number, edition: night.edition, plan: night.plan, own, may_bounce }
}

pub fn Diary.same_night(self, editions: Editions) -> Record {
  claim result.title() == @tonight.title() and result.moves.is_empty()

  with_newest_rule(editions, Record { ..@tonight, moves: [] })
}

// An earlier release's diary, as this one goes on with it.
pub fn Diary.carried_over(take self, editions: Editions) -> Diary {
  claim result.dreamed == old @dreamed
  claim result.tonight == with_newest_rule(editions, old @tonight)

  @tonight = with_newest_rule(editions, @tonight)
  self
}

fn is_won(editions: Editions, record: Record) -> Bool {
  game_of(editions, record).night.is_asleep()
}

fn Diary.won(self, editions: Editions) -> List<Record> {
  (@dreamed + [@tonight]).filter(record => is_won(editions, record))
}

// What the journal lists, oldest first.
pub fn Diary.dreams(self, editions: Editions) -> List<Game> {
  // Each is replayed with the words that it began with.
  spec nights = @won(editions)
  claim result.size == nights.size
  claim every i, night in nights { identical(result[i], game_of(editions, night)) }

  @won(editions).map(record => game_of(editions, record))
}

// The claims about the journal go by `won`, so this says what that has to mean.
pub proof fn won_means_the_dream_was_reached(diary: Diary, editions: Editions, night: Record) {
  spec is_saved = diary.dreamed.has(night) or night == diary.tonight
  claim diary.won(editions).has(night) == (is_saved and game_of(editions, night).night.is_asleep())
}

// Whatever the next edition's words are, a night that's already saved plays out just as it did.
pub proof fn a_new_edition_changes_no_saved_night(record: Record, was: Editions, now: Editions) {
  require identical(now.past, was.past + [was.current]) and record.edition <= was.newest()
  claim identical(game_of(now, record), game_of(was, record))
  claim is_won(now, record) == is_won(was, record)
}

pub fn Diary.play(edit self, editions: Editions, move: Move) {
  claim @tonight == Record { ..old @tonight, moves: @tonight.moves }
  claim @dreamed == old @dreamed
  claim if @tonight.edition <= editions.newest() {
    @tonight.moves == (old @tonight).moves + [move]
  } else {
    @tonight == old @tonight
  }

  // What a player sees after a move is what they'll find after a reload, whatever came out since.
  claim every newer: Editions {
    if @tonight != old @tonight and newer.extends(editions) {
      identical(game_of(newer, @tonight), game_of(editions, @tonight))
    }
  }

  if editions.has(@tonight.edition) { @tonight.moves.push(move) }
}

pub fn Diary.begin(edit self, editions: Editions, record: Record) {
  claim @tonight == record
  claim @last_own_dream
    == (if record.own is none { old @last_own_dream } else { record.plan.dream })

  // The journal loses no dream and repeats none.
  claim if not is_won(editions, record) { @won(editions) == (old self).won(editions) }

  // Without a night's words, there's no telling whether it was won.
  if not editions.has(@tonight.edition) or is_won(editions, @tonight) { @dreamed.push(@tonight) }
  if record.own is not none { @last_own_dream = record.plan.dream }
  @tonight = record
}
