// What a player can count on, in the brief's own terms. These don't use the helpers that the rules
// are written with, so a slip in one of those would show here. The clock's are in
// clock_promises.stet.
import ./editions { Editions }
import ./entry { links_to, problem_with }
import ./game { Game, Move, Record, replay }
import ./lexicon { Kind, Lexicon, Link }
import ./night { Jolt, Night, best_route }
import ./own { OwnNight }
import ./routes { Mind, Place, place_after }
import ./search { leads_to }
import ./thoughts { all_thoughts }

// Every step of a chain names a link that really joins its two words.
pub proof fn steps_name_real_links(night: Night) {
  claim every i, link in night.chain {
    night.mind.lexicon.links_from(if i == 0 { night.start.word } else { night.chain[i - 1].to })
      .has(link)
  }
}

pub proof fn no_kind_twice_running(night: Night) {
  claim every i in 1..night.chain.size { night.chain[i - 1].kind != night.chain[i].kind }
}

// No chain has a word, another and then the first again, unless its night keeps the old rule.
pub proof fn no_chain_bounces(night: Night) {
  require not night.mind.may_bounce
  claim every i in 1..night.chain.size {
    night.chain[i].to != (if i == 1 { night.start.word } else { night.chain[i - 2].to })
  }
}

// No word of a chain is a worry or one link from one, but that the first is linked to the nag.
pub proof fn chain_keeps_clear_of_worries(night: Night, i: Int, worry: Text, kind: Kind) {
  require 0 <= i < night.chain.size and night.mind.worries.has(worry)
  claim night.chain[i].to != worry
  claim (i == 0 and worry == night.start.word)
    or not night.mind.lexicon.links_from(worry).has(Link { to: night.chain[i].to, kind })
}

// Nobody is told to give up on a night that they could still have won, however they went on.
pub proof fn cut_off_is_final(now: Night, later: Night) {
  require later.start == now.start and later.dream == now.dream
  require identical(later.mind.lexicon, now.mind.lexicon)
  require later.mind.may_bounce == now.mind.may_bounce
  require every worry in now.mind.worries { later.mind.worries.has(worry) }
  claim if now.outlook() is :cut_off { not later.is_asleep() }
}

// The page shows a replay of the saved moves. Saving one more makes that move, once, in the game
// that was on show, so the promises below are about what the player sees next.
pub proof fn saving_a_move_makes_it(
  lexicon: Frozen<Lexicon>,
  was: Record,
  now: Record,
  move: Move,
) {
  require now.title() == was.title() and now.plan == was.plan and now.moves == was.moves + [move]
  require now.may_bounce == was.may_bounce
  claim if Game.new(lexicon, was) returns _ {
    identical(replay(lexicon, now), replay(lexicon, was).after(move))
  }

  // So a move from a tab that's behind can't undo a dream.
  claim if Game.new(lexicon, was) returns _ {
    if replay(lexicon, was).night.is_asleep() {
      identical(replay(lexicon, now), replay(lexicon, was))
    }
  }
}

spec fn last_word(night: Night) -> Text {
  if night.chain.last() is some(link) { link.to } else { night.start.word }
}

spec fn word_before(night: Night) -> Text? {
  match night.chain.size {
    0 => none
    1 => night.start.word
    else => night.chain[night.chain.size - 2].to
  }
}

spec fn can_be_tried(night: Night, link: Link) -> Bool {
  here = last_word(night)
  here != night.dream
    and link.to != here
    and (night.mind.may_bounce or word_before(night) != link.to)
    and night.chain.last()?.kind != link.kind
    and night.mind.lexicon.links_from(here).has(link)
}

// The first step of a night is let off the nagging thought.
spec fn wakes(night: Night, worry: Text, word: Text) -> Bool {
  night.mind.worries.has(worry)
    and not (night.chain.is_empty() and worry == night.start.word)
    and is_within_a_link(night, worry, word)
}

spec fn is_within_a_link(night: Night, worry: Text, word: Text) -> Bool {
  word == worry or any kind: Kind {
    night.mind.lexicon.links_from(worry).has(Link { to: word, kind })
  }
}

pub proof fn a_refused_step_costs_nothing(game: Game, link: Link) {
  require not can_be_tried(game.night, link)
  claim identical(game.after(:step(link)), game)
}

// It's refused by any kind of link, so it isn't a jolt even if that word is the nagging thought.
pub proof fn a_step_straight_back_is_refused_with_its_reason(game: Game, link: Link) {
  require not game.night.mind.may_bounce and word_before(game.night) == link.to
  claim identical(game.after(:step(link)), game) and links_to(game.night, link.to).is_empty()
  claim link.to.is_empty() or problem_with(game.night, link.to) == :just_left
}

pub proof fn no_other_word_is_given_that_reason(night: Night, word: Text) {
  claim if problem_with(night, word) == :just_left { word_before(night) == word }
}

// A lane has every word that it had while a step could bounce, but for the word before.
pub proof fn the_lanes_lose_only_the_word_before(night: Night, kind: Kind, word: Text) {
  spec was_in_lane = word != last_word(night)
    and night.chain.last()?.kind != kind
    and night.mind.lexicon.links_from(last_word(night)).has(Link { to: word, kind })
  claim all_thoughts(night, kind).has(word)
    == (was_in_lane and (night.mind.may_bounce or word_before(night) != word))
}

pub proof fn a_calm_step_is_taken_and_named(game: Game, link: Link) {
  require can_be_tried(game.night, link)
  require every worry in game.night.mind.worries { not wakes(game.night, worry, link.to) }

  spec next = game.after(:step(link))
  claim next.latest == :drifted(last_word(game.night), link)
  claim next.night.chain == game.night.chain + [link]
  claim next.night.mind.worries == game.night.mind.worries
  claim next.minutes_awake == game.minutes_awake + 3
  claim next.jolts == game.jolts and next.sheep == game.sheep
}

pub proof fn a_step_near_a_worry_shows_its_own_jolt(game: Game, link: Link, worry: Text) {
  require can_be_tried(game.night, link) and wakes(game.night, worry, link.to)

  spec next = game.after(:step(link))
  claim next.latest is :jolted(jolt)
    and is_jolt_of(game.night, link.to, jolt)
    and next.night.chain + jolt.lost == game.night.chain
    and next.jolts == game.jolts + [jolt]
  claim every word: Text {
    next.night.mind.worries.has(word) == (word == link.to or game.night.mind.worries.has(word))
  }

  claim next.minutes_awake == game.minutes_awake + 25 and next.sheep == game.sheep
}

// It names just the worries that the word woke, and each with just its links to the word.
spec fn is_jolt_of(night: Night, word: Text, jolt: Jolt) -> Bool {
  jolt.word == word
    and (every worry: Text {
      jolt.causes.any(cause => cause.worry == worry) == wakes(night, worry, word)
    })
    and every cause in jolt.causes {
      every kind: Kind {
        cause.kinds.has(kind)
          == night.mind.lexicon.links_from(cause.worry).has(Link { to: word, kind })
      }
    }
}

// A jolt takes nothing that's before the first word that's too near the new worry.
pub proof fn a_jolt_cuts_no_earlier_than_it_must(game: Game, link: Link) {
  spec next = game.after(:step(link))
  claim if next.night.chain.size < game.night.chain.size {
    is_within_a_link(game.night, link.to, game.night.chain[next.night.chain.size].to)
  }
}

pub proof fn stepping_back_is_free(game: Game) {
  require not game.night.chain.is_empty() and last_word(game.night) != game.night.dream

  spec next = game.after(:back)
  claim next.latest == :let_go(last_word(game.night))
  claim next.night.chain == game.night.chain[..game.night.chain.size - 1]
  claim next.night.mind.worries == game.night.mind.worries
  claim (next.minutes_awake, next.jolts, next.sheep) == (game.minutes_awake, game.jolts, game.sheep)
}

pub proof fn a_sheep_costs_only_time(game: Game) {
  require game.latest is not :counted_sheep and last_word(game.night) != game.night.dream

  spec next = game.after(:count_sheep)
  claim next.latest is :counted_sheep and next.sheep == game.sheep + 1
  claim next.minutes_awake == game.minutes_awake + 10
  claim identical(next.night, game.night) and next.jolts == game.jolts
}

pub proof fn a_night_is_won_at_its_dream_and_stays_won(game: Game, move: Move) {
  claim game.night.is_asleep() == (last_word(game.night) == game.night.dream)
  claim if game.night.is_asleep() { identical(game.after(move), game) }
}

// A sheep suggests the first link of the outlook's route. That step is taken without a jolt, and
// then the dream is exactly one link nearer.
pub proof fn a_hint_leads_one_link_nearer(game: Game, route: List<Link>) {
  require game.night.outlook() == :drifting(route) and not route.is_empty()

  spec next = game.after(:step(route[0]))
  claim next.night.chain == game.night.chain + [route[0]] and next.jolts == game.jolts
  claim if route.size == 1 {
    next.night.is_asleep()
  } else {
    if next.night.outlook() returns outlook {
      outlook is :drifting(rest) and rest.size == route.size - 1
    }
  }

  spec night = game.night
  prove identical(next.night.mind, night.mind) and next.night.dream == night.dream
  prove next.night.place() == place_after(night.place().word, route[0])
  prove leads_to(night.mind, next.night.place(), route[1..], night.dream)

  // A shorter way on from there would have made a shorter one from here.
  prove every rest: List<Link> {
    if rest.size < route.size - 1 {
      not leads_to(night.mind, next.night.place(), rest, night.dream)
    }
  } by {
    joins(night.mind, night.place(), route[0], rest, night.dream)
  }
}

proof fn joins(mind: Mind, start: Place, first: Link, rest: [Link], goal: Str) {
  require mind.is_calm_step(start, first) and rest.size < Size.max_items()
  claim leads_to(mind, start, [first] + rest, goal)
    == leads_to(mind, place_after(start.word, first), rest, goal)
}

// The morning's verdict always has a route to show, and the player's own was never shorter.
pub proof fn a_won_night_had_a_route_at_bedtime(lexicon: Frozen<Lexicon>, record: Record) {
  spec night = replay(lexicon, record).night
  claim if night.is_asleep() and best_route(record.at_bedtime(lexicon)) returns found {
    found is some(best) and best.size <= night.chain.size
  }
}

// Every own night that's made or opened has no flaw. These say what that means at bedtime, and
// `Diary.own_night` claims that the page is given that same night to show.
pub proof fn an_own_night_can_be_won_at_its_length(own: OwnNight, editions: Editions) {
  require own.flaw(editions) is none

  spec night = own.at_bedtime(editions)
  claim night.start.word == own.plan.nag
    and night.dream == own.plan.dream
    and night.chain.is_empty()
  claim if own.flaw(editions) returns _ {
    any route: List<Link> {
      leads_to(night.mind, night.start, route, night.dream)
        and (own.length == :long or route.size <= 5)
    }
  }

  claim every route: List<Link> {
    if own.flaw(editions) returns _ and leads_to(night.mind, night.start, route, night.dream) {
      route.size >= (if own.length == :long { 6 } else { 4 })
    }
  }
}

pub proof fn an_own_night_keeps_its_earlier_worries_clear(own: OwnNight, editions: Editions) {
  require own.flaw(editions) is none

  spec night = own.at_bedtime(editions)
  claim night.mind.worries == [own.plan.nag] + own.plan.earlier and 2 <= own.plan.earlier.size <= 5
  claim every worry in own.plan.earlier {
    not is_within_a_link(night, worry, own.plan.nag)
      and not is_within_a_link(night, worry, night.dream)
  }
}
