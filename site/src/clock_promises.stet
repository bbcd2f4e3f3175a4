// What a player can count on from the bedside clock.
import ./clock { bedside_minutes, is_lost_after, moves_until_lost, up_to }
import ./game { Game, Move, Record, replay }
import ./lexicon { Lexicon, Link }
import ./night { Night, Outlook }
import ./promises { saving_a_move_makes_it }
import ./search { leads_to }

// What the page is given for a saved night. The clock is in minutes since bedtime.
data Bedside { game: Game, outlook: Outlook, clock: Int }

// It's for proofs, to which it's none if one of these calls doesn't return.
fn bedside(lexicon: Frozen<Lexicon>, record: Record) -> Bedside? {
  game = replay(lexicon, record)
  outlook = game.night.outlook()
  Bedside { game, outlook, clock: bedside_minutes(record, game, outlook) }
}

// The clock shows the time of the latest move, until one loses the night. Then it runs on to 6:00
// if it's earlier than that, and stays there.
pub proof fn the_clock_stops_at_dawn_or_at_the_loss(
  lexicon: Frozen<Lexicon>,
  was: Record,
  now: Record,
  move: Move,
) {
  require now == Record { ..was, moves: now.moves } and now.moves == was.moves + [move]
  require Game.new(lexicon, was) returns _
  claim if bedside(lexicon, was) is some(before) and bedside(lexicon, now) is some(after) {
    if after.outlook is not :cut_off {
      after.clock == after.game.minutes_awake
    } else if before.outlook is not :cut_off {
      after.clock == max(after.game.minutes_awake, 7 * 60)
    } else {
      after.clock == before.clock
    }
  }

  prove identical(up_to(now, was.moves.size), was) and identical(up_to(now, now.moves.size), now)
  prove every count in 0..=was.moves.size { identical(up_to(now, count), up_to(was, count)) }

  if bedside(lexicon, was) is some(before)
      and bedside(lexicon, now) is some(after)
      and after.outlook is :cut_off {
    prove identical(after.game.night.mind.lexicon, lexicon)
    spec count = moves_until_lost(lexicon, now)
    prove is_lost_after(lexicon, now, was.moves.size) == (before.outlook is :cut_off)

    // If it was lost already, both records were lost by the same move.
    if before.outlook is :cut_off {
      spec earlier = moves_until_lost(lexicon, was)
      prove count == 0
        or is_lost_after(lexicon, now, count - 1) == is_lost_after(lexicon, was, count - 1)
      prove earlier == 0
        or is_lost_after(lexicon, now, earlier - 1) == is_lost_after(lexicon, was, earlier - 1)
      prove count == earlier
    }
  }
}

// No move turns the bedside clock back, whichever tab made it.
pub proof fn the_clock_never_goes_back(
  lexicon: Frozen<Lexicon>,
  was: Record,
  now: Record,
  move: Move,
) {
  require now == Record { ..was, moves: now.moves } and now.moves == was.moves + [move]
  require Game.new(lexicon, was) returns _
  claim if bedside(lexicon, was) is some(before) and bedside(lexicon, now) is some(after) {
    before.clock <= after.clock or is_too_long_for_a_list(after.game.night, after.outlook)
  }

  saving_a_move_makes_it(lexicon, was, now, move)
  the_clock_stops_at_dawn_or_at_the_loss(lexicon, was, now, move)
  if bedside(lexicon, was) is some(before) and bedside(lexicon, now) is some(after) {
    a_lost_night_stays_lost(before.game.night, after.game.night)
  }
}

// The chain and the route ahead would have over 2^48 links between them.
spec fn is_too_long_for_a_list(night: Night, outlook: Outlook) -> Bool {
  outlook is :drifting(route) and night.chain.size + route.size > Size.max_items()
}

proof fn a_lost_night_stays_lost(night: Night, later: Night) {
  require later.follows(night)
  claim if night.outlook() is :cut_off and later.outlook() returns outlook {
    outlook is :cut_off or is_too_long_for_a_list(later, outlook)
  }

  prove every route: List<Link> {
    if leads_to(later.mind, later.start, route, later.dream) {
      leads_to(night.mind, night.start, route, night.dream)
    }
  }

  // A way on from the end of the chain would make a route from the start.
  if later.outlook() is :drifting(route) and later.chain.size + route.size <= Size.max_items() {
    prove leads_to(later.mind, later.start, later.chain + route, later.dream)
  }
}
