// The bedside clock, which keeps the game's time until the night is lost.
import ./game { Game, Move, Record, replay }
import ./lexicon { Lexicon }
import ./night { Outlook }

const minutes_to_dawn = 7 * 60

// How far the bedside clock has gone, given the record's replay and its outlook.
pub fn bedside_minutes(record: Record, game: Game, outlook: Outlook) -> Int {
  if outlook is not :cut_off { return game.minutes_awake }
  lexicon = game.night.mind.lexicon
  at_the_loss = replay(lexicon, up_to(record, moves_until_lost(lexicon, record)))
  max(at_the_loss.minutes_awake, minutes_to_dawn)
}

// It's usually all of a lost night's moves, but a tab that's behind can save more afterward.
fn moves_until_lost(lexicon: Frozen<Lexicon>, record: Record) -> Int {
  claim 0 <= result <= record.moves.size
  claim result == 0 or (outlook_before(lexicon, record, result) is some(it) and it is not :cut_off)
  claim every later in result + 1..=record.moves.size {
    outlook_before(lexicon, record, later) is some(:cut_off)
  }

  var count = record.moves.size
  while outlook_before(lexicon, record, count) is some(:cut_off) { count -= 1 }

  count
}

// The moves are numbered from 1.
fn outlook_before(lexicon: Frozen<Lexicon>, record: Record, move: Int) -> Outlook? {
  if move == 0 { none } else { replay(lexicon, up_to(record, move - 1)).night.outlook() }
}

fn up_to(record: Record, count: Int) -> Record { Record { ..record, moves: record.moves[..count] } }

// What the page is given for a saved night. The clock is in minutes since bedtime.
pub data Bedside { game: Game, outlook: Outlook, clock: Int }

// It's for proofs, to which it's none if one of these calls doesn't return.
pub fn bedside(lexicon: Frozen<Lexicon>, record: Record) -> Bedside? {
  game = replay(lexicon, record)
  outlook = game.night.outlook()
  Bedside { game, outlook, clock: bedside_minutes(record, game, outlook) }
}

// The clock shows the time of the latest move, until one loses the night. Then it runs on to 6:00
// if it's earlier than that, and stays there.
pub proof fn the_clock_stops_at_dawn_or_at_the_loss(
  lexicon: Frozen<Lexicon>,
  was: Record,
  now: Record,
  move: Move,
) {
  require now == Record { ..was, moves: now.moves } and now.moves == was.moves + [move]
  require Game.new(lexicon, was) returns _
  claim if bedside(lexicon, was) is some(before) and bedside(lexicon, now) is some(after) {
    if after.outlook is not :cut_off {
      after.clock == after.game.minutes_awake
    } else if before.outlook is not :cut_off {
      after.clock == max(after.game.minutes_awake, 7 * 60)
    } else {
      after.clock == before.clock
    }
  }

  prove identical(up_to(now, was.moves.size), was) and identical(up_to(now, now.moves.size), now)
  prove every count in 0..=was.moves.size { identical(up_to(now, count), up_to(was, count)) }

  if bedside(lexicon, was) is some(before)
      and bedside(lexicon, now) is some(after)
      and after.outlook is :cut_off {
    prove identical(after.game.night.mind.lexicon, lexicon)
    spec count = moves_until_lost(lexicon, now)
    prove outlook_before(lexicon, now, now.moves.size) == before.outlook

    // If it was lost already, both records were lost by the same move.
    if before.outlook is :cut_off {
      spec earlier = moves_until_lost(lexicon, was)
      prove outlook_before(lexicon, now, count) == outlook_before(lexicon, was, count)
      prove outlook_before(lexicon, now, earlier) == outlook_before(lexicon, was, earlier)
      prove count == earlier
    }
  }
}
