// The bedside clock. It has the time of the latest move, until one loses the night. Then it runs on
// to 6:00 if it's earlier than that, and stays there. clock_promises.stet has the proof.
import ./game { Game, Record, replay }
import ./lexicon { Lexicon }
import ./night { Outlook }

const minutes_to_dawn = 7 * 60

// How far the clock has gone since bedtime, given the record's replay and its outlook.
pub fn bedside_minutes(record: Record, game: Game, outlook: Outlook) -> Int {
  if outlook is not :cut_off { return game.minutes_awake }
  lexicon = game.night.mind.lexicon
  at_the_loss = replay(lexicon, up_to(record, moves_until_lost(lexicon, record)))
  max(at_the_loss.minutes_awake, minutes_to_dawn)
}

// It's for a night that has been won.
pub fn time_asleep(game: Game) -> Text { time_after(game.minutes_awake) }

// The sleeper went to bed at eleven.
pub fn time_after(minutes: Int) -> Text {
  hour = (10 + minutes / 60) % 12 + 1
  "{hour}:{(minutes % 60).zero_pad(2)}"
}

// It's usually all of a lost night's moves, but a tab that's behind can save more afterward.
pub fn moves_until_lost(lexicon: Frozen<Lexicon>, record: Record) -> Int {
  claim 0 <= result <= record.moves.size
  claim result == 0 or not is_lost_after(lexicon, record, result - 1)
  claim every count in result..record.moves.size { is_lost_after(lexicon, record, count) }

  var count = record.moves.size
  while count > 0 and is_lost_after(lexicon, record, count - 1) { count -= 1 }

  count
}

pub fn is_lost_after(lexicon: Frozen<Lexicon>, record: Record, count: Int) -> Bool {
  replay(lexicon, up_to(record, count)).night.outlook() is :cut_off
}

pub fn up_to(record: Record, count: Int) -> Record {
  Record { ..record, moves: record.moves[..count] }
}
