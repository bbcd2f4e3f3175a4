// All that's saved: tonight's moves, and those of the earlier nights that were won.
import json { Json }
import ./dealing { first_plan }
import ./game { Game, Move, Record, replay }
import ./lexicon { Lexicon }

// `dreamed` has the earlier nights that were won, oldest first.
pub type Diary { pub readonly tonight: Record, dreamed: List<Record> = [] }
  // A night that's been put away is never changed or taken out.
  claim every method { (old @dreamed).is_prefix_of(@dreamed) }

pub Diary is Json

pub fn Diary.new() -> Diary { Diary { tonight: Record { number: 1, plan: first_plan } } }

fn is_won(lexicon: Frozen<Lexicon>, record: Record) -> Bool {
  replay(lexicon, record).night.is_asleep()
}

fn Diary.won(self, lexicon: Frozen<Lexicon>) -> List<Record> {
  (@dreamed + [@tonight]).filter(record => is_won(lexicon, record))
}

// What the journal lists, oldest first.
pub fn Diary.dreams(self, lexicon: Frozen<Lexicon>) -> List<Game> {
  @won(lexicon).map(record => replay(lexicon, record))
}

pub fn Diary.play(edit self, move: Move) {
  claim @tonight == Record { ..old @tonight, moves: @tonight.moves }
  claim @tonight.moves == (old @tonight).moves + [move] and @dreamed == old @dreamed

  @tonight.moves.push(move)
}

pub fn Diary.begin(edit self, lexicon: Frozen<Lexicon>, record: Record) {
  claim @tonight == record

  // The journal loses no dream and repeats none.
  claim if not is_won(lexicon, record) { @won(lexicon) == (old self).won(lexicon) }

  if is_won(lexicon, @tonight) { @dreamed.push(@tonight) }
  @tonight = record
}
