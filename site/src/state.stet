// What the page knows. Only the moves are stored, and everything else follows from them.
import storage
import ./dealing { best_route, deal }
import ./diary { Diary }
import ./game { Game, Move, Record, replay }
import ./lexicon { Link, english }
import ./night { Night }

pub live words = Frozen.of(english())
live diary = storage.slot("diary", Diary())

pub live played = replay(@words, @diary.value.tonight)
pub live night = @played.night
pub live outlook = @night.outlook()

pub live hint = if @played.latest is :counted_sheep and @outlook is :drifting(route) {
  route.first()
} else {
  none
}

pub live moves_made = (@diary.value.tonight.number, @diary.value.tonight.moves.size)

// The shortest route that there was before any jolts. It's for a night that has been won.
pub fn best_at_bedtime() -> List<Link> {
  best_route(Night(@words, @diary.value.tonight.plan))
    else panic("a night that was won has a route")
}

pub fn dreams() -> List<Game> { @diary.value.dreams(@words) }

pub fn play(move: Move) { @diary.change(it => it.play(move)) }

pub fn begin_fresh_night() {
  // The count can only run out if the saved text was changed by hand.
  number = @played.number.checked_add(1) else 1
  begin(Record { number, plan: deal(@words, number) })
}

pub fn begin_same_night() { begin(Record { ..@diary.value.tonight, moves: [] }) }

fn begin(record: Record) {
  lexicon = copy @words
  @diary.change(it => it.begin(lexicon, record))
}
