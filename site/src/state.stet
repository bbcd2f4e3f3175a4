// What the page knows. Only the moves are stored, and everything else follows from them.
import json { Json }
import storage
import ./dealing { best_route, deal, first_plan }
import ./game { Game, Move, Record, replay }
import ./lexicon { Link, english }
import ./night { Night }

// `dreamed` has the earlier nights that were won, oldest first.
data Diary is Json { tonight: Record, dreamed: List<Record> = [] }

pub live words = Frozen.of(english())
live diary = storage.slot("diary", Diary { tonight: Record { number: 1, plan: first_plan } })

pub live played = replay(@words, @diary.value.tonight)
pub live night = @played.night
pub live outlook = @night.outlook()

pub live hint = if @played.latest is :counted_sheep and @outlook is :drifting(route) {
  route.first()
} else {
  none
}

pub live moves_made = (@diary.value.tonight.number, @diary.value.tonight.moves.size)

// The shortest route that there was before any jolts. It's for a night that has been won.
pub fn best_at_bedtime() -> List<Link> {
  best_route(Night(@words, @diary.value.tonight.plan))
    else panic("a night that was won has a route")
}

pub fn dreams() -> List<Game> {
  records = @diary.value.dreamed + [@diary.value.tonight]
  records.map(record => replay(@words, record)).filter(game => game.night.is_asleep())
}

pub fn play(move: Move) { @diary.change(it => it.tonight.moves.push(move)) }

pub fn begin_fresh_night() {
  // The count can only run out if the saved text was changed by hand.
  number = @played.number.checked_add(1) else 1
  begin(Record { number, plan: deal(@words, number) })
}

pub fn begin_same_night() { begin(Record { ..@diary.value.tonight, moves: [] }) }

fn begin(record: Record) {
  lexicon = copy @words
  @diary.change(it => {
    if replay(lexicon, it.tonight).night.is_asleep() { it.dreamed.push(it.tonight) }
    it.tonight = record
  })
}
