// What the page knows. Only the moves are stored, and everything else follows from them.
import storage
import ./dealing { NightNumber, best_route }
import ./diary { Diary, fresh_night, game_of }
import ./editions { english_editions }
import ./game { Game, Move, Record }
import ./lexicon { Link }
import ./night { Night }

live editions = english_editions()

// The diary starts out as whatever earlier releases left, which is only ever read. It has a key of
// its own because they'd drop its own nights if they saved it. It's in :unsent because a browser
// that's killed can lose a minute of :local.
live first_diary = storage.slot("diary", Diary(@editions))
live second_diary = storage.slot("diary", @first_diary.value, area: :unsent)
live diary = storage.slot("nights", @second_diary.value, area: :unsent)
live edition = @diary.value.tonight.edition

live was_unreadable =
  @second_diary.is_unreadable or (@second_diary.found is none and @first_diary.is_unreadable)

pub live is_unreadable = @diary.is_unreadable or (@diary.found is none and @was_unreadable)

// A newer page began tonight, with words that this one doesn't have.
pub live is_outdated = not @editions.has(@edition)

// These are tonight's words. A dream in the journal may have others.
pub live words = @editions.lexicon(@edition)
pub live played = game_of(@editions, @diary.value.tonight)
pub live night = @played.night
pub live outlook = @night.outlook()

pub live hint = if @played.latest is :counted_sheep and @outlook is :drifting(route) {
  route.first()
} else {
  none
}

pub live moves_made = (@diary.value.tonight.number, @diary.value.tonight.moves.size)

// The shortest route that there was before any jolts. It's for a night that has been won.
pub fn best_at_bedtime() -> List<Link> {
  best_route(Night(@words, @diary.value.tonight.plan))
    else panic("a night that was won has a route")
}

pub fn dreams() -> List<Game> { @diary.value.dreams(@editions) }

pub fn play(move: Move) {
  known = copy @editions
  @diary.change(it => it.play(known, move))
}

pub fn begin_fresh_night(leaving: NightNumber) {
  // The count can only run out if the saved text was changed by hand.
  number = leaving.checked_add(1) else 1
  begin(leaving, fresh_night(@editions, number))
}

pub fn begin_same_night() {
  begin(@played.number, Record { ..@diary.value.tonight, moves: [] })
}

// If another tab has left that night already, the one that it's playing now isn't thrown away.
fn begin(leaving: NightNumber, record: Record) {
  known = copy @editions
  @diary.change(it => if it.tonight.number == leaving { it.begin(known, record) })
}
