// What the page knows. Only the moves are stored, and everything else follows from them.
import ./clock { bedside_minutes, time_after }
import ./diary { Diary, fresh_night }
import ./editions { Editions, english_editions }
import ./game { Game, Move, Record, Title, game_of }
import ./lexicon { Link }
import ./making { Wish, make_night }
import ./night { best_route }
import ./own { OwnNight }
import ./saving { saved_diary }
import ./sending { Offer, offer_in }

live editions = english_editions()
live saved = saved_diary(@editions)
live tonight = @saved.tonight
live edition = @tonight.edition

pub live is_unreadable = @saved.is_unreadable

// A newer page began tonight, with words that this one doesn't have.
pub live is_outdated = not @editions.has(@edition)

pub live played = game_of(@editions, @tonight)
pub live night = @played.night

// These are tonight's words, with any that the player brought. Another night may have others.
pub live words = @night.mind.lexicon
pub live newest_words = @editions.current
pub live outlook = @night.outlook()
pub live bedside_time = time_after(bedside_minutes(@tonight, @played, @outlook))

pub live hint = if @played.latest is :counted_sheep and @outlook is :drifting(route) {
  route.first()
} else {
  none
}

pub live moves_made = (@played.title, @tonight.moves.size)

// The shortest route that there was before any jolts. It's for a night that has been won.
pub fn best_at_bedtime() -> List<Link> {
  best_route(@tonight.at_bedtime(@words)) else panic("a night that was won has a route")
}

pub fn dreams() -> List<Game> { @saved.dreams() }

pub fn play(move: Move) { @saved.play(move) }

pub fn begin_fresh_night(leaving: Title) {
  _ = begin(leaving, (diary, known) => fresh_night(known, diary.next_number(known)))
}

pub fn begin_same_night() {
  _ = begin(@played.title, (diary, known) => diary.same_night(known))
}

pub fn make_own_night(wish: Wish) -> OwnNight? {
  make_night(@editions, wish, @saved.last_own_dream(), Random.below(1_000_000))
}

pub fn offer(fragment: Str) -> Offer { offer_in(@editions, fragment) }

pub fn begin_own_night(leaving: Title, own: OwnNight) -> Bool {
  begin(leaving, (diary, known) => diary.own_night(known, own))
}

// If another tab has left that night already, the one that it's playing now isn't thrown away, and
// this returns false.
fn begin(leaving: Title, next: pure fn(Diary, Editions) -> Record) -> Bool {
  @saved.change((diary, known) => {
    if diary.tonight.title() != leaving { return false }
    diary.begin(known, next(diary, known))
    true
  })
}
