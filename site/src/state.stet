// What the page knows. Only the moves are stored, and everything else follows from them.
import storage
import ./clock { bedside_minutes }
import ./diary { Diary, fresh_night }
import ./editions { english_editions }
import ./game { Game, Move, Record, Title, game_of, time_after }
import ./lexicon { Link }
import ./making { Wish, make_night }
import ./night { best_route }
import ./own { OwnNight }
import ./sending { Offer, offer_in }

live editions = english_editions()

// The diary starts out as whatever earlier releases left, which is only ever read. It has a key of
// its own because they'd drop its own nights, or each night's rule on bouncing, if they saved it.
// It's in :unsent because a browser that's killed can lose a minute of :local.
live first_diary = storage.slot("diary", Diary(@editions))
live second_diary = storage.slot("diary", @first_diary.value, area: :unsent)
live third_diary = storage.slot("nights", @second_diary.value, area: :unsent)
live diary = storage.slot("bedtimes", @third_diary.value, area: :unsent)

// Carrying over takes a few searches, so it's left out of the default, which every load works out.
live tonight = @diary.found?.tonight else @diary.value.carried_over(@editions).tonight
live edition = @tonight.edition

live was_second_unreadable =
  @second_diary.is_unreadable or (@second_diary.found is none and @first_diary.is_unreadable)

live was_third_unreadable =
  @third_diary.is_unreadable or (@third_diary.found is none and @was_second_unreadable)

pub live is_unreadable = @diary.is_unreadable or (@diary.found is none and @was_third_unreadable)

// A newer page began tonight, with words that this one doesn't have.
pub live is_outdated = not @editions.has(@edition)

pub live played = game_of(@editions, @tonight)
pub live night = @played.night

// These are tonight's words, with any that the player brought. Another night may have others.
pub live words = @night.mind.lexicon
pub live newest_words = @editions.current
pub live outlook = @night.outlook()
pub live bedside_time = time_after(bedside_minutes(@tonight, @played, @outlook))

pub live hint = if @played.latest is :counted_sheep and @outlook is :drifting(route) {
  route.first()
} else {
  none
}

pub live moves_made = (@played.title, @tonight.moves.size)

// The shortest route that there was before any jolts. It's for a night that has been won.
pub fn best_at_bedtime() -> List<Link> {
  best_route(@tonight.at_bedtime(@words)) else panic("a night that was won has a route")
}

pub fn dreams() -> List<Game> { @diary.value.dreams(@editions) }

pub fn play(move: Move) {
  known = copy @editions
  is_first_move = @diary.found is none
  @diary.change(it => {
    if is_first_move { it = it.carried_over(known) }
    it.play(known, move)
  })
}

pub fn begin_fresh_night(leaving: Title) {
  known = copy @editions
  _ = begin(leaving, it => fresh_night(known, it.next_number(known)))
}

pub fn begin_same_night() {
  known = copy @editions
  _ = begin(@played.title, it => it.same_night(known))
}

pub fn make_own_night(wish: Wish) -> OwnNight? {
  make_night(@editions, wish, @diary.value.last_own_dream, Random.below(1_000_000))
}

pub fn offer(fragment: Str) -> Offer { offer_in(@editions, fragment) }

pub fn begin_own_night(leaving: Title, own: OwnNight) -> Bool {
  known = copy @editions
  begin(leaving, it => it.own_night(known, own))
}

// If another tab has left that night already, the one that it's playing now isn't thrown away, and
// this returns false.
fn begin(leaving: Title, next: pure fn(Diary) -> Record) -> Bool {
  known = copy @editions
  @diary.change(it => {
    if it.tonight.title() != leaving { return false }
    it.begin(known, next(it))
    true
  })
}
