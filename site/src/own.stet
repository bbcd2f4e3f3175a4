// A night that's made from the player's own worry, and the rules that it has to keep.
import json { Json }
import unicode
import ./editions { Edition, Editions }
import ./lexicon { Lexicon }
import ./night { Night, Plan }
import ./old_rule { needs_bounces, rule_that_fits }

pub type Length = ordinary | long
pub Length is Json

pub table Length.fits(self, links: Int) -> Bool {
  :ordinary | 4..=5 => true
  :long     | 6..   => true
  _         | _     => false
}

pub const fewest_worries = 2
pub const most_worries = 5

// The player's word is the plan's nag. It's given a category only if it has none of its own.
pub data OwnNight { edition: Edition, plan: Plan, category: Text? = none, length: Length }

// A link holds one, and has to be read by every later release just as a saved file would.
pub OwnNight is Json { is_saved = true }

pub type WordProblem = blank | several_words | not_letters | too_short | too_long

// Only A to Z are lowered, or else a sign such as the kelvin's would pass for a letter.
pub fn tidy_worry(typed: Str) -> Text { unicode.trim(typed).lower_ascii() }

pub fn problem_with_worry(word: Str) -> WordProblem? {
  claim (result is none) == (2 <= word.size <= 12 and every it in word.bytes { 'a' <= it <= 'z' })

  if word.is_empty() { return :blank }
  if word.has(' ') { return :several_words }
  if not word.bytes.all(letter => letter is 'a'..='z') { return :not_letters }
  if word.size < 2 { return :too_short }
  if word.size > 12 { return :too_long }
  none
}

pub fn needs_category(lexicon: Lexicon, word: Str) -> Bool {
  lexicon.categories_of(word).is_empty()
}

// The words that a night is played with.
pub fn words_for(lexicon: Frozen<Lexicon>, word: Str, category: Text?) -> Frozen<Lexicon> {
  name = category else return lexicon
  Frozen.of(lexicon.value.with_word(word, name))
}

// How the night would begin by either rule on bouncing. It's for checking a night, not playing one.
pub fn OwnNight.played_by(self, lexicon: Frozen<Lexicon>, may_bounce: Bool) -> Night {
  Night(words_for(lexicon, @plan.nag, @category), @plan, may_bounce: may_bounce)
}

// How it does begin, for claims to speak of. The page begins it from a Record, like any other.
pub spec fn OwnNight.at_bedtime(self, editions: Editions) -> Night {
  @played_by(editions.lexicon(@edition), may_bounce: needs_bounces(editions, self))
}

pub type Flaw =
  | newer_words
  | word(WordProblem)
  | category         // It has none, or one that isn't built in, or a second one.
  | earlier_worries  // There are too few or too many, or one is unknown or repeated.
  | too_near(worry: Text, word: Text)
  | length

// This doesn't ask whether the dream and the worries are ones that the game would pick today, since
// a link has to go on opening after those lists have changed.
pub fn OwnNight.flaw(self, editions: Editions) -> Flaw? {
  if editions.has(@edition) { @flaw_with(editions.lexicon(@edition)) } else { :newer_words }
}

fn OwnNight.flaw_with(self, lexicon: Frozen<Lexicon>) -> Flaw? {
  if problem_with_worry(@plan.nag) is some(problem) { return :word(problem) }

  if needs_category(lexicon, @plan.nag) != (@category is not none) { return :category }
  if @category is some(name) and not lexicon.categories.any(it => it.name == name) {
    return :category
  }

  earlier = @plan.earlier
  if not (fewest_worries <= earlier.size <= most_worries) { return :earlier_worries }
  if earlier.any(worry => not lexicon.knows(worry) or earlier.count(it => it == worry) > 1) {
    return :earlier_worries
  }

  night = @played_by(lexicon, may_bounce: false)
  for word in [@plan.nag, @plan.dream] {
    if earlier.first_where(worry => night.mind.is_near(worry, word)) is some(worry) {
      return :too_near(worry, word)
    }
  }

  if rule_that_fits(self, lexicon) is none { :length } else { none }
}
