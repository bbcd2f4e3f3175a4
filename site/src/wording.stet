// How the page puts links and mistakes into words.
import ./entry { Problem }
import ./game { Title }
import ./lexicon { Kind, Lexicon }
import ./own { Flaw, WordProblem }

pub fn loud(word: Str) -> Text { word.upper_ascii() }

pub fn night_name(title: Title) -> Text {
  match title {
    :numbered(number) => "Night {number}"
    :own(_) => "Your own night"
  }
}

pub table instruction(kind: Kind) -> Str {
  :letter   => "Change a letter"
  :rhyme    => "Find a rhyme"
  :category => "Share a category"
}

// Where the first letter that differs is.
pub fn changed_position(from: Str, to: Str) -> Int? {
  claim if result is some(at) { 0 <= at < min(from.size, to.size) and from[at] != to[at] }
  claim if from.size == to.size and from != to { result is not none }

  for at in 0..min(from.size, to.size) {
    if from[at] != to[at] { return at }
  }

  none
}

pub fn changed_letters(from: Str, to: Str) -> (Text, Text) {
  at = changed_position(from, to) else panic("a letter link joins words that differ")
  (loud(from[at..at + 1]), loud(to[at..at + 1]))
}

pub fn category_between(lexicon: Lexicon, from: Str, to: Str) -> Text {
  lexicon.shared_category(from, to) else panic("a category link joins words that share one")
}

// A link's name, short enough to write on it.
pub fn link_name(lexicon: Lexicon, from: Str, to: Str, kind: Kind) -> Text {
  match kind {
    :letter => {
      (lost, found) = changed_letters(from, to)
      "letter {lost} → {found}"
    }
    :rhyme => "rhyme"
    :category => category_between(lexicon, from, to)
  }
}

// How one word stands to another, to go between the two in a sentence.
pub fn relation(lexicon: Lexicon, word: Str, other: Str, kind: Kind) -> Text {
  match kind {
    :letter => "is one letter from"
    :rhyme => "rhymes with"
    :category => "shares the category “{category_between(lexicon, word, other)}” with"
  }
}

pub fn complaint(problem: Problem, here: Str, word: Str) -> Text {
  match problem {
    :blank => "Type a word that’s linked to {loud(here)}, or pick one below."
    :unknown => "The sleeper doesn’t know “{word}”. Not every word is in the game, so try another."
    :same_word => "You’re already thinking of {loud(here)}."
    :just_left => "You’ve just come from {loud(word)}. Step back if you want to return to it."
    :unlinked =>
      "The sleeper knows no letter, rhyme or category that links {loud(here)} to {loud(word)}."
    :just_used(kind) =>
      "{loud(word)} would be two {kind.name} links running. Use another kind first."
  }
}

pub table worry_complaint(problem: WordProblem) -> Str {
  :blank         => "A worry needs a word."
  :several_words => "A worry has to be just one word."
  :not_letters   => "A worry can only have the letters A to Z."
  :too_short     => "A worry needs at least 2 letters."
  :too_long      => "A worry can have at most 12 letters."
}

// Why a link to an own night won't open.
pub fn flaw_complaint(flaw: Flaw) -> Text {
  match flaw {
    :newer_words => "It needs newer words than this page has. Try reloading the page."
    :word(problem) => "Its worry breaks the rules. {worry_complaint(problem)}"
    :category => "Its worry isn’t in a category that it could have been given."
    :earlier_worries => "It needs two to five different earlier worries that the sleeper knows."
    :too_near(worry, word) => "Its earlier worry {loud(worry)} is within one link of {loud(word)}."
    :length => "Its dream can’t be reached, or isn’t as far away as it should be."
  }
}

// Gives "A", "A and B" or "A, B and C".
pub fn listed(items: [Text]) -> Text {
  if items.size < 2 { return items.join("") }
  "{items[..items.size - 1].join(", ")} and {items[items.size - 1]}"
}

expect listed([]) == "" and listed(["a"]) == "a" and listed(["a", "b", "c"]) == "a, b and c"
