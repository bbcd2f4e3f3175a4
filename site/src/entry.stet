// Makes sense of a word that the player has typed.
import unicode
import ./lexicon { Kind, Link }
import ./night { Night }

pub type Problem =
  | blank
  | unknown
  | same_word
  | just_left  // It's the word before this one in the chain.
  | unlinked
  | just_used(Kind)  // It's linked, but only in the way that the last step was.

// Puts the word that's typed for a step as the lists would have it. It's only looked up, or quoted
// in a refusal, so every capital is lowered. `tidy_worry` is stricter, since a worry is kept.
pub fn tidy_next_word(typed: Str) -> Text { unicode.lower(unicode.trim(typed)) }

// The links by which the sleeper could step to this word.
pub fn links_to(night: Night, word: Str) -> List<Link> {
  claim every link in result { link.to == word }
  claim every kind: Kind {
    result.has(Link { to: word, kind }) == night.mind.allows(night.place(), Link { to: word, kind })
  }

  links = night.mind.lexicon.links_from(night.place().word)
  links.filter(link => link.to == word and night.mind.allows(night.place(), link))
}

// Why a word has no such link.
pub fn problem_with(night: Night, word: Str) -> Problem {
  spec links = night.mind.lexicon.links_from(night.place().word)
  claim match result {
    :blank => word.is_empty()
    :unknown => not night.mind.lexicon.knows(word)
    :same_word => word == night.place().word
    :just_left => night.mind.bars(night.place(), word)
    :unlinked => every link in links { link.to != word }
    :just_used(kind) => links.has(Link { to: word, kind })
      and not night.mind.bars(night.place(), word)
      and (not links_to(night, word).is_empty() or night.place().arrived_by == kind)
  }

  here = night.place().word
  if word.is_empty() { return :blank }
  if word == here { return :same_word }
  if night.mind.bars(night.place(), word) { return :just_left }
  if not night.mind.lexicon.knows(word) { return :unknown }
  kind = night.mind.lexicon.kinds_between(here, word).first() else return :unlinked
  :just_used(kind)
}
