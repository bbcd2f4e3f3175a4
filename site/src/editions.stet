// Every edition of the word lists that players have had. A night is saved as its moves, and other
// words could give those another meaning, so it's replayed with the edition that it began in.
import ./lexicon { Lexicon, english }

// They're counted from 1.
pub type Edition = Int where it >= 1

data WordLists { rhymes: Str, categories: Str }

// The lists of each edition before the one that's in words/, oldest first. To change the words,
// first copy both lists to a folder such as words/1/, and add them here:
//
//     const rhymes_1: Str = embed "words/1/rhymes.txt"
//     const categories_1: Str = embed "words/1/categories.txt"
//     const past_lists: List<WordLists> = [WordLists { rhymes: rhymes_1, categories: categories_1 }]
const past_lists: List<WordLists> = []

pub data Editions { past: List<Frozen<Lexicon>>, current: Frozen<Lexicon> }

pub fn english_editions() -> Editions {
  past = past_lists.map(lists => Frozen.of(Lexicon.parse(lists.rhymes, lists.categories)))
  Editions { past, current: Frozen.of(english()) }
}

pub fn Editions.newest(self) -> Edition { @past.size + 1 }

// A tab that was opened before an edition came out doesn't have it.
pub fn Editions.has(self, edition: Edition) -> Bool { edition <= @newest() }

// An edition that's missing makes do with the current one. That serves for listing a dream, but a
// night mustn't be played on with it.
pub fn Editions.lexicon(self, edition: Edition) -> Frozen<Lexicon> {
  if edition <= @past.size { @past[edition - 1] } else { @current }
}

// These are the earlier ones, and then one or more that came out since.
pub spec fn Editions.extends(self, earlier: Editions) -> Bool {
  earlier.past.size < @past.size
    and identical(@past[earlier.past.size], earlier.current)
    and every i, lexicon in earlier.past { identical(@past[i], lexicon) }
}
