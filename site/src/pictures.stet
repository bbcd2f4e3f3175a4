// What each word looks like in a dream.
import ./lexicon { Lexicon, entries }

const pictures_file: Str = embed "words/pictures.txt"
const emblems_file: Str = embed "words/emblems.txt"

pub fn picture_of(lexicon: Lexicon, word: Str) -> Text? {
  if own_picture(word) is some(picture) { return picture }
  emblem_of(try lexicon.categories_of(word).first())
}

fn own_picture(word: Str) -> Text? {
  line = try entries(pictures_file).first_where(line => line.words().any(other => other == word))
  line.cut(' ').0
}

fn emblem_of(category: Str) -> Text? {
  line = try entries(emblems_file).first_where(line => line.cut(' ').1 == category)
  line.cut(' ').0
}
