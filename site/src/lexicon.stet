// The words that the sleeper knows, and the links between them.
import json { Json }

const rhymes_file: Str = embed "words/rhymes.txt"
const categories_file: Str = embed "words/categories.txt"

pub type Kind = letter | rhyme | category
pub Kind is Json

// A way out of some word. Two words that are linked in several ways have a Link for each.
pub data Link is Json { to: Text, kind: Kind }

pub data Category { name: Text, words: List<Text> }

pub type Lexicon {
  links: Frozen<Map<Text, List<Link>>>,
  // These take the place of a word's `links`, so that bringing a word needn't copy the whole table.
  amended: Map<Text, List<Link>> = Map(),
  pub readonly categories: List<Category>,
}

pub fn english() -> Lexicon { Lexicon.parse(rhymes_file, categories_file) }

// The two texts are laid out like the files in words/.
pub fn Lexicon.parse(rhymes: Str, categories: Str) -> Lexicon {
  families = entries(rhymes).map(split_words)
  named = entries(categories).map(parse_category)
  groups = named.map(category => category.words)

  var links = Map<Text, List<Link>>()
  for group in families + groups {
    for word in group { links[word] = [] }
  }

  link_groups(edit links, spelling_groups(links.keys()), :letter)
  link_groups(edit links, families, :rhyme)
  link_groups(edit links, groups, :category)
  Lexicon { links: Frozen.of(links), categories: named }
}

// The lines of a file in words/, without its comments.
pub fn entries(file: Str) -> List<Str> {
  file.lines().filter(line => not line.is_blank() and not line.starts_with("#"))
}

fn split_words(line: Str) -> List<Text> { line.words().list().map(word => Text(word)) }

fn parse_category(line: Str) -> Category {
  (name, some(words)) = line.cut(':') else panic("a category's name ends with a colon")
  Category { name, words: split_words(words) }
}

// Groups the words that are alike but for one letter. The pattern "r_nt" gathers RANT and RENT.
fn spelling_groups(words: [Text]) -> List<List<Text>> {
  var by_pattern = Map<Text, List<Text>>()
  for word in words {
    for at in 0..word.size {
      by_pattern.get_or_insert("{word[..at]}_{word[at + 1..]}", []).push(word)
    }
  }

  by_pattern.values()
}

// Links each word to the others in its groups, and only once to one that shares several with it.
fn link_groups(edit links: Map<Text, List<Link>>, groups: [List<Text>], kind: Kind) {
  var companions = Map<Text, Set<Text>>()
  for group in groups {
    for word in group { companions.get_or_insert(word, Set<Text>()).extend(group) }
  }

  for word, others in companions {
    edit own = links.get_or_insert(word, [])
    for other in others {
      if other != word { own.push(Link { to: other, kind }) }
    }
  }
}

// The same words, with one that a player has brought and put in a category. It's linked to the
// words that are one letter from it too, but it gains no rhymes.
pub fn Lexicon.with_word(take self, word: Str, category: Str) -> Lexicon {
  for other in @words() {
    if is_one_letter_apart(word, other) { @join(word, other, :letter) }
  }

  at = @categories.find_where(it => it.name == category) else return self
  for other in copy @categories[at].words { @join(word, other, :category) }

  @categories[at].words.push(word)
  self
}

fn is_one_letter_apart(first: Str, second: Str) -> Bool {
  if first.size != second.size { return false }
  var differences = 0
  for at, letter in first.bytes {
    if letter != second[at] { differences += 1 }
  }

  differences == 1
}

fn Lexicon.join(edit self, first: Str, second: Str, kind: Kind) {
  for (from, to) in [(first, second), (second, first)] {
    link = Link { to, kind }
    if not @links_from(from).has(link) { @amended[from] = @links_from(from) + [link] }
  }
}

pub fn Lexicon.words(self) -> List<Text> {
  @links.keys() + @amended.keys().filter(word => not @links.has(word))
}

pub fn Lexicon.knows(self, word: Str) -> Bool { @links.has(word) or @amended.has(word) }

pub fn Lexicon.links_from(self, word: Str) -> [Link] {
  if @amended.get(word) is some(links) { return links }
  if @links.get(word) is some(links) { links } else { [] }
}

// Every way in which the two words are linked.
pub fn Lexicon.kinds_between(self, from: Str, to: Str) -> List<Kind> {
  claim every kind: Kind { result.has(kind) == @links_from(from).has(Link { to, kind }) }

  @links_from(from).filter(link => link.to == to).map(link => link.kind)
}

pub fn Lexicon.categories_of(self, word: Str) -> List<Text> {
  @categories.filter(category => category.words.has(word)).map(category => category.name)
}

pub fn Lexicon.shared_category(self, first: Str, second: Str) -> Text? {
  spec shared = @categories.filter(it => it.words.has(first) and it.words.has(second))
  claim if result is some(name) { shared.any(it => it.name == name) } else { shared.is_empty() }

  @categories.first_where(it => it.words.has(first) and it.words.has(second))?.name
}
