test "RENT is linked by spelling, rhyme and meaning" {
  lexicon = english()
  expect lexicon.kinds_between("rent", "rest") == [:letter]
  expect lexicon.kinds_between("rent", "meant") == [:rhyme]
  expect lexicon.kinds_between("rent", "coin") == [:category]
  expect lexicon.kinds_between("rent", "cent") == [:letter, :rhyme, :category]
  expect lexicon.kinds_between("rent", "moon").is_empty()
  expect lexicon.kinds_between("rent", "rent").is_empty()
  expect lexicon.shared_category("rent", "coin") == "money"
  expect lexicon.shared_category("rent", "tent") is none
  expect lexicon.categories_of("bank") == ["money", "the town"]
}

test "rhymes go by sound, and not by spelling" {
  lexicon = english()
  expect lexicon.kinds_between("eight", "late") == [:rhyme]
  expect lexicon.kinds_between("cough", "dough") == [:letter]
  expect lexicon.kinds_between("bow", "snow") == [:rhyme]
  expect lexicon.kinds_between("bow", "plow") == [:rhyme]
  expect lexicon.kinds_between("snow", "plow").is_empty()
}

test "a word that isn't known has no links" {
  lexicon = english()
  expect not lexicon.knows("zent") and lexicon.links_from("zent").is_empty()
}

test "every word is in small letters, as what the player types will be" {
  lexicon = english()
  for word, _ in lexicon.links { expect word.bytes.all(letter => letter is 'a'..='z') }
}

fn differs_by_one_letter(first: Str, second: Str) -> Bool {
  if first.size != second.size { return false }
  var differences = 0
  for at in 0..first.size {
    if first[at] != second[at] { differences += 1 }
  }

  differences == 1
}

// The numbers of the lines that list this word, not counting a category's name.
fn lines_with(file: Str, word: Str) -> List<Int> {
  var numbers = List<Int>()
  for number, line in file.lines() {
    (before, after) = line.cut(':')
    if not line.starts_with("#") and " {after else before} ".contains(" {word} ") {
      numbers.push(number)
    }
  }

  numbers
}

test "for every pair of words, the links are just those that the rules describe" {
  set_time_limit(120s)
  lexicon = english()
  words = lexicon.links.keys()
  rhymes = words.map(word => lines_with(rhymes_file, word))
  categories = words.map(word => lines_with(categories_file, word))
  for i, word in words {
    var expected = List<Link>()
    for j, to in words {
      if i == j { continue }
      if differs_by_one_letter(word, to) { expected.push(Link { to, kind: :letter }) }
      if rhymes[i].any(line => rhymes[j].has(line)) { expected.push(Link { to, kind: :rhyme }) }
      if categories[i].any(line => categories[j].has(line)) {
        expected.push(Link { to, kind: :category })
      }
    }

    links = lexicon.links_from(word)
    expect links.size == expected.size and expected.all(link => links.has(link))
  }
}

fn linked_by(kind: Kind, lexicon: Lexicon, word: Str) -> List<Text> {
  lexicon.links_from(word).filter(link => link.kind == kind).map(link => link.to).sorted()
}

test "a new word that's brought gains letter and category links, but no rhymes" {
  lexicon = english().with_word("kids", "people")
  expect lexicon.knows("kids") and lexicon.categories_of("kids") == ["people"]
  expect linked_by(:letter, lexicon, "kids") == ["kiss"]
  expect linked_by(:rhyme, lexicon, "kids") == []
  expect lexicon.kinds_between("kiss", "kids") == [:letter]
  expect lexicon.shared_category("aunt", "kids") == "people"
}

test "a known word that's brought keeps its links, each just once" {
  lexicon = english().with_word("health", "ailments")
  expect linked_by(:letter, lexicon, "health") == ["wealth"]
  expect linked_by(:rhyme, lexicon, "health") == ["stealth", "wealth"]
  expect linked_by(:category, lexicon, "health").size == 21
}

// What the lists would give if the word were written into that category.
pub fn english_with(word: Str, category: Str) -> Lexicon {
  Lexicon.parse(rhymes_file, categories_file.replace("\n{category}: ", "\n{category}: {word} "))
}

test "bringing a word gives the table that adding it to the lists would have" {
  set_time_limit(120s)
  (word, category) = each(
    ("mortgage", "money"),
    ("kids", "people"),
    ("health", "ailments"),
    ("zent", "money"),
    ("ax", "tools"),
    ("bad", "bedtime"),
  )

  brought = english().with_word(word, category)
  listed = english_with(word, category)
  expect brought.words().sorted() == listed.words().sorted()
  for other in listed.words() {
    expect brought.categories_of(other) == listed.categories_of(other)
    for kind in Kind.all {
      expect linked_by(kind, brought, other) == linked_by(kind, listed, other)
    }
  }
}
