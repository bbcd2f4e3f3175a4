test "RENT is linked by spelling, rhyme and meaning" {
  lexicon = english()
  expect lexicon.kinds_between("rent", "rest") == [:letter]
  expect lexicon.kinds_between("rent", "meant") == [:rhyme]
  expect lexicon.kinds_between("rent", "coin") == [:category]
  expect lexicon.kinds_between("rent", "cent") == [:letter, :rhyme, :category]
  expect lexicon.kinds_between("rent", "moon").is_empty()
  expect lexicon.kinds_between("rent", "rent").is_empty()
  expect lexicon.shared_category("rent", "coin") == "money"
  expect lexicon.shared_category("rent", "tent") is none
  expect lexicon.categories_of("bank") == ["money", "the town"]
}

test "rhymes go by sound, and not by spelling" {
  lexicon = english()
  expect lexicon.kinds_between("eight", "late") == [:rhyme]
  expect lexicon.kinds_between("cough", "dough") == [:letter]
  expect lexicon.kinds_between("bow", "snow") == [:rhyme]
  expect lexicon.kinds_between("bow", "plow") == [:rhyme]
  expect lexicon.kinds_between("snow", "plow").is_empty()
}

test "a word that isn't known has no links" {
  lexicon = english()
  expect not lexicon.knows("zent") and lexicon.links_from("zent").is_empty()
}

test "every word is in small letters, as what the player types will be" {
  lexicon = english()
  for word, _ in lexicon.links { expect word.bytes.all(letter => letter is 'a'..='z') }
}

fn differs_by_one_letter(first: Str, second: Str) -> Bool {
  if first.size != second.size { return false }
  var differences = 0
  for at in 0..first.size {
    if first[at] != second[at] { differences += 1 }
  }

  differences == 1
}

// The numbers of the lines that list this word, not counting a category's name.
fn lines_with(file: Str, word: Str) -> List<Int> {
  var numbers = List<Int>()
  for number, line in file.lines() {
    (before, after) = line.cut(':')
    if not line.starts_with("#") and " {after else before} ".contains(" {word} ") {
      numbers.push(number)
    }
  }

  numbers
}

test "for every pair of words, the links are just those that the rules describe" {
  set_time_limit(120s)
  lexicon = english()
  words = lexicon.links.keys()
  rhymes = words.map(word => lines_with(rhymes_file, word))
  categories = words.map(word => lines_with(categories_file, word))
  for i, word in words {
    var expected = List<Link>()
    for j, to in words {
      if i == j { continue }
      if differs_by_one_letter(word, to) { expected.push(Link { to, kind: :letter }) }
      if rhymes[i].any(line => rhymes[j].has(line)) { expected.push(Link { to, kind: :rhyme }) }
      if categories[i].any(line => categories[j].has(line)) {
        expected.push(Link { to, kind: :category })
      }
    }

    links = lexicon.links_from(word)
    expect links.size == expected.size and expected.all(link => links.has(link))
  }
}
