// Chooses which of a word's links to put in front of the player.
import random
import ./lexicon { Kind, Link }
import ./night { Night }

pub const handful = 6

// Every word that the sleeper could step to by this kind of link. Some of them may jolt.
pub fn all_thoughts(night: Night, kind: Kind) -> List<Text> {
  claim every word: Text {
    result.has(word) == night.mind.allows(night.place(), Link { to: word, kind })
  }

  here = night.place()
  links = night.mind.lexicon.links_from(here.word)
  links.filter(link => link.kind == kind and night.mind.allows(here, link)).map(link => link.to)
}

// The words that are linked in this way to the current one, whether or not they can be stepped to.
pub fn linked_words(night: Night, kind: Kind) -> List<Text> {
  links = night.mind.lexicon.links_from(night.place().word)
  links.filter(link => link.kind == kind).map(link => link.to)
}

// The words that a handful mustn't leave out: the dream, a sheep's suggestion, and a trap if there
// is one. Without that, few handfuls would give the player any reason to watch the worries.
pub fn wanted_among(words: [Text], night: Night, hint: Link?) -> List<Text> {
  trap = words.first_where(word => night.mind.is_jolting(night.place().word, word))
  words.filter(word => word == night.dream or word == hint?.to or word == trap)
}

// A handful of the words, always with the `wanted` ones that are among them. They're in
// alphabetical order, so that a word's place gives nothing away. It's all the `linked` words that
// are shuffled, so that barring one takes no other out of the handful.
pub fn some_thoughts(linked: [Text], words: [Text], wanted: [Text], seed: Int) -> List<Text> {
  var shuffled: List<Text> = linked, rng = random.new(seed)
  rng.shuffle(edit shuffled)
  shuffled.retain(word => words.has(word))
  shuffled.sort_by(word => not wanted.has(word))
  shuffled.truncate(handful)
  shuffled.sorted()
}

test "a handful is sorted, and keeps the words that are wanted" (seed: Int) {
  words: List<Text> = ["i", "h", "g", "f", "e", "d", "c", "b", "a"]
  chosen = some_thoughts(words, words, ["a", "i", "z"], seed)
  expect Set.of(chosen).size == 6 and chosen[0] == "a" and chosen[5] == "i"
  expect chosen == chosen.sorted() and chosen.all(word => words.has(word))
  expect some_thoughts(words, words[..2], [], seed) == ["h", "i"]
}

test "a word that's barred is the only one that a handful loses" (seed: Int) {
  words: List<Text> = ["i", "h", "g", "f", "e", "d", "c", "b", "a"]
  before = some_thoughts(words, words, ["a"], seed)
  for barred in words {
    after = some_thoughts(words, words.filter(word => word != barred), ["a"], seed)
    expect after.size == 6 and not after.has(barred)
    expect before.all(word => word == barred or after.has(word))
  }
}
