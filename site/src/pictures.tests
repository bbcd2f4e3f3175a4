import ./lexicon { english }
import ./stories { stories }

test "a word has its own picture, or its category's, or none" {
  lexicon = english()
  expect ["tent", "fee", "went"].map(word => picture_of(lexicon, word))
    == [some("⛺"), some("💰"), none]
}

test "every dream and every category has a picture, and every picture is of known words" {
  lexicon = english()
  expect stories.all(story => own_picture(story.dream) is not none)
  expect lexicon.categories.all(category => emblem_of(category.name) is not none)
  for line in entries(pictures_file) {
    expect line.words().list()[1..].filter(word => not lexicon.knows(word)) == []
  }
}
