import ./editions { english_editions }
import ./model { Model }

// Checks a night against README.md's rules, by the plain model and not by `flaw`.
fn expect_as_wished(editions: Editions, wish: Wish, night: OwnNight) {
  Plan { nag, earlier, dream } = night.plan
  expect (nag, night.category, night.length) == (wish.word, wish.category, wish.length)
  expect stories.any(story => story.dream == dream)
  expect 2 <= earlier.size <= 5 and Set.of(earlier).size == earlier.size

  lexicon = words_for(editions.current, nag, night.category)
  model = Model { lexicon, nag, dream, worries: [nag] + earlier, note: "" }
  for worry in earlier {
    expect earlier_worries().has(worry)
    expect not model.are_near(worry, nag) and not model.are_near(worry, dream)
  }

  links = model.links_left() else panic("a night can be won")
  expect if wish.length == :long { links >= 6 } else { links == 4 or links == 5 }
}

fn made(editions: Editions, wish: Wish, last_dream: Text? = none, seed: Int = 1) -> OwnNight {
  night = make_night(editions, wish, last_dream, seed) else panic("{wish.word} has a night")
  expect_as_wished(editions, wish, night)
  night
}

test "the earlier worries are all known, and each is listed once" {
  lexicon = english_editions().current
  expect earlier_worries().all(word => lexicon.knows(word))
  expect Set.of(earlier_worries()).size == earlier_worries().size
}

test "a night is made of a word that's known, brought, well linked or itself a dream" {
  set_time_limit(120s)
  editions = english_editions()
  for word in ["exam", "rent", "bone", "comet", "unicorn", "trapeze"] {
    _ = made(editions, Wish { word, length: :ordinary })
  }

  _ = made(editions, Wish { word: "health", category: "ailments", length: :ordinary })
  _ = made(editions, Wish { word: "bot", category: "the body", length: :ordinary })
  _ = made(editions, Wish { word: "coconut", length: :long })
  _ = made(editions, Wish { word: "mortgage", category: "money", length: :long })
}

test "a new word has an Ordinary night in every category" {
  set_time_limit(180s)
  editions = english_editions()
  for seed, category in editions.current.categories {
    _ = made(
      editions,
      Wish { word: "dentist", category: category.name, length: :ordinary },
      seed: seed,
    )
  }
}

// Every word was tried by hand. This takes one in 25, to be quick.
test "of the words with a category, all have an Ordinary night and most have a Long one" {
  set_time_limit(180s)
  editions = english_editions()
  words = Set.of(editions.current.categories.flat_map(category => category.words)).keys()
  var asked = 0, long_nights = 0
  for at in 0..words.size by 25 {
    _ = made(editions, Wish { word: words[at], length: :ordinary }, seed: at)
    wish = Wish { word: words[at], length: :long }
    asked += 1
    night = make_night(editions, wish, none, at) else continue
    expect_as_wished(editions, wish, night)
    long_nights += 1
  }

  expect asked * 3 / 4 <= long_nights < asked
}

test "the last night's dream isn't picked again, though the seed would have picked it" {
  set_time_limit(120s)
  editions = english_editions()
  wish = each(Wish { word: "exam", length: :ordinary }, Wish { word: "coconut", length: :long })
  for seed in 0..3 {
    first = made(editions, wish, seed: seed).plan.dream
    expect made(editions, wish, last_dream: first, seed: seed).plan.dream != first
  }
}

test "the last night's dream is picked again if it's the only one" {
  editions = english_editions()
  wish = Wish { word: "hair", length: :long }
  only = made(editions, wish).plan.dream
  for seed in 0..3 {
    expect made(editions, wish, last_dream: only, seed: seed).plan.dream == only
  }
}
