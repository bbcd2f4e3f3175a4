import ./editions { english_editions }
import ./helpers { mortgage_fragment, mortgage_night, toy_lexicon }
import ./making { Wish, make_night }

test "a link from the first release that made them opens its night, after the words have changed too" {
  editions = english_editions()
  expect offer_in(editions, mortgage_fragment) == :night(mortgage_night())
  later = Editions { past: editions.past + [editions.current], current: toy_lexicon() }
  expect offer_in(later, mortgage_fragment) == :night(mortgage_night())
}

test "a night that's made comes back from its link" {
  editions = english_editions()
  wish = each(
    Wish { word: "coconut", length: :long },
    Wish { word: "ufo", category: "the night sky", length: :ordinary },
  )

  night = make_night(editions, wish, none, 1) else panic("it has a night")
  expect offer_in(editions, fragment_for(night)) == :night(night)
}

test "a link that's cut off anywhere is refused, and another fragment isn't taken for one" {
  editions = english_editions()
  for size in 1..mortgage_fragment.size {
    expect offer_in(editions, mortgage_fragment[..size]) == :unreadable
  }

  expect offer_in(editions, "") == :nothing and offer_in(editions, "top") == :nothing
}

test "any night is read back from its link" (night: OwnNight) {
  expect night_in(fragment_for(night)) == night
}
