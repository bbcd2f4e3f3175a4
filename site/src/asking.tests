// Typing a word, and what the player is told when it's refused.
import random
import test_tabs { css, open_tab }
import ./entry { links_to, problem_with }
import ./helpers { via }
import ./lexicon { Lexicon, english }
import ./model { Model }
import ./night { Night, Plan }
import ./player { chain, clock, drift_to, wish_for }
import ./wording { complaint }

test "a word that's linked in two ways can be reached by either" with test_tabs {
  tab = open_tab("/")
  tab.type("Next word", " Tent ")
  expect tab.is_visible("Drift by letter")
  tab.click("or by rhyme")
  expect tab.texts(css(".join:not(.ahead)")) == ["rhyme"]
  expect tab.value("Next word") == "" and tab.is_focused("Next word")
}

test "a word that can't be used is explained, costs nothing, and stays to be corrected"
    with test_tabs {
  tab = open_tab("/")
  drift_to(tab, "rest")
  for (typed, reason) in [
    ("", "Type a word that’s linked to REST, or pick one below."),
    ("rest", "You’re already thinking of REST."),
    ("zzz", "The sleeper doesn’t know “zzz”. Not every word is in the game, so try another."),
    ("comet", "The sleeper knows no letter, rhyme or category that links REST to COMET."),
    ("rust", "RUST would be two letter links running. Use another kind first."),
  ] {
    tab.type("Next word", typed)
    expect tab.texts(css("#refusal")) == [""]
    tab.click("Drift")
    expect tab.texts(css("#refusal")) == [reason]
    expect chain(tab) == "RENT REST" and tab.value("Next word") == typed
  }
}

test "a rhyme that isn't in the lists is put down to the sleeper, and costs nothing"
    with test_tabs {
  tab = open_tab("/")
  for _ in 1..8 { tab.click("Fresh night") }

  drift_to(tab, "boss bass horn unicorn")
  expect tab.texts(css("#refusal"))
    == ["The sleeper knows no letter, rhyme or category that links HORN to UNICORN."]
  expect chain(tab) == "SPEECH BOSS BASS HORN" and tab.texts(css(".ahead")) == ["5 links away"]
  expect clock(tab) == "11:09"
}

test "a word that isn't in the lists is put down to the game, and costs nothing" with test_tabs {
  tab = open_tab("/")
  drift_to(tab, "RUNT")
  expect tab.texts(css("#refusal"))
    == ["The sleeper doesn’t know “runt”. Not every word is in the game, so try another."]
  drift_to(tab, "MOON")
  expect tab.texts(css("#refusal"))
    == ["The sleeper knows no letter, rhyme or category that links RENT to MOON."]
  expect chain(tab) == "RENT" and clock(tab) == "11:00"
  expect not tab.has_text(css("body"), "straight back")
}

test "any capital is lowered in the next word, but only A to Z are in a worry" with test_tabs {
  ski_with_a_kelvin_sign = "S\u{212a}I"
  tab = open_tab("/")
  drift_to(tab, "CAFÉ")
  expect tab.texts(css("#refusal"))
    == ["The sleeper doesn’t know “café”. Not every word is in the game, so try another."]
  drift_to(tab, "FEE {ski_with_a_kelvin_sign}")
  expect chain(tab) == "RENT FEE SKI"
  wish_for(tab, ski_with_a_kelvin_sign)
  expect tab.texts(css("#wish-refusal")) == ["A worry can only have the letters A to Z."]
}

// Types each word at each step of a chain that has every kind of link.
fn compare_reasons(lexicon: Frozen<Lexicon>, words: [Text], may_bounce: Bool) {
  var night =
    Night(lexicon, Plan { nag: "rent", earlier: [], dream: "comet" }, may_bounce: may_bounce)
  var model = Model {
    lexicon,
    nag: "rent",
    dream: "comet",
    worries: ["rent"],
    note: "",
    may_bounce,
  }

  for link in [
    via(:category, "cash"), via(:letter, "case"), via(:rhyme, "space"), via(:category, "comet"),
  ] {
    for word in words {
      reason = complaint(problem_with(night, word), model.here(), word)
      expect model.refusal(word) == if links_to(night, word).is_empty() { reason } else { none }
    }

    expect night.step(link) == :drifted(link)
    model.step(link)
  }
}

test "every known word that's refused gets the reason that the model gives" {
  lexicon = Frozen.of(english())
  compare_reasons(lexicon, lexicon.words(), each(false, true))
}

test "words that are a slip away from known ones get the model's reasons too" {
  lexicon = Frozen.of(english())
  var rng = random.new(1), slips = List<Text>()
  for word in lexicon.words() {
    at = rng.below(word.size)
    stray = rng.choice(["a", "n", "s", "u", "é", "7", "-"]) else panic("the list isn't empty")
    slips.push("{word[..at]}{stray}{word[at + rng.below(2)..]}")
  }

  expect slips.count(word => not lexicon.knows(word)) > 2000
  compare_reasons(lexicon, slips, false)
}
