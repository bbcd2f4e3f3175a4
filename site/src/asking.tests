// What the player is told when a typed word is refused.
import test_tabs { css, open_tab }
import ./lexicon { english }
import ./player { chain, drift_to }

with test_tabs

test "a rhyme that isn't in the lists is put down to the sleeper, and costs nothing" {
  tab = open_tab("/")
  for _ in 1..8 { tab.click("Fresh night") }

  drift_to(tab, "boss bass horn unicorn")
  expect tab.texts(css("#refusal"))
    == ["The sleeper knows no letter, rhyme or category that links HORN to UNICORN."]
  expect chain(tab) == "SPEECH BOSS BASS HORN" and tab.texts(css(".ahead")) == ["5 links away"]
  expect tab.texts(css(".clock")) == ["11:09"]
}

test "the help gives the limit on rhymes, and its examples are true of the lists" {
  tab = open_tab("/")
  tab.click("How to play")
  expect tab.is_visible(
    "The words and rhymes are fixed lists, and a rhyme goes by a word’s main stress. So VIOLIN rhymes with PIN, but UNICORN doesn’t rhyme with HORN."
  )

  lexicon = english()
  expect lexicon.kinds_between("violin", "pin") == [:rhyme]
  expect lexicon.kinds_between("unicorn", "horn") == []
}
