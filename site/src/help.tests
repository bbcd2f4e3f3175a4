import test_tabs { css, open_tab }
import ./lexicon { english }
import ./player { drift_to }

with test_tabs

test "the help lists the categories, and its examples can be played" {
  tab = open_tab("/")
  tab.click("How to play")
  expect tab.has_text(css(".kinds"), "REST → GUEST")
    and tab.has_text(css(".kinds"), "GUEST → FRIEND")
  expect tab.has_text(css(".help"), "Your own night is made from a worry of yours")
  expect tab.has_text(
    css(".help"),
    "You can’t go straight back to the word that you’ve just come from",
  )
  tab.click("All 59 categories")
  expect tab.texts(css(".help dt"))[0] == "money" and tab.count(css(".help dd")) == 59
  tab.click("Back to bed")
  expect tab.count(css(".help")) == 0
  drift_to(tab, "rest guest friend")
  expect tab.texts(css(".join:not(.ahead)")) == ["letter N → S", "rhyme", "people"]
}

test "the help gives the limit on rhymes, and its examples are true of the lists" {
  tab = open_tab("/")
  tab.click("How to play")
  expect tab.is_visible(
    "The words and rhymes are fixed lists, and a rhyme goes by a word’s main stress. So VIOLIN rhymes with PIN, but UNICORN doesn’t rhyme with HORN."
  )

  lexicon = english()
  expect lexicon.kinds_between("violin", "pin") == [:rhyme]
  expect lexicon.kinds_between("unicorn", "horn") == []
}
