import test_tabs { css, open_tab }
import ./player { chain, drift_to }

with test_tabs

test "the help lists the categories, and its examples can be played" {
  tab = open_tab("/")
  tab.click("How to play")
  expect tab.has_text(css(".kinds"), "REST → GUEST")
    and tab.has_text(css(".kinds"), "GUEST → FRIEND")
  expect tab.has_text(css(".help"), "Your own night is made from a worry of yours")
  expect tab.has_text(
    css(".help"),
    "You can’t go straight back to the word that you’ve just come from",
  )
  tab.click("All 59 categories")
  expect tab.texts(css(".help dt"))[0] == "money" and tab.count(css(".help dd")) == 59
  tab.click("Back to bed")
  expect tab.count(css(".help")) == 0
  drift_to(tab, "rest guest friend")
  expect tab.texts(css(".join:not(.ahead)")) == ["letter N → S", "rhyme", "people"]
}

test "a fresh night asks first, if there's a chain to lose" {
  tab = open_tab("/")
  drift_to(tab, "tent")
  tab.click("Fresh night")
  tab.click("Keep drifting")
  expect chain(tab) == "RENT TENT"
  tab.click("Fresh night")
  tab.click("Give up")
  expect tab.is_visible("Night 2") and chain(tab) == "LEAK"
  tab.double_click("Fresh night")
  expect tab.is_visible("Night 3") and chain(tab) == "BOSS"
}

test "giving up on one night doesn't throw away the next, which another tab has begun" {
  tab = open_tab("/")
  other = open_tab("/")
  drift_to(tab, "cash")
  other.click("Fresh night")
  drift_to(tab, "case space comet")
  tab.click("Start a fresh night")
  drift_to(tab, "lead")
  other.click("Give up")
  expect tab.is_visible("Night 2") and chain(tab) == "LEAK LEAD"
}
