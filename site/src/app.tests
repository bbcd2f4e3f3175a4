import test_tabs { css, open_tab }
import ./player { chain, drift_to }

with test_tabs

test "the first night starts at RENT, four links from its dream" {
  tab = open_tab("/")
  expect tab.texts(css(".trail span")) == ["RENT", "4 links away", "COMET"]
  expect tab.texts(css(".current")) == ["RENT"]
}

test "each step names the link that allowed it" {
  tab = open_tab("/")
  drift_to(tab, "rest")
  expect tab.texts(css(".note")) == ["REST is one letter from RENT."]
  drift_to(tab, "dream")
  expect tab.texts(css(".note")) == ["DREAM shares the category “bedtime” with REST."]
  drift_to(tab, "seem")
  expect tab.texts(css(".note")) == ["SEEM rhymes with DREAM."]
  expect chain(tab) == "RENT REST DREAM SEEM"
  expect tab.texts(css(".join:not(.ahead)")) == ["letter N → S", "bedtime", "rhyme"]
}

test "a word that's linked in two ways can be reached by either" {
  tab = open_tab("/")
  tab.type("Next word", " Tent ")
  expect tab.is_visible("Drift by letter")
  tab.click("or by rhyme")
  expect tab.texts(css(".join:not(.ahead)")) == ["rhyme"]
  expect tab.value("Next word") == "" and tab.is_focused("Next word")
}

test "a word that can't be used is explained, costs nothing, and stays to be corrected" {
  tab = open_tab("/")
  drift_to(tab, "rest")
  for (typed, reason) in [
    ("", "Type a word that’s linked to REST, or pick one below."),
    ("rest", "You’re already thinking of REST."),
    ("zzz", "The sleeper is too tired to think of “zzz”. Try a plainer word."),
    ("comet", "No letter, rhyme or category links REST to COMET."),
    ("rust", "RUST would be two letter links running. Use another kind first."),
  ] {
    tab.type("Next word", typed)
    expect tab.texts(css("#refusal")) == [""]
    tab.click("Drift")
    expect tab.texts(css("#refusal")) == [reason]
    expect chain(tab) == "RENT REST" and tab.value("Next word") == typed
  }
}

test "the night is still there after a reload, and is the same in another tab" {
  tab = open_tab("/")
  other = open_tab("/")
  drift_to(tab, "tent")
  drift_to(other, "camp")
  tab.reload()
  expect chain(tab) == "RENT TENT CAMP" and chain(other) == "RENT TENT CAMP"
}
