import test_tabs { css, open_tab, wait }
import ./player { chain, clock, drift_to }

with test_tabs

test "the first night starts at RENT, four links from its dream" {
  tab = open_tab("/")
  expect tab.texts(css(".trail span")) == ["RENT", "4 links away", "COMET"]
  expect tab.texts(css(".current")) == ["RENT"]
}

test "the night in README.md plays as it's shown there" {
  tab = open_tab("/")
  for (word, said, time) in [
    ("RANT", "Jolted awake!", "11:25"),
    ("CASH", "CASH shares the category “money” with RENT.", "11:28"),
    ("CASE", "CASE is one letter from CASH.", "11:31"),
    ("SPACE", "SPACE rhymes with CASE.", "11:34"),
    ("COMET", "Asleep at 11:37, dreaming of COMET", "11:37"),
  ] {
    drift_to(tab, word)
    expect tab.is_visible(said) and clock(tab) == time
    expect tab.texts(css(".connection")).join("")
      == if word == "RANT" { "RANT shares the category “quarrels” with LIE" } else { "" }
  }
}

test "each step names the link that allowed it" {
  tab = open_tab("/")
  drift_to(tab, "rest")
  expect tab.texts(css(".note")) == ["REST is one letter from RENT."]
  expect tab.texts(css(".current .letter")) == ["S"]
  drift_to(tab, "dream")
  expect tab.texts(css(".note")) == ["DREAM shares the category “bedtime” with REST."]
  drift_to(tab, "seem")
  expect tab.texts(css(".note")) == ["SEEM rhymes with DREAM."]
  expect chain(tab) == "RENT REST DREAM SEEM"
  expect tab.texts(css(".join:not(.ahead)")) == ["letter N → S", "bedtime", "rhyme"]
}

test "nothing that's clicked or typed makes the page panic" {
  set_time_limit(120s)
  tab = open_tab("/")
  tab.run_random_steps(80)
}

test "each screen fits a small phone, and a jolt is brought into view" {
  set_time_limit(120s)
  tab = open_tab("/")
  tab.resize(340, 600)
  drift_to(tab, "tent camp lamp")
  tab.click("34 more")
  tab.click("light by category")
  tab.click("15 more")
  tab.click("fight by rhyme")
  wait(1s)
  expect 0.0 <= tab.bounding_box(css(".jolt")).y < 450.0
  expect not tab.overflows_horizontally(css("html"))
  drift_to(tab, "spark dark comet")
  expect tab.count(css(".dreamscape")) == 1 and not tab.overflows_horizontally(css("html"))
}
