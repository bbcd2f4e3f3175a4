import test_tabs { css, open_tab, wait }
import ./player { chain, drift_to }

with test_tabs

test "the first night starts at RENT, four links from its dream" {
  tab = open_tab("/")
  expect tab.texts(css(".trail span")) == ["RENT", "4 links away", "COMET"]
  expect tab.texts(css(".current")) == ["RENT"]
}

test "each step names the link that allowed it" {
  tab = open_tab("/")
  drift_to(tab, "rest")
  expect tab.texts(css(".note")) == ["REST is one letter from RENT."]
  expect tab.texts(css(".current .letter")) == ["S"]
  drift_to(tab, "dream")
  expect tab.texts(css(".note")) == ["DREAM shares the category “bedtime” with REST."]
  drift_to(tab, "seem")
  expect tab.texts(css(".note")) == ["SEEM rhymes with DREAM."]
  expect chain(tab) == "RENT REST DREAM SEEM"
  expect tab.texts(css(".join:not(.ahead)")) == ["letter N → S", "bedtime", "rhyme"]
}

test "nothing that's clicked or typed makes the page panic" {
  set_time_limit(120s)
  tab = open_tab("/")
  tab.run_random_steps(80)
}

test "each screen fits a small phone, and a jolt is brought into view" {
  set_time_limit(120s)
  tab = open_tab("/")
  tab.resize(340, 600)
  drift_to(tab, "tent camp lamp")
  tab.click("34 more")
  tab.click("light by category")
  tab.click("15 more")
  tab.click("fight by rhyme")
  wait(1s)
  expect 0.0 <= tab.bounding_box(css(".jolt")).y < 450.0
  expect not tab.overflows_horizontally(css("html"))
  drift_to(tab, "spark dark comet")
  expect tab.count(css(".dreamscape")) == 1 and not tab.overflows_horizontally(css("html"))
}
