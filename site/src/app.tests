import test_tabs { css, open_tab, wait }
import ./player { chain, drift_to, lane }
import ./shelves { SavedNight, store_diary, store_night }

with test_tabs

test "the first night starts at RENT, four links from its dream" {
  tab = open_tab("/")
  expect tab.texts(css(".trail span")) == ["RENT", "4 links away", "COMET"]
  expect tab.texts(css(".current")) == ["RENT"]
}

test "each step names the link that allowed it" {
  tab = open_tab("/")
  drift_to(tab, "rest")
  expect tab.texts(css(".note")) == ["REST is one letter from RENT."]
  expect tab.texts(css(".current .letter")) == ["S"]
  drift_to(tab, "dream")
  expect tab.texts(css(".note")) == ["DREAM shares the category “bedtime” with REST."]
  drift_to(tab, "seem")
  expect tab.texts(css(".note")) == ["SEEM rhymes with DREAM."]
  expect chain(tab) == "RENT REST DREAM SEEM"
  expect tab.texts(css(".join:not(.ahead)")) == ["letter N → S", "bedtime", "rhyme"]
}

test "a word that's linked in two ways can be reached by either" {
  tab = open_tab("/")
  tab.type("Next word", " Tent ")
  expect tab.is_visible("Drift by letter")
  tab.click("or by rhyme")
  expect tab.texts(css(".join:not(.ahead)")) == ["rhyme"]
  expect tab.value("Next word") == "" and tab.is_focused("Next word")
}

test "a word that can't be used is explained, costs nothing, and stays to be corrected" {
  tab = open_tab("/")
  drift_to(tab, "rest")
  for (typed, reason) in [
    ("", "Type a word that’s linked to REST, or pick one below."),
    ("rest", "You’re already thinking of REST."),
    ("zzz", "The sleeper doesn’t know “zzz”. Not every word is in the game, so try another."),
    ("comet", "The sleeper knows no letter, rhyme or category that links REST to COMET."),
    ("rust", "RUST would be two letter links running. Use another kind first."),
  ] {
    tab.type("Next word", typed)
    expect tab.texts(css("#refusal")) == [""]
    tab.click("Drift")
    expect tab.texts(css("#refusal")) == [reason]
    expect chain(tab) == "RENT REST" and tab.value("Next word") == typed
  }
}

test "the night is still there after a reload, and is the same in another tab" {
  tab = open_tab("/")
  other = open_tab("/")
  drift_to(tab, "tent")
  drift_to(other, "camp")
  tab.reload()
  expect chain(tab) == "RENT TENT CAMP" and chain(other) == "RENT TENT CAMP"
}

test "the game goes on when nothing can be saved, or what was saved is damaged" {
  tab = open_tab("/")
  store_diary(tab, `{"tonight":{"number":0`)
  tab.reload()
  tab.set_storage_full(true)
  drift_to(tab, "tent camp")
  expect chain(tab) == "RENT TENT CAMP"
}

test "a saved chain that breaks the rules isn't believed" {
  tab = open_tab("/")
  store_night(tab, SavedNight { earlier: [], moves: "tent:rhyme comet:category" })
  expect chain(tab) == "RENT TENT" and tab.count(css(".dreamscape")) == 0
}

test "nothing that's clicked or typed makes the page panic" {
  set_time_limit(120s)
  tab = open_tab("/")
  tab.run_random_steps(80)
}

test "each screen fits a small phone, and a jolt is brought into view" {
  set_time_limit(120s)
  tab = open_tab("/")
  tab.resize(340, 600)
  drift_to(tab, "tent camp lamp")
  tab.click("34 more")
  tab.click("light by category")
  tab.click("15 more")
  tab.click("fight by rhyme")
  wait(1s)
  expect 0.0 <= tab.bounding_box(css(".jolt")).y < 450.0
  expect not tab.overflows_horizontally(css("html"))
  drift_to(tab, "spark dark comet")
  expect tab.count(css(".dreamscape")) == 1 and not tab.overflows_horizontally(css("html"))
}

test "a saved night that could never have been dealt is still shown, and can be left" {
  set_time_limit(120s)
  tab = open_tab("/")
  for (night, heading) in [
    (SavedNight { nag: "", earlier: [""], dream: "" }, "Asleep at 11:00"),
    (SavedNight { nag: "çà", earlier: [], dream: "çà" }, "Asleep at 11:00"),
    (SavedNight { nag: "çà", earlier: ["zzz"] }, "No sleep tonight"),
    (SavedNight { earlier: ["rent", "rent"], dream: "zzz" }, "No sleep tonight"),
  ] {
    for (edition, shown) in [(1, heading), (99, "Tonight has newer words")] {
      store_night(tab, SavedNight { ..night, edition })
      expect tab.has_text(css("main"), shown)
      tab.click("Start a fresh night")
      expect tab.is_visible("Night 2") and chain(tab) == "LEAK"
    }
  }
}
