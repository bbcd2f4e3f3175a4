import random
import test_tabs { BrowserTab, css, open_tab, wait }
import ./lexicon { Kind, Lexicon, english }
import ./player { chain, drift_to, lane }
import ./shelves { SavedNight, store_diary, store_night }

with test_tabs

test "the first night starts at RENT, four links from its dream" {
  tab = open_tab("/")
  expect tab.texts(css(".trail span")) == ["RENT", "4 links away", "COMET"]
  expect tab.texts(css(".current")) == ["RENT"]
}

test "each step names the link that allowed it" {
  tab = open_tab("/")
  drift_to(tab, "rest")
  expect tab.texts(css(".note")) == ["REST is one letter from RENT."]
  expect tab.texts(css(".current .letter")) == ["S"]
  drift_to(tab, "dream")
  expect tab.texts(css(".note")) == ["DREAM shares the category “bedtime” with REST."]
  drift_to(tab, "seem")
  expect tab.texts(css(".note")) == ["SEEM rhymes with DREAM."]
  expect chain(tab) == "RENT REST DREAM SEEM"
  expect tab.texts(css(".join:not(.ahead)")) == ["letter N → S", "bedtime", "rhyme"]
}

test "a word that's linked in two ways can be reached by either" {
  tab = open_tab("/")
  tab.type("Next word", " Tent ")
  expect tab.is_visible("Drift by letter")
  tab.click("or by rhyme")
  expect tab.texts(css(".join:not(.ahead)")) == ["rhyme"]
  expect tab.value("Next word") == "" and tab.is_focused("Next word")
}

test "a word that can't be used is explained, costs nothing, and stays to be corrected" {
  tab = open_tab("/")
  drift_to(tab, "rest")
  for (typed, reason) in [
    ("", "Type a word that’s linked to REST, or pick one below."),
    ("rest", "You’re already thinking of REST."),
    ("zzz", "The sleeper doesn’t know “zzz”. Not every word is in the game, so try another."),
    ("comet", "The sleeper knows no letter, rhyme or category that links REST to COMET."),
    ("rust", "RUST would be two letter links running. Use another kind first."),
  ] {
    tab.type("Next word", typed)
    expect tab.texts(css("#refusal")) == [""]
    tab.click("Drift")
    expect tab.texts(css("#refusal")) == [reason]
    expect chain(tab) == "RENT REST" and tab.value("Next word") == typed
  }
}

test "the night is still there after a reload, and is the same in another tab" {
  tab = open_tab("/")
  other = open_tab("/")
  drift_to(tab, "tent")
  drift_to(other, "camp")
  tab.reload()
  expect chain(tab) == "RENT TENT CAMP" and chain(other) == "RENT TENT CAMP"
}

test "the game goes on when nothing can be saved, or what was saved is damaged" {
  tab = open_tab("/")
  store_diary(tab, `{"tonight":{"number":0`)
  tab.reload()
  tab.set_storage_full(true)
  drift_to(tab, "tent camp")
  expect chain(tab) == "RENT TENT CAMP"
}

test "a saved chain that breaks the rules isn't believed" {
  tab = open_tab("/")
  store_night(tab, SavedNight { earlier: [], moves: "tent:rhyme comet:category" })
  expect chain(tab) == "RENT TENT" and tab.count(css(".dreamscape")) == 0
}

// Picks a word at random, and works out from what the page shows whether it ought to jolt.
fn check_a_random_step(tab: BrowserTab, lexicon: Lexicon, edit rng: random.Rng) {
  if tab.is_visible("no way on") and tab.is_visible("Step back") { return tab.click("Step back") }
  kind = Kind.all[rng.below(3)]
  word = rng.choice(lane(tab, kind)) else return
  here = tab.texts(css(".current")).join("")
  before = chain(tab)
  worries = tab.texts(css(".worries strong"))
  near =
    worries.filter(worry => worry != here and (worry == word or are_linked(lexicon, worry, word)))

  tab.click("{word.lower_ascii()} by {kind.name}")
  if tab.count(css(".dreamscape")) == 1 { return }
  expect tab.texts(css(".jolt .cause")) == near
  if near.is_empty() {
    expect chain(tab) == "{before} {word}" and tab.count(css(".lane.{kind.name} .thought")) == 0
    expect tab.texts(css(".worries strong")) == worries
  } else {
    expect before.starts_with(chain(tab)) and tab.texts(css(".worries strong")).has(word)
  }
}

fn are_linked(lexicon: Lexicon, first: Str, second: Str) -> Bool {
  not lexicon.kinds_between(second.lower_ascii(), first.lower_ascii()).is_empty()
}

test "in random play, a word jolts exactly when it's within one link of a worry on the page" {
  set_time_limit(120s)
  lexicon = english()
  tab = open_tab("/")
  var rng = random.new(7), jolts = 0
  for _ in 0..9 {
    worries_at_bedtime = tab.count(css(".worries strong"))
    for _ in 0..40 { check_a_random_step(tab, lexicon, edit rng) }

    jolts += max(tab.count(css(".worries strong")) - worries_at_bedtime, 0)
    tab.click("Fresh night")
    if tab.is_visible("Give up") { tab.click("Give up") }
  }

  expect jolts >= 10
}

test "nothing that's clicked or typed makes the page panic" {
  set_time_limit(120s)
  tab = open_tab("/")
  tab.run_random_steps(80)
}

test "each screen fits a small phone, and a jolt is brought into view" {
  set_time_limit(120s)
  tab = open_tab("/")
  tab.resize(340, 600)
  drift_to(tab, "tent camp lamp")
  tab.click("34 more")
  tab.click("light by category")
  tab.click("15 more")
  tab.click("fight by rhyme")
  wait(1s)
  expect 0.0 <= tab.bounding_box(css(".jolt")).y < 450.0
  expect not tab.overflows_horizontally(css("html"))
  drift_to(tab, "spark dark comet")
  expect tab.count(css(".dreamscape")) == 1 and not tab.overflows_horizontally(css("html"))
}

test "a saved night that could never have been dealt is still shown, and can be left" {
  set_time_limit(120s)
  tab = open_tab("/")
  for (night, heading) in [
    (SavedNight { nag: "", earlier: [""], dream: "" }, "Asleep at 11:00"),
    (SavedNight { nag: "çà", earlier: [], dream: "çà" }, "Asleep at 11:00"),
    (SavedNight { nag: "çà", earlier: ["zzz"] }, "No sleep tonight"),
    (SavedNight { earlier: ["rent", "rent"], dream: "zzz" }, "No sleep tonight"),
  ] {
    for (edition, shown) in [(1, heading), (99, "Tonight has newer words")] {
      store_night(tab, SavedNight { ..night, edition })
      expect tab.has_text(css("main"), shown)
      tab.click("Start a fresh night")
      expect tab.is_visible("Night 2") and chain(tab) == "LEAK"
    }
  }
}
