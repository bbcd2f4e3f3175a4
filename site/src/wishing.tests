import test_tabs { BrowserTab, css, open_tab, wait }
import ./night { Plan }
import ./own { OwnNight }
import ./player { chain, drift_to, follow_the_sheep, lane, wish_for }
import ./sending { fragment_for }
import ./shelves { stored_diary }

with test_tabs

fn links_away(tab: BrowserTab) -> Int {
  tab.texts(css(".ahead"))[0].cut(' ').0.to_int() else panic("a night begins with a way on")
}

test "a night is made from EXAM, won by the sheep, and has another dream when it's asked for again" {
  tab = open_tab("/")
  tab.click("Your own night")
  tab.type("Your worry", " Exam ")
  expect not tab.is_visible("Category")
  tab.press_in("Your worry", "enter")
  expect tab.count(css(".wish")) == 0 and chain(tab) == "EXAM"
  expect tab.texts(css(".night-number")) == ["Your own night"]
  (links, dream) = (links_away(tab), tab.texts(css(".goal")))
  expect links == 4 or links == 5
  tab.reload()
  follow_the_sheep(tab)
  expect tab.texts(css(".asleep dd")) == ["{links}", "0", "{links}"]

  tab.click(css(".asleep button", text: "Your own night"))
  wish_for(tab, " Exam ")
  expect chain(tab) == "EXAM" and tab.texts(css(".goal")) != dream
}

test "a worry with just two dreams never has the same one twice running" {
  set_time_limit(120s)
  tab = open_tab("/")
  var dreams = List<Text>()
  for _ in 0..8 {
    wish_for(tab, "test", is_long: true)
    dream = tab.texts(css(".goal"))[0]
    expect chain(tab) == "TEST" and dreams.last() != dream
    dreams.push(dream)
    tab.click("Fresh night")
  }

  expect Set.of(dreams).size == 2
}

test "a Long night from COCONUT is won in just the links that it opens with" {
  tab = open_tab("/")
  wish_for(tab, "coconut", is_long: true)
  links = links_away(tab)
  follow_the_sheep(tab)
  expect links >= 6 and tab.texts(css(".asleep dd"))[..2] == ["{links}", "0"]
}

test "a word in no category needs one each time, and is then linked as the rules say" {
  tab = open_tab("/")
  wish_for(tab, "kids")
  expect tab.texts(css("#wish-refusal")) == ["Pick a category for KIDS."]
  expect tab.is_focused("Category") and tab.count(css("option")) == 1 + 59
  wish_for(tab, "kids", category: "people")
  expect lane(tab, :letter) == ["KISS"] and lane(tab, :rhyme) == []

  // It's in "people" tonight, but only for tonight.
  wish_for(tab, "kids")
  expect tab.texts(css("#wish-refusal")) == ["Pick a category for KIDS."]

  wish_for(tab, "health", category: "ailments")
  expect lane(tab, :letter) == ["WEALTH"] and lane(tab, :rhyme) == ["STEALTH", "WEALTH"]
  tab.click("15 more")
  expect lane(tab, :category).size == 21 and lane(tab, :category).has("FEVER")
}

test "a category that was picked for one word isn't given to another that has its own" {
  tab = open_tab("/")
  tab.click("Your own night")
  tab.type("Your worry", "kids")
  tab.type("Category", "people")
  wish_for(tab, "exam")
  expect tab.texts(css(".worries small"))[0] == "school"
}

test "a worry that's refused, a night that isn't found and a closed form all change nothing" {
  tab = open_tab("/")
  drift_to(tab, "tent")
  saved = stored_diary(tab)
  for (worry, reason) in [
    ("", "A worry needs a word."),
    ("x", "A worry needs at least 2 letters."),
    ("tax bill", "A worry has to be just one word."),
    ("401k", "A worry can only have the letters A to Z."),
    ("café", "A worry can only have the letters A to Z."),
    ("responsibility", "A worry can have at most 12 letters."),
    ("bone", "No night that long could be found for BONE. Try an Ordinary one."),
  ] {
    wish_for(tab, worry, is_long: true)
    expect tab.texts(css("#wish-refusal")) == [reason] and not tab.is_visible("Category")
  }

  tab.type("Your worry", "exam")
  expect tab.texts(css("#wish-refusal")) == [""]
  if each(true, false) { tab.click("Cancel") } else { tab.press("escape") }
  expect tab.count(css(".wish")) == 0 and tab.is_visible("Night 1") and chain(tab) == "RENT TENT"
  expect stored_diary(tab) == saved
}

test "an own night asks before it gives up a chain, but not after a loss" {
  tab = open_tab("/")
  drift_to(tab, "fee")
  wish_for(tab, "exam")
  tab.click("Keep drifting")
  expect chain(tab) == "RENT FEE" and tab.value("Your worry") == "exam"
  tab.click("Begin the night")
  tab.click("Give up")
  expect chain(tab) == "EXAM"

  tab.click("Fresh night")
  drift_to(tab, "fee ski sky")
  tab.click(css(".sleepless button", text: "Your own night"))
  wish_for(tab, "exam")
  expect chain(tab) == "EXAM"
}

test "a fresh night after an own one is the next, once the one that was left has been won" {
  tab = open_tab("/")
  wish_for(tab, "mortgage", category: "money")
  tab.click("Fresh night")
  expect tab.is_visible("Night 1")
  drift_to(tab, "cash case space comet")
  wish_for(tab, "exam")
  tab.click("Fresh night")
  expect tab.is_visible("Night 2") and tab.texts(css(".goal")) == ["OCEAN"]
  expect tab.texts(css(".worries strong")) == ["LEAK", "SPEECH", "GUEST"]
}

test "an own night doesn't throw away one that another tab began while it was asking" {
  (tab, other) = (open_tab("/"), open_tab("/"))
  drift_to(tab, "cash")
  wish_for(tab, "exam")
  wish_for(other, "coconut")
  other.click("Give up")
  drift_to(other, "palm")
  tab.click("Give up")
  expect chain(tab) == "COCONUT PALM" and tab.value("Your worry") == "exam"
  expect tab.has_text(css(".toast"), "Another tab has just begun a different night.")
}

fn is_inside(tab: BrowserTab, inner: Str, outer: Str) -> Bool {
  frame = tab.bounding_box(css(outer))
  boxes = tab.bounding_boxes(css(inner))
  not boxes.is_empty()
    and boxes.all(box => frame.x <= box.x and box.x + box.width <= frame.x + frame.width)
}

test "the longest worry fits the screen in the form, in play, in its dream and in the journal" {
  set_time_limit(120s)
  (worry, width) = each(("presentation", 340), ("wwwwwwwwwwww", 340), ("presentation", 920))
  tab = open_tab("/")
  tab.resize(width, 600)
  wish_for(tab, worry)
  expect is_inside(tab, ".wish", "html") and not tab.overflows_horizontally(css(".wish"))

  wish_for(tab, worry, category: "work")
  expect not tab.overflows_horizontally(css("html")) and is_inside(tab, ".current span", ".mind")
  expect is_inside(tab, ".worries li:first-child strong", ".worries li:first-child")

  // The earlier worries are given here, so that it's the player's own that FORM is too near.
  plan = Plan { nag: worry, earlier: ["lie", "roof"], dream: "lotus" }
  tab.visit("/#{fragment_for(OwnNight { edition: 1, plan, category: "work", length: :ordinary })}")
  expect is_inside(tab, ".invitation strong", ".invitation")
  tab.click("Play this night")
  drift_to(tab, "firm form")
  wait(1s)
  expect tab.texts(css(".cause")) == [worry.upper_ascii()]
  expect is_inside(tab, ".connection strong", ".jolt")
    and not tab.overflows_horizontally(css("html"))

  wish_for(tab, worry, category: "work")
  follow_the_sheep(tab)
  wait(5s)
  expect is_inside(tab, ".nag .name", ".nag .bubble")
    and not tab.overflows_horizontally(css("html"))

  tab.click("Dream journal")
  tab.click(css(".entry"))
  expect is_inside(tab, ".entry strong", ".entry")
    and not tab.overflows_horizontally(css(".journal"))
}
