import test_tabs { css, open_tab }
import ./player { drift_to }
import ./shelves {
  SavedNight, before_bounce_rule, before_crash_safety, store_diary, store_night, stored_diary,
}

with test_tabs

test "the journal has each night that was won, once, and none that was lost" {
  tab = open_tab("/")
  tab.click("Dream journal")
  expect tab.count(css(".entry")) == 0 and tab.has_text(css(".journal"), "No dreams yet.")
  tab.click("Back to bed")

  drift_to(tab, "cash case space comet")
  tab.click("Try this night again")
  drift_to(tab, "fee ski sky")
  tab.click("Start a fresh night")
  drift_to(tab, "lead said sand ocean")
  tab.reload()
  tab.click("Dream journal")
  expect tab.texts(css(".entry strong"))
    == ["LEAK → LEAD → SAID → SAND → OCEAN", "RENT → CASH → CASE → SPACE → COMET"]
  expect tab.texts(css(".entry small")) == ["Night 2, asleep at 11:12", "Night 1, asleep at 11:12"]

  tab.click(css(".entry strong", text: "RENT → CASH → CASE → SPACE → COMET"))
  expect tab.texts(css(".journal .vision .name")).join(" ") == "RENT CASH CASE SPACE COMET"
}

test "a dream that's won in one tab is kept, though another was about to give up on that night" {
  tab = open_tab("/")
  other = open_tab("/")
  drift_to(tab, "cash")
  other.click("Fresh night")
  drift_to(tab, "case space comet")
  other.click("Give up")
  tab.click("Dream journal")
  expect tab.is_visible("Night 2")
  expect tab.texts(css(".entry strong")) == ["RENT → CASH → CASE → SPACE → COMET"]
}

// This is what the page saved before it had editions. It has to be read like this for good.
const first_diary = `{"tonight":{"number":2,"plan":{"nag":"leak","earlier":["speech","guest"],"dream":"ocean"},"moves":[{"step":{"to":"lead","kind":"letter"}}]},`
  + `"dreamed":[{"number":1,"plan":{"nag":"rent","earlier":["lie","roof"],"dream":"comet"},"moves":[`
  + `{"step":{"to":"rant","kind":"letter"}},"count_sheep",{"step":{"to":"tent","kind":"rhyme"}},"back",`
  + `{"step":{"to":"bank","kind":"category"}},{"step":{"to":"bark","kind":"letter"}},`
  + `{"step":{"to":"dark","kind":"rhyme"}},{"step":{"to":"comet","kind":"category"}}]}]}`

test "a diary from the first release still has its dream, and its night in progress" {
  tab = open_tab("/")
  store_diary(tab, first_diary, shelf: before_crash_safety)
  drift_to(tab, "said sand ocean")
  tab.reload()
  tab.click("Dream journal")
  expect tab.texts(css(".entry strong"))
    == ["LEAK → LEAD → SAID → SAND → OCEAN", "RENT → BANK → BARK → DARK → COMET"]
  expect tab.texts(css(".entry small")) == ["Night 2, asleep at 11:12", "Night 1, asleep at 11:50"]
  expect stored_diary(tab, shelf: before_crash_safety) == first_diary
  tab.click(css(".entry strong", text: "RENT → BANK → BARK → DARK → COMET"))
  expect tab.texts(css(".journal .link-name"))
    == ["money", "letter N → R", "rhyme", "the night sky"]
}

test "a tab that lacks a night's words doesn't play that night with its own" {
  tab = open_tab("/")
  store_night(tab, SavedNight { edition: 99 })
  expect not tab.is_visible("Next word") and tab.count(css(".thought")) == 0
  expect tab.has_text(css("main"), "Reload the page")

  // After a rollback, reloading wouldn't help.
  tab.click("Start a fresh night")
  drift_to(tab, "lead said sand ocean")
  expect tab.is_visible("Night 2") and tab.count(css(".dreamscape")) == 1
}

// This is what the page saved while a step could go straight back. It has to be read like this for
// good. The sleeper is jolted by going back to RENT, and later goes from CAMP to LAMP to CAMP.
const bouncing_dream =
  `{"number":1,"edition":1,"plan":{"nag":"rent","earlier":["lie","roof"],"dream":"comet"},"moves":[`
    + `{"step":{"to":"tent","kind":"letter"}},{"step":{"to":"rent","kind":"rhyme"}},`
    + `{"step":{"to":"camp","kind":"category"}},{"step":{"to":"lamp","kind":"letter"}},`
    + `{"step":{"to":"camp","kind":"rhyme"}},{"step":{"to":"lamp","kind":"letter"}},`
    + `{"step":{"to":"spark","kind":"category"}},{"step":{"to":"dark","kind":"rhyme"}},`
    + `{"step":{"to":"comet","kind":"category"}}]}`

test "a dream that bounced while that was allowed stays in the journal, as it was played" {
  tab = open_tab("/")
  diary = `{"tonight":` + bouncing_dream + `,"dreamed":[` + bouncing_dream + `]}`
  store_diary(tab, diary, shelf: before_bounce_rule)
  expect tab.texts(css(".asleep dd")) == ["8", "1", "0"]
  tab.click("Start a fresh night")
  tab.reload()
  tab.click("Dream journal")
  dream = "RENT → TENT → CAMP → LAMP → CAMP → LAMP → SPARK → DARK → COMET"
  expect tab.texts(css(".entry strong")) == [dream, dream]
  expect tab.texts(css(".entry small")) == ["Night 1, asleep at 11:49", "Night 1, asleep at 11:49"]
}
