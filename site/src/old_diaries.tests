// What becomes of a diary that an earlier release saved.
import test_tabs { BrowserTab, css, open_tab }
import ./player {
  chain, clock, drift_to, expect_barred, follow_the_sheep, help_allows_bouncing,
  says_bouncing_is_allowed,
}
import ./shelves {
  SavedNight, before_bounce_rule, before_crash_safety, before_own_nights, earlier_shelves,
  night_2_diary, store_diary, store_night, stored_diary,
}

with test_tabs

// This is what the page saved before it had editions. It has to be read like this for good.
const diary_before_editions = `{"tonight":{"number":2,"plan":{"nag":"leak","earlier":["speech","guest"],"dream":"ocean"},"moves":[{"step":{"to":"lead","kind":"letter"}}]},`
  + `"dreamed":[{"number":1,"plan":{"nag":"rent","earlier":["lie","roof"],"dream":"comet"},"moves":[`
  + `{"step":{"to":"rant","kind":"letter"}},"count_sheep",{"step":{"to":"tent","kind":"rhyme"}},"back",`
  + `{"step":{"to":"bank","kind":"category"}},{"step":{"to":"bark","kind":"letter"}},`
  + `{"step":{"to":"dark","kind":"rhyme"}},{"step":{"to":"comet","kind":"category"}}]}]}`

test "a diary from the first release still has its dream, and its night in progress" {
  tab = open_tab("/")
  store_diary(tab, diary_before_editions, shelf: before_crash_safety)
  drift_to(tab, "said sand ocean")
  tab.reload()
  tab.click("Dream journal")
  expect tab.texts(css(".entry strong"))
    == ["LEAK → LEAD → SAID → SAND → OCEAN", "RENT → BANK → BARK → DARK → COMET"]
  expect tab.texts(css(".entry small")) == ["Night 2, asleep at 11:12", "Night 1, asleep at 11:50"]
  expect stored_diary(tab, shelf: before_crash_safety) == diary_before_editions
  tab.click(css(".entry strong", text: "RENT → BANK → BARK → DARK → COMET"))
  expect tab.texts(css(".journal .link-name"))
    == ["money", "letter N → R", "rhyme", "the night sky"]
}

test "a later release's diary is carried over in place of the first's, and left as it was" {
  shelf = each(before_own_nights, before_bounce_rule)
  tab = open_tab("/")
  store_diary(tab, "damaged", shelf: before_crash_safety)
  store_diary(tab, night_2_diary("lead:letter"), shelf: shelf)
  expect not tab.has_text(css("body"), "couldn’t be read")
  drift_to(tab, "said")
  tab.reload()
  expect tab.is_visible("Night 2") and chain(tab) == "LEAK LEAD SAID"
  expect stored_diary(tab, shelf: shelf) == night_2_diary("lead:letter")
  tab.click("Dream journal")
  expect tab.texts(css(".entry strong")) == ["RENT → TENT"]
}

test "the newest of the earlier diaries is the one that's opened" {
  tab = open_tab("/")
  store_night(tab, SavedNight { moves: "cash:category" }, shelf: before_crash_safety)
  store_diary(tab, night_2_diary("lead:letter"), shelf: before_own_nights)
  night_3 = SavedNight { number: 3, nag: "boss", earlier: ["move", "rent", "text"], dream: "kite" }
  store_night(tab, night_3, shelf: before_bounce_rule)
  tab.reload()
  expect tab.is_visible("Night 3") and chain(tab) == "BOSS"

  store_diary(tab, none, shelf: before_bounce_rule)
  tab.reload()
  expect tab.is_visible("Night 2") and chain(tab) == "LEAK LEAD"
}

test "if the newest is damaged, the one before it is opened with a warning, and both are left alone" {
  tab = open_tab("/")
  store_diary(tab, night_2_diary("lead:letter"), shelf: before_own_nights)
  store_diary(tab, "damaged", shelf: before_bounce_rule)
  tab.reload()
  expect chain(tab) == "LEAK LEAD" and clock(tab) == "11:03"
  expect tab.has_text(css("body"), "Your saved dreams couldn’t be read")

  drift_to(tab, "said")
  tab.reload()
  expect chain(tab) == "LEAK LEAD SAID" and clock(tab) == "11:06"
  expect not tab.has_text(css("body"), "couldn’t be read")
  expect stored_diary(tab, shelf: before_own_nights) == night_2_diary("lead:letter")
  expect stored_diary(tab, shelf: before_bounce_rule) == "damaged"
}

test "a tab that still shows an earlier diary adds its move to the one that another tab has saved" {
  tab = open_tab("/")
  store_diary(tab, night_2_diary(""), shelf: before_bounce_rule)
  store_diary(tab, night_2_diary("lead:letter"), is_heard: false)
  tab.click("Count a sheep")
  expect chain(tab) == "LEAK LEAD" and clock(tab) == "11:13"
}

test "an earlier release can't overwrite the diary that's kept now" {
  shelf = each(earlier_shelves)
  tab = open_tab("/")
  drift_to(tab, "cash case space comet")
  store_night(tab, SavedNight { number: 2, nag: "leak", earlier: [], dream: "ocean" }, shelf: shelf)
  tab.reload()
  expect tab.is_visible("Night 1") and tab.count(css(".dreamscape")) == 1
}

// This is what the page saved while a step could go straight back. It has to be read like this for
// good. The sleeper is jolted by going back to RENT, and later goes from CAMP to LAMP to CAMP.
const bouncing_dream =
  `{"number":1,"edition":1,"plan":{"nag":"rent","earlier":["lie","roof"],"dream":"comet"},"moves":[`
    + `{"step":{"to":"tent","kind":"letter"}},{"step":{"to":"rent","kind":"rhyme"}},`
    + `{"step":{"to":"camp","kind":"category"}},{"step":{"to":"lamp","kind":"letter"}},`
    + `{"step":{"to":"camp","kind":"rhyme"}},{"step":{"to":"lamp","kind":"letter"}},`
    + `{"step":{"to":"spark","kind":"category"}},{"step":{"to":"dark","kind":"rhyme"}},`
    + `{"step":{"to":"comet","kind":"category"}}]}`

test "a dream that bounced while that was allowed stays in the journal, as it was played" {
  tab = open_tab("/")
  diary = `{"tonight":` + bouncing_dream + `,"dreamed":[` + bouncing_dream + `]}`
  store_diary(tab, diary, shelf: before_bounce_rule)
  expect tab.texts(css(".asleep dd")) == ["8", "1", "0"]
  tab.click("Start a fresh night")
  tab.reload()
  tab.click("Dream journal")
  dream = "RENT → TENT → CAMP → LAMP → CAMP → LAMP → SPARK → DARK → COMET"
  expect tab.texts(css(".entry strong")) == [dream, dream]
  expect tab.texts(css(".entry small")) == ["Night 1, asleep at 11:49", "Night 1, asleep at 11:49"]
}

// Opens a night that was left unfinished while a step could still go straight back.
fn open_old_night(night: SavedNight) -> BrowserTab {
  tab = open_tab("/")
  store_night(tab, night, shelf: before_bounce_rule)
  tab
}

test "an unfinished night that hasn't bounced takes the new rule at once, and keeps it" {
  tab = open_old_night(SavedNight { moves: "tent:letter camp:category lamp:letter" })
  expect_barred(tab, "camp")
  expect chain(tab) == "RENT TENT CAMP LAMP" and clock(tab) == "11:09"
  drift_to(tab, "damp")
  tab.reload()
  expect_barred(tab, "lamp")
  expect not help_allows_bouncing(tab)
}

test "an unfinished own night takes the new rule too" {
  tab = open_old_night(SavedNight { nag: "mortgage", category: "money", length: "ordinary" })
  expect tab.texts(css(".trail span")) == ["MORTGAGE", "4 links away", "COMET"]
  drift_to(tab, "cash")
  expect_barred(tab, "mortgage")
}

test "an unfinished night that has bounced is finished by the old rule, and tried again by the new" {
  (moves, words, time) = each(
    ("tent:letter camp:category lamp:letter camp:rhyme", "RENT TENT CAMP LAMP CAMP", "11:12"),
    ("tent:letter rent:rhyme camp:category", "RENT TENT CAMP", "11:31"),
  )

  tab = open_old_night(SavedNight { moves })
  expect chain(tab) == words and clock(tab) == time and help_allows_bouncing(tab)
  drift_to(tab, "lamp spark dark comet")
  tab.click("Try this night again")
  drift_to(tab, "tent")
  expect_barred(tab, "rent")
  tab.click("Dream journal")
  expect tab.texts(css(".entry strong")) == ["{words} LAMP SPARK DARK COMET".replace(" ", " → ")]
}

test "an unfinished night opens with the line only if it has bounced" {
  (moves, words, has_line) = each(
    ("cash:category dash:rhyme lash:letter dash:rhyme", "RENT CASH DASH LASH DASH", true),
    ("cash:category dash:rhyme", "RENT CASH DASH", false),
  )

  tab = open_old_night(SavedNight { moves })
  expect chain(tab) == words and says_bouncing_is_allowed(tab) == has_line
}

test "the line stays at a dead end and after a jolt, and goes once the night is lost" {
  tab = open_old_night(SavedNight { moves: "tent:letter rent:rhyme" })
  tab.click("Step back")
  drift_to(tab, "wallet")
  expect tab.is_visible("no way on") and says_bouncing_is_allowed(tab)
  tab.click("Step back")
  drift_to(tab, "rant")
  expect tab.count(css(".jolt")) == 1 and says_bouncing_is_allowed(tab)
  drift_to(tab, "fee ski sky")
  expect tab.is_visible("No sleep tonight") and not says_bouncing_is_allowed(tab)
}

test "the help still gives the old rule once that night is lost, until it's tried again" {
  tab = open_old_night(SavedNight { moves: "tent:letter rent:rhyme" })
  tab.click("Step back")
  drift_to(tab, "fee ski sky")
  expect clock(tab) == "6:00" and not says_bouncing_is_allowed(tab) and help_allows_bouncing(tab)
  tab.click("Try this night again")
  expect not says_bouncing_is_allowed(tab) and not help_allows_bouncing(tab)
}

test "the help still gives the old rule once that night is won" {
  tab = open_old_night(SavedNight { moves: "tent:letter rent:rhyme" })
  tab.click("Step back")
  drift_to(tab, "cash case space comet")
  expect tab.count(css(".dreamscape")) == 1 and clock(tab) == "11:40" and help_allows_bouncing(tab)
}

test "an unfinished night isn't lost or made longer by the new rule" {
  (night, ahead) = each(
    // DATE jolts, and every route that's then left has a bounce.
    (
      SavedNight {
        nag: "gate",
        earlier: ["jail", "shame", "age", "bill", "rat"],
        length: "long",
        moves: "date:letter",
      },
      "6 links away",
    ),
    // It would take six links without one.
    (
      SavedNight { nag: "prairie", earlier: ["vet", "flu", "tooth"], length: "ordinary" },
      "5 links away",
    ),
  )

  tab = open_old_night(SavedNight { ..night, dream: "hammock" })
  expect tab.texts(css(".ahead")) == [ahead]
  follow_the_sheep(tab)
  expect tab.count(css(".dreamscape")) == 1
}
