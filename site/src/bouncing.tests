// A step can't go straight back to the word before.
import test_tabs { BrowserTab, css, open_tab }
import ./helpers { bill_fragment }
import ./player {
  chain, clock, drift_to, follow_the_sheep, lane, says_bouncing_is_allowed, wish_for,
}
import ./shelves { SavedNight, before_bounce_rule, store_diary, store_night, stored_diary }

with test_tabs

fn expect_barred(tab: BrowserTab, typed: Str) {
  before = (chain(tab), clock(tab), tab.texts(css(".worries")), stored_diary(tab))
  tab.type("Next word", typed)
  tab.click("Drift")
  word = typed.trim().upper_ascii()
  expect tab.texts(css("#refusal"))
    == ["You’ve just come from {word}. Step back if you want to return to it."]
  expect (chain(tab), clock(tab), tab.texts(css(".worries")), stored_diary(tab)) == before
}

test "the word before is refused at no cost, and isn't in its lane" {
  tab = open_tab("/")
  drift_to(tab, "tent camp lamp")
  expect_barred(tab, "camp")
  expect chain(tab) == "RENT TENT CAMP LAMP" and clock(tab) == "11:09"
  expect lane(tab, :rhyme).join(" ") == "CHAMP CLAMP CRAMP DAMP RAMP STAMP"
  expect tab.count(css(".lane.rhyme .more")) == 0
}

test "going straight back to the nagging thought is refused, and isn't a jolt" {
  tab = open_tab("/")
  drift_to(tab, "tent")
  expect tab.texts(css(".lane.rhyme .more")) == ["4 more"]
  tab.click(css(".lane.rhyme .more"))
  expect lane(tab, :rhyme).join(" ") == "BENT CENT DENT LENT MEANT SCENT SENT SPENT VENT WENT"
  expect_barred(tab, " Rent ")
  expect tab.count(css(".jolt")) == 0 and clock(tab) == "11:03"
}

test "that reason comes before the one about two links of a kind" {
  tab = open_tab("/")
  drift_to(tab, "tent camp")
  expect_barred(tab, "tent")
}

test "after a step back it goes by the chain as it stands, and by that after a reload" {
  tab = open_tab("/")
  drift_to(tab, "tent camp lamp")
  tab.click("Step back")
  expect_barred(tab, "tent")
  tab.type("Next word", "lamp")
  tab.click("or by rhyme")
  expect tab.texts(css(".note")) == ["LAMP rhymes with CAMP."] and clock(tab) == "11:12"
  tab.reload()
  expect_barred(tab, "camp")
}

test "a word can be come back to by a longer way round" {
  tab = open_tab("/")
  drift_to(tab, "tent camp lamp damp camp")
  expect chain(tab) == "RENT TENT CAMP LAMP DAMP CAMP" and clock(tab) == "11:15"
  expect tab.texts(css(".join:not(.ahead)"))[2..] == ["letter C → L", "rhyme", "letter D → C"]
}

test "after a jolt, it's the word before the one that the player fell back to" {
  tab = open_tab("/")
  drift_to(tab, "tent camp lamp light fight")
  expect chain(tab) == "RENT TENT CAMP LAMP" and clock(tab) == "11:37"
  expect_barred(tab, "camp")
}

test "a tab that's behind can't bounce either" {
  tab = open_tab("/")
  drift_to(tab, "tent camp lamp")
  ahead = stored_diary(tab)

  // CAMP rhymes with this tab's word, and it hasn't heard that another tab has gone back to LAMP.
  drift_to(tab, "damp ramp")
  expect tab.is_visible("camp by rhyme")
  store_diary(tab, ahead, is_heard: false)
  tab.click("camp by rhyme")
  expect chain(tab) == "RENT TENT CAMP LAMP" and clock(tab) == "11:09"
}

test "an own night bars the word before too, even if that leaves a lane empty" {
  tab = open_tab("/")
  wish_for(tab, "mango")
  drift_to(tab, "tango")
  expect tab.texts(css(".lane.rhyme p")) == ["Nothing comes to mind."]
  expect_barred(tab, "mango")
  expect chain(tab) == "MANGO TANGO" and clock(tab) == "11:03"
}

test "an old link that needs a bounce still opens, and its night can be won on every try" {
  tab = open_tab("/#{bill_fragment}")
  tab.click("Play this night")
  for _ in 0..2 {
    expect tab.texts(css(".trail span")) == ["BILL", "6 links away", "ISLAND"]
    tab.reload()
    follow_the_sheep(tab)
    expect tab.texts(css(".vision .name")).join(" ") == "BILL BANK BACK PALM BALM PALM ISLAND"
    expect tab.texts(css(".verdict")) == ["There was no shorter way."]
    tab.click("Try this night again")
  }

  tab.click("Fresh night")
  drift_to(tab, "tent")
  expect_barred(tab, "rent")
}

test "that night says so at every step, but its dream and a fresh night don't" {
  tab = open_tab("/#{bill_fragment}")
  tab.click("Play this night")
  expect says_bouncing_is_allowed(tab)
  for word in "bank back palm balm palm".words() {
    drift_to(tab, word)
    expect says_bouncing_is_allowed(tab)
  }

  tab.reload()
  expect chain(tab) == "BILL BANK BACK PALM BALM PALM" and says_bouncing_is_allowed(tab)
  drift_to(tab, "island")
  expect tab.count(css(".dreamscape")) == 1 and not says_bouncing_is_allowed(tab)
  tab.click("Try this night again")
  expect says_bouncing_is_allowed(tab)
  tab.click("Fresh night")
  expect tab.is_visible("Night 1") and not says_bouncing_is_allowed(tab)
}

test "the line that says so fits a small phone" {
  set_time_limit(120s)
  tab = open_tab("/#{bill_fragment}")
  tab.resize(320, 600)
  tab.click("Play this night")
  expect says_bouncing_is_allowed(tab) and not tab.overflows_horizontally(css("html"))
  expect not tab.overflows_horizontally(css(".old-rule"))
}

test "any other old link takes the new rule, and its sheep find a way without bouncing" {
  // Under the old rule, they went by HAWK, PARROT, CARROT and PARROT.
  fragment = "night=eyJlZGl0aW9uIjoxLCJwbGFuIjp7Im5hZyI6ImNoYWxrIiwiZWFybGllciI6WyJjb3VnaCIs"
    + "Im1vdmUiXSwiZHJlYW0iOiJoYW1tb2NrIn0sImxlbmd0aCI6Im9yZGluYXJ5In0"
  tab = open_tab("/#{fragment}")
  tab.click("Play this night")
  drift_to(tab, "hawk parrot carrot")
  expect_barred(tab, "parrot")
  for _ in 0..3 { tab.click("Step back") }

  follow_the_sheep(tab)
  expect tab.texts(css(".vision .name")).join(" ") == "CHALK HAWK QUAIL PALE PALM HAMMOCK"
}

// Opens a night that was left unfinished while a step could still go straight back.
fn open_old_night(night: SavedNight) -> BrowserTab {
  tab = open_tab("/")
  store_night(tab, night, shelf: before_bounce_rule)
  tab
}

fn help_allows_bouncing(tab: BrowserTab) -> Bool {
  tab.click("How to play")
  allows = tab.has_text(css(".help"), "Tonight you can, since this night is older than that rule.")
  tab.click("Back to bed")
  allows
}

test "an unfinished night that hasn't bounced takes the new rule at once, and keeps it" {
  tab = open_old_night(SavedNight { moves: "tent:letter camp:category lamp:letter" })
  expect_barred(tab, "camp")
  expect chain(tab) == "RENT TENT CAMP LAMP" and clock(tab) == "11:09"
  drift_to(tab, "damp")
  tab.reload()
  expect_barred(tab, "lamp")
  expect not help_allows_bouncing(tab)
}

test "an own night that the last release saved takes the new rule too" {
  tab = open_old_night(SavedNight { nag: "mortgage", category: "money", length: "ordinary" })
  expect tab.texts(css(".trail span")) == ["MORTGAGE", "4 links away", "COMET"]
  drift_to(tab, "cash")
  expect_barred(tab, "mortgage")
}

test "an unfinished night that has bounced is finished by the old rule, and tried again by the new" {
  (moves, words, time) = each(
    ("tent:letter camp:category lamp:letter camp:rhyme", "RENT TENT CAMP LAMP CAMP", "11:12"),
    ("tent:letter rent:rhyme camp:category", "RENT TENT CAMP", "11:31"),
  )

  tab = open_old_night(SavedNight { moves })
  expect chain(tab) == words and clock(tab) == time and help_allows_bouncing(tab)
  drift_to(tab, "lamp spark dark comet")
  tab.click("Try this night again")
  drift_to(tab, "tent")
  expect_barred(tab, "rent")
  tab.click("Dream journal")
  expect tab.texts(css(".entry strong")) == ["{words} LAMP SPARK DARK COMET".replace(" ", " → ")]
}

test "an unfinished night opens with the line only if it has bounced" {
  (moves, words, has_line) = each(
    ("cash:category dash:rhyme lash:letter dash:rhyme", "RENT CASH DASH LASH DASH", true),
    ("cash:category dash:rhyme", "RENT CASH DASH", false),
  )

  tab = open_old_night(SavedNight { moves })
  expect chain(tab) == words and says_bouncing_is_allowed(tab) == has_line
}

test "the line stays at a dead end and after a jolt, and goes once the night is lost" {
  tab = open_old_night(SavedNight { moves: "tent:letter rent:rhyme" })
  tab.click("Step back")
  drift_to(tab, "wallet")
  expect tab.is_visible("no way on") and says_bouncing_is_allowed(tab)
  tab.click("Step back")
  drift_to(tab, "rant")
  expect tab.count(css(".jolt")) == 1 and says_bouncing_is_allowed(tab)
  drift_to(tab, "fee ski sky")
  expect tab.is_visible("No sleep tonight") and not says_bouncing_is_allowed(tab)
}

test "an unfinished night isn't lost or made longer by the new rule" {
  (night, ahead) = each(
    // DATE jolts, and every route that's then left has a bounce.
    (
      SavedNight {
        nag: "gate",
        earlier: ["jail", "shame", "age", "bill", "rat"],
        length: "long",
        moves: "date:letter",
      },
      "6 links away",
    ),
    // It would take six links without one.
    (
      SavedNight { nag: "prairie", earlier: ["vet", "flu", "tooth"], length: "ordinary" },
      "5 links away",
    ),
  )

  tab = open_old_night(SavedNight { ..night, dream: "hammock" })
  expect tab.texts(css(".ahead")) == [ahead]
  follow_the_sheep(tab)
  expect tab.count(css(".dreamscape")) == 1
}
