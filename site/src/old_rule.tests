// Old links, which keep the old rule on bouncing only if their night needs it.
// old_diaries.tests has the saved nights.
import test_tabs { css, open_tab }
import ./diary { Diary }
import ./editions { english_editions }
import ./helpers { bill_fragment }
import ./night { Plan }
import ./own { Length }
import ./player { chain, drift_to, expect_barred, follow_the_sheep, says_bouncing_is_allowed }

test "a night keeps the old rule just if it needs a bounce to be won at its length" {
  editions = english_editions()
  for (nag, earlier, dream, length, is_old, links) in [
    // This takes 5 links either way.
    ("chalk", "cough move", "hammock", Length.ordinary, false, 5),
    // This takes 5 links with a bounce, and 6 without.
    ("prairie", "vet flu tooth", "hammock", Length.ordinary, true, 5),
    ("prairie", "vet flu tooth", "hammock", Length.long, false, 6),
    // This has no route without one.
    ("bill", "jail text grief date vet", "island", Length.long, true, 6),
  ] {
    plan = Plan { nag, earlier: earlier.words().list().map(word => Text(word)), dream }
    night = OwnNight { edition: 1, plan, length }
    expect night.flaw(editions) is none and needs_bounces(editions, night) == is_old
    begun = game_of(editions, Diary(editions).own_night(editions, night))
    expect best_route(begun.night)?.size == links
  }
}

test "an old link that needs a bounce still opens, and its night can be won on every try"
    with test_tabs {
  tab = open_tab("/#{bill_fragment}")
  tab.click("Play this night")
  for _ in 0..2 {
    expect tab.texts(css(".trail span")) == ["BILL", "6 links away", "ISLAND"]
    tab.reload()
    follow_the_sheep(tab)
    expect tab.texts(css(".vision .name")).join(" ") == "BILL BANK BACK PALM BALM PALM ISLAND"
    expect tab.texts(css(".verdict")) == ["There was no shorter way."]
    tab.click("Try this night again")
  }

  tab.click("Fresh night")
  drift_to(tab, "tent")
  expect_barred(tab, "rent")
}

test "that night says so at every step, but its dream and a fresh night don't" with test_tabs {
  tab = open_tab("/#{bill_fragment}")
  tab.click("Play this night")
  expect says_bouncing_is_allowed(tab)
  for word in "bank back palm balm palm".words() {
    drift_to(tab, word)
    expect says_bouncing_is_allowed(tab)
  }

  tab.reload()
  expect chain(tab) == "BILL BANK BACK PALM BALM PALM" and says_bouncing_is_allowed(tab)
  drift_to(tab, "island")
  expect tab.count(css(".dreamscape")) == 1 and not says_bouncing_is_allowed(tab)
  tab.click("Try this night again")
  expect says_bouncing_is_allowed(tab)
  tab.click("Fresh night")
  expect tab.is_visible("Night 1") and not says_bouncing_is_allowed(tab)
}

test "the line that says so fits a small phone" with test_tabs {
  set_time_limit(120s)
  tab = open_tab("/#{bill_fragment}")
  tab.resize(320, 600)
  tab.click("Play this night")
  expect says_bouncing_is_allowed(tab) and not tab.overflows_horizontally(css("html"))
  expect not tab.overflows_horizontally(css(".old-rule"))
}

test "any other old link takes the new rule, and its sheep find a way without bouncing"
    with test_tabs {
  // Under the old rule, they went by HAWK, PARROT, CARROT and PARROT.
  fragment = "night=eyJlZGl0aW9uIjoxLCJwbGFuIjp7Im5hZyI6ImNoYWxrIiwiZWFybGllciI6WyJjb3VnaCIs"
    + "Im1vdmUiXSwiZHJlYW0iOiJoYW1tb2NrIn0sImxlbmd0aCI6Im9yZGluYXJ5In0"
  tab = open_tab("/#{fragment}")
  tab.click("Play this night")
  drift_to(tab, "hawk parrot carrot")
  expect_barred(tab, "parrot")
  for _ in 0..3 { tab.click("Step back") }

  follow_the_sheep(tab)
  expect tab.texts(css(".vision .name")).join(" ") == "CHALK HAWK QUAIL PALE PALM HAMMOCK"
}
