// A step can't go straight back to the word before.
import test_tabs { BrowserTab, css, open_tab }
import ./helpers { bill_fragment }
import ./player { chain, drift_to, follow_the_sheep, wish_for }

with test_tabs

fn clock(tab: BrowserTab) -> Text { tab.texts(css(".clock")).join("") }

fn lane(tab: BrowserTab, kind: Str) -> Text {
  tab.texts(css(".lane.{kind} .thought span")).join(" ")
}

fn expect_barred(tab: BrowserTab, typed: Str) {
  before = (chain(tab), clock(tab), tab.texts(css(".worries")), tab.stored(:unsent, "bedtimes"))
  tab.type("Next word", typed)
  tab.click("Drift")
  word = typed.trim().upper_ascii()
  expect tab.texts(css("#refusal"))
    == ["You’ve just come from {word}. Step back if you want to return to it."]
  expect (chain(tab), clock(tab), tab.texts(css(".worries")), tab.stored(:unsent, "bedtimes"))
    == before
}

test "the word before is refused at no cost, and isn't in its lane" {
  tab = open_tab("/")
  drift_to(tab, "tent camp lamp")
  expect_barred(tab, "camp")
  expect chain(tab) == "RENT TENT CAMP LAMP" and clock(tab) == "11:09"
  expect lane(tab, "rhyme") == "CHAMP CLAMP CRAMP DAMP RAMP STAMP"
  expect tab.count(css(".lane.rhyme .more")) == 0
}

test "going straight back to the nagging thought is refused, and isn't a jolt" {
  tab = open_tab("/")
  drift_to(tab, "tent")
  expect tab.texts(css(".lane.rhyme .more")) == ["4 more"]
  tab.click(css(".lane.rhyme .more"))
  expect lane(tab, "rhyme") == "BENT CENT DENT LENT MEANT SCENT SENT SPENT VENT WENT"
  expect_barred(tab, " Rent ")
  expect tab.count(css(".jolt")) == 0 and clock(tab) == "11:03"
}

test "that reason comes before the one about two links of a kind" {
  tab = open_tab("/")
  drift_to(tab, "tent camp")
  expect_barred(tab, "tent")
}

test "after a step back it goes by the chain as it stands, and by that after a reload" {
  tab = open_tab("/")
  drift_to(tab, "tent camp lamp")
  tab.click("Step back")
  expect_barred(tab, "tent")
  tab.type("Next word", "lamp")
  tab.click("or by rhyme")
  expect tab.texts(css(".note")) == ["LAMP rhymes with CAMP."] and clock(tab) == "11:12"
  tab.reload()
  expect_barred(tab, "camp")
}

test "a word can be come back to by a longer way round" {
  tab = open_tab("/")
  drift_to(tab, "tent camp lamp damp camp")
  expect chain(tab) == "RENT TENT CAMP LAMP DAMP CAMP" and clock(tab) == "11:15"
  expect tab.texts(css(".join:not(.ahead)"))[2..] == ["letter C → L", "rhyme", "letter D → C"]
}

test "after a jolt, it's the word before the one that the player fell back to" {
  tab = open_tab("/")
  drift_to(tab, "tent camp lamp light fight")
  expect chain(tab) == "RENT TENT CAMP LAMP" and clock(tab) == "11:37"
  expect_barred(tab, "camp")
}

test "an own night bars the word before too, even if that leaves a lane empty" {
  tab = open_tab("/")
  wish_for(tab, "mango")
  drift_to(tab, "tango")
  expect tab.texts(css(".lane.rhyme p")) == ["Nothing comes to mind."]
  expect_barred(tab, "mango")
  expect chain(tab) == "MANGO TANGO" and clock(tab) == "11:03"
}

test "an old link that needs a bounce still opens, and its night can be won on every try" {
  tab = open_tab("/#{bill_fragment}")
  tab.click("Play this night")
  for _ in 0..2 {
    expect tab.texts(css(".trail span")) == ["BILL", "6 links away", "ISLAND"]
    tab.reload()
    follow_the_sheep(tab)
    expect tab.texts(css(".vision .name")).join(" ") == "BILL BANK BACK PALM BALM PALM ISLAND"
    expect tab.texts(css(".verdict")) == ["There was no shorter way."]
    tab.click("Try this night again")
  }

  tab.click("Fresh night")
  drift_to(tab, "tent")
  expect_barred(tab, "rent")
}

test "any other old link takes the new rule, and its sheep find a way without bouncing" {
  // Under the old rule, they went by HAWK, PARROT, CARROT and PARROT.
  fragment = "night=eyJlZGl0aW9uIjoxLCJwbGFuIjp7Im5hZyI6ImNoYWxrIiwiZWFybGllciI6WyJjb3VnaCIs"
    + "Im1vdmUiXSwiZHJlYW0iOiJoYW1tb2NrIn0sImxlbmd0aCI6Im9yZGluYXJ5In0"
  tab = open_tab("/#{fragment}")
  tab.click("Play this night")
  drift_to(tab, "hawk parrot carrot")
  expect_barred(tab, "parrot")
  for _ in 0..3 { tab.click("Step back") }

  follow_the_sheep(tab)
  expect tab.texts(css(".vision .name")).join(" ") == "CHALK HAWK QUAIL PALE PALM HAMMOCK"
}
