// A step can't go straight back to the word before.
import test_tabs { css, open_tab }
import ./player { chain, clock, drift_to, expect_barred, lane, wish_for }
import ./shelves { store_diary, stored_diary }

with test_tabs

test "the word before is refused at no cost, and isn't in its lane" {
  tab = open_tab("/")
  drift_to(tab, "tent camp lamp")
  expect_barred(tab, "camp")
  expect chain(tab) == "RENT TENT CAMP LAMP" and clock(tab) == "11:09"
  expect lane(tab, :rhyme).join(" ") == "CHAMP CLAMP CRAMP DAMP RAMP STAMP"
  expect tab.count(css(".lane.rhyme .more")) == 0
}

test "going straight back to the nagging thought is refused, and isn't a jolt" {
  tab = open_tab("/")
  drift_to(tab, "tent")
  expect tab.texts(css(".lane.rhyme .more")) == ["4 more"]
  tab.click(css(".lane.rhyme .more"))
  expect lane(tab, :rhyme).join(" ") == "BENT CENT DENT LENT MEANT SCENT SENT SPENT VENT WENT"
  expect_barred(tab, " Rent ")
  expect tab.count(css(".jolt")) == 0 and clock(tab) == "11:03"
}

test "that reason comes before the one about two links of a kind" {
  tab = open_tab("/")
  drift_to(tab, "tent camp")
  expect_barred(tab, "tent")
}

test "after a step back it goes by the chain as it stands, and by that after a reload" {
  tab = open_tab("/")
  drift_to(tab, "tent camp lamp")
  tab.click("Step back")
  expect_barred(tab, "tent")
  tab.type("Next word", "lamp")
  tab.click("or by rhyme")
  expect tab.texts(css(".note")) == ["LAMP rhymes with CAMP."] and clock(tab) == "11:12"
  tab.reload()
  expect_barred(tab, "camp")
}

test "a word can be come back to by a longer way round" {
  tab = open_tab("/")
  drift_to(tab, "tent camp lamp damp camp")
  expect chain(tab) == "RENT TENT CAMP LAMP DAMP CAMP" and clock(tab) == "11:15"
  expect tab.texts(css(".join:not(.ahead)"))[2..] == ["letter C → L", "rhyme", "letter D → C"]
}

test "after a jolt, it's the word before the one that the player fell back to" {
  tab = open_tab("/")
  drift_to(tab, "tent camp lamp light fight")
  expect chain(tab) == "RENT TENT CAMP LAMP" and clock(tab) == "11:37"
  expect_barred(tab, "camp")
}

test "a tab that's behind can't bounce either" {
  tab = open_tab("/")
  drift_to(tab, "tent camp lamp")
  ahead = stored_diary(tab)

  // CAMP rhymes with this tab's word, and it hasn't heard that another tab has gone back to LAMP.
  drift_to(tab, "damp ramp")
  expect tab.is_visible("camp by rhyme")
  store_diary(tab, ahead, is_heard: false)
  tab.click("camp by rhyme")
  expect chain(tab) == "RENT TENT CAMP LAMP" and clock(tab) == "11:09"
}

test "an own night bars the word before too, even if that leaves a lane empty" {
  tab = open_tab("/")
  wish_for(tab, "mango")
  drift_to(tab, "tango")
  expect tab.texts(css(".lane.rhyme p")) == ["Nothing comes to mind."]
  expect_barred(tab, "mango")
  expect chain(tab) == "MANGO TANGO" and clock(tab) == "11:03"
}
