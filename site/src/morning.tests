import test_tabs { css, open_tab }
import ./player { chain, drift_to }

with test_tabs

test "the dream is told, with the night's figures and a shorter way" {
  tab = open_tab("/")
  drift_to(tab, "rant")
  tab.click("Count a sheep")
  drift_to(tab, "tent camp")
  tab.click("Count a sheep")
  drift_to(tab, "lamp spark dark comet")

  // That's 25 minutes for the jolt, 20 for the sheep and 18 for the steps.
  expect tab.texts(css(".asleep h2")) == ["Asleep at 12:03, dreaming of COMET"]
  expect tab.texts(css(".asleep dd")) == ["6", "1", "2"] and tab.count(css(".sheep")) == 2
  expect tab.texts(css(".verdict"))
    == ["It could be done in 4 links: RENT → BANK → BARK → DARK → COMET."]
  expect tab.texts(css(".story")) == [
    "It began with RENT. RENT mislaid its R, found a T, and was TENT."
      + " Behind TENT was a door marked “camping”, and through it came CAMP."
      + " The C in CAMP curled into an L, and it was LAMP."
      + " I followed LAMP down a road called “light”, all the way to SPARK."
      + " I called out SPARK, and the echo said DARK."
      + " In a drawer labeled “the night sky”, DARK lay folded up with COMET.",
  ]
}

test "a shortest chain is called so, and can be copied" {
  tab = open_tab("/")
  drift_to(tab, "cash case space comet")
  expect tab.texts(css(".verdict")) == ["There was no shorter way."]
  tab.click("Copy the dream")
  story = tab.texts(css(".story")).join("")
  expect tab.copied() == "Drifting Off to Sleep, night 1: asleep at 11:12.\n{story}"
  expect tab.is_visible("The dream is copied.")
}

test "a dream lasts through a reload, and then gives way to the next night" {
  tab = open_tab("/")
  drift_to(tab, "cash case space comet")
  tab.reload()
  expect tab.count(css(".dreamscape")) == 1
  tab.click("Start a fresh night")
  expect tab.is_visible("Night 2") and chain(tab) == "LEAK" and tab.count(css(".dreamscape")) == 0
}

test "the shorter way is the one that there was at bedtime, even if a jolt has blocked it since" {
  tab = open_tab("/")

  // CENT becomes a worry, and it's in the same category as BANK.
  drift_to(tab, "tent cent")
  drift_to(tab, "rest dream beam spark dark comet")
  expect tab.texts(css(".verdict"))
    == ["It could be done in 4 links: RENT → BANK → BARK → DARK → COMET."]
}
