import test_tabs { css, open_tab }
import ./player { drift_to }

with test_tabs

test "the journal has each night that was won, once, and none that was lost" {
  tab = open_tab("/")
  tab.click("Dream journal")
  expect tab.count(css(".entry")) == 0 and tab.has_text(css(".journal"), "No dreams yet.")
  tab.click("Back to bed")

  drift_to(tab, "cash case space comet")
  tab.click("Try this night again")
  drift_to(tab, "fee ski sky")
  tab.click("Start a fresh night")
  drift_to(tab, "lead said sand ocean")
  tab.reload()
  tab.click("Dream journal")
  expect tab.texts(css(".entry strong"))
    == ["LEAK → LEAD → SAID → SAND → OCEAN", "RENT → CASH → CASE → SPACE → COMET"]
  expect tab.texts(css(".entry small")) == ["Night 2, asleep at 11:12", "Night 1, asleep at 11:12"]

  tab.click(css(".entry strong", text: "RENT → CASH → CASE → SPACE → COMET"))
  expect tab.texts(css(".journal .vision .name")).join(" ") == "RENT CASH CASE SPACE COMET"
}

test "a dream that's won in one tab is kept, though another was about to give up on that night" {
  tab = open_tab("/")
  other = open_tab("/")
  drift_to(tab, "cash")
  other.click("Fresh night")
  drift_to(tab, "case space comet")
  other.click("Give up")
  tab.click("Dream journal")
  expect tab.is_visible("Night 2")
  expect tab.texts(css(".entry strong")) == ["RENT → CASH → CASE → SPACE → COMET"]
}
