import test_tabs { open_tab }
import ./player { chain, drift_to }

with test_tabs

test "a fresh night asks first, if there's a chain to lose" {
  tab = open_tab("/")
  drift_to(tab, "tent")
  tab.click("Fresh night")
  tab.click("Keep drifting")
  expect chain(tab) == "RENT TENT"
  tab.click("Fresh night")
  tab.click("Give up")
  expect tab.is_visible("Night 2") and chain(tab) == "LEAK"
  tab.double_click("Fresh night")
  expect tab.is_visible("Night 3") and chain(tab) == "BOSS"
}

test "giving up on one night doesn't throw away the next, which another tab has begun" {
  tab = open_tab("/")
  other = open_tab("/")
  drift_to(tab, "cash")
  other.click("Fresh night")
  drift_to(tab, "case space comet")
  tab.click("Start a fresh night")
  drift_to(tab, "lead")
  other.click("Give up")
  expect tab.is_visible("Night 2") and chain(tab) == "LEAK LEAD"
}
