import test_tabs { open_tab }
import ./player { clock, drift_to, scene }

with test_tabs

test "the sleeper grows drowsy as the dream gets nearer, while the clock moves on" {
  tab = open_tab("/")
  expect scene(tab) == "The sleeper lies wide awake. The clock says 11:00."
  drift_to(tab, "cash")
  expect scene(tab) == "The sleeper is settling down. The clock says 11:03."
  drift_to(tab, "case")
  expect scene(tab) == "The sleeper’s eyes are half closed. The clock says 11:06."
  drift_to(tab, "space")
  expect scene(tab) == "The sleeper is almost asleep. The clock says 11:09."
  expect clock(tab) == "11:09"
}

test "a jolt sits the sleeper up, and a lost night ends at dawn" {
  tab = open_tab("/")
  drift_to(tab, "rant")
  expect scene(tab) == "The sleeper sits bolt upright. The clock says 11:25."
  drift_to(tab, "fee ski sky")
  expect scene(tab) == "The sleeper is still up at dawn. The clock says 6:00."
}
