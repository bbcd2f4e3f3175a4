import test_tabs { css, open_tab }
import ./player { clock, drift_to, scene }
import ./shelves { store_diary, stored_diary }

with test_tabs

test "a lost night runs on to 6:00, or shows when it was lost if that was later" {
  set_time_limit(120s)
  (jolts, time) = each((0, "6:00"), (15, "6:00"), (16, "6:11"), (18, "7:01"), (30, "12:01"))
  tab = open_tab("/")
  drift_to(tab, "rant ".repeat(jolts) + "fee ski sky")
  for _ in 0..2 {
    expect clock(tab) == time
    expect scene(tab) == "The sleeper is still up at dawn. The clock says {time}."
    tab.reload()
  }
}

test "a move from a tab that hasn't heard of the loss doesn't change that time" {
  set_time_limit(120s)
  (jolts, time) = each((15, "6:00"), (18, "7:01"))
  tab = open_tab("/")
  drift_to(tab, "rant ".repeat(jolts) + "fee ski")
  behind = stored_diary(tab)
  drift_to(tab, "sky")
  for word in ["sky", "snow"] {
    lost = stored_diary(tab)
    store_diary(tab, behind)
    store_diary(tab, lost, is_heard: false)
    drift_to(tab, word)
    expect stored_diary(tab) != lost
    expect tab.is_visible("No sleep tonight") and clock(tab) == time
  }
}

test "a night that's won after dawn shows when it was won" {
  tab = open_tab("/")
  drift_to(tab, "rant ".repeat(18) + "cash case space comet")
  expect tab.has_text(css(".asleep h2"), "Asleep at 6:42,") and clock(tab) == "6:42"
}
