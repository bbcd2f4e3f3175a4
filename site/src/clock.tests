import test_tabs { css, open_tab }
import ./player { clock, drift_to, scene }
import ./shelves { SavedNight, store_diary, store_night, stored_diary }

with test_tabs

test "the clock goes past midnight and round again" {
  expect [0, 3, 41, 59, 60, 125, 780].map(time_after)
    == ["11:00", "11:03", "11:41", "11:59", "12:00", "1:05", "12:00"]
}

test "a lost night runs on to 6:00, or shows when it was lost if that was later" {
  set_time_limit(120s)
  (jolts, time) = each((0, "6:00"), (15, "6:00"), (16, "6:11"), (18, "7:01"), (30, "12:01"))
  tab = open_tab("/")
  drift_to(tab, "rant ".repeat(jolts) + "fee ski sky")
  for _ in 0..2 {
    expect clock(tab) == time
    expect scene(tab) == "The sleeper is still up at dawn. The clock says {time}."
    tab.reload()
  }
}

test "a move from a tab that hasn't heard of the loss doesn't change that time" {
  set_time_limit(120s)
  (jolts, time) = each((15, "6:00"), (18, "7:01"))
  tab = open_tab("/")
  drift_to(tab, "rant ".repeat(jolts) + "fee ski")
  behind = stored_diary(tab)
  drift_to(tab, "sky")
  for word in ["sky", "snow"] {
    lost = stored_diary(tab)
    store_diary(tab, behind)
    store_diary(tab, lost, is_heard: false)
    drift_to(tab, word)
    expect stored_diary(tab) != lost
    expect tab.is_visible("No sleep tonight") and clock(tab) == time
  }
}

test "a night that's won after dawn shows when it was won" {
  tab = open_tab("/")
  drift_to(tab, "rant ".repeat(18) + "cash case space comet")
  expect tab.has_text(css(".asleep h2"), "Asleep at 6:42,") and clock(tab) == "6:42"
}

test "the jolt that loses a night can take the clock past dawn, and another try starts at eleven" {
  set_time_limit(120s)
  tab = open_tab("/")
  drift_to(tab, "rant ".repeat(15))
  tab.click("Count a sheep")
  drift_to(tab, "fee")
  tab.click("Count a sheep")
  drift_to(tab, "ski")
  tab.click("Step back")
  drift_to(tab, "ski")
  expect clock(tab) == "5:44"
  drift_to(tab, "sky")
  expect tab.is_visible("No sleep tonight") and clock(tab) == "6:09"
  tab.click("Try this night again")
  expect clock(tab) == "11:00"
}

test "a night that's lost before its first move shows 6:00" {
  tab = open_tab("/")
  store_night(tab, SavedNight { earlier: ["moon", "lie"] })
  tab.reload()
  expect tab.is_visible("No sleep tonight") and clock(tab) == "6:00"
}
