import test_tabs { css, open_tab }
import ./player { chain, drift_to }
import ./shelves {
  SavedNight, Shelf, before_crash_safety, earlier_shelves, night_2_diary, store_diary, store_night,
  stored_diary, todays_shelf,
}

with test_tabs

test "the night is still there after a reload, and is the same in another tab" {
  tab = open_tab("/")
  other = open_tab("/")
  drift_to(tab, "tent")
  drift_to(other, "camp")
  tab.reload()
  expect chain(tab) == "RENT TENT CAMP" and chain(other) == "RENT TENT CAMP"
}

test "the game goes on when nothing can be saved, or what was saved is damaged" {
  tab = open_tab("/")
  store_diary(tab, `{"tonight":{"number":0`)
  tab.reload()
  tab.set_storage_full(true)
  drift_to(tab, "tent camp")
  expect chain(tab) == "RENT TENT CAMP"
}

test "a saved chain that breaks the rules isn't believed" {
  tab = open_tab("/")
  store_night(tab, SavedNight { earlier: [], moves: "tent:rhyme comet:category" })
  expect chain(tab) == "RENT TENT" and tab.count(css(".dreamscape")) == 0
}

test "a saved night that could never have been dealt is still shown, and can be left" {
  set_time_limit(120s)
  tab = open_tab("/")
  for (night, heading) in [
    (SavedNight { nag: "", earlier: [""], dream: "" }, "Asleep at 11:00"),
    (SavedNight { nag: "çà", earlier: [], dream: "çà" }, "Asleep at 11:00"),
    (SavedNight { nag: "çà", earlier: ["zzz"] }, "No sleep tonight"),
    (SavedNight { earlier: ["rent", "rent"], dream: "zzz" }, "No sleep tonight"),
  ] {
    for (edition, shown) in [(1, heading), (99, "Tonight has newer words")] {
      store_night(tab, SavedNight { ..night, edition })
      expect tab.has_text(css("main"), shown)
      tab.click("Start a fresh night")
      expect tab.is_visible("Night 2") and chain(tab) == "LEAK"
    }
  }
}

test "a dream outlasts a browser that's killed just after it was won" {
  tab = open_tab("/")
  drift_to(tab, "cash")
  on_disk = stored_diary(tab, shelf: before_crash_safety)
  drift_to(tab, "case space comet")

  // A test can't kill the browser. This is what that does to :local, which is written out lazily.
  store_diary(tab, on_disk, shelf: before_crash_safety, is_heard: false)
  tab.reload()
  expect tab.texts(css(".vision .name")).join(" ") == "RENT CASH CASE SPACE COMET"
}

test "the player is warned before a diary that can't be read is replaced" {
  shelf = each(earlier_shelves + [todays_shelf])
  tab = open_tab("/")
  store_diary(tab, night_2_diary("take_a_nap"), shelf: shelf)
  expect tab.has_text(css("body"), "Your saved dreams couldn’t be read")

  drift_to(tab, "tent")
  expect not tab.has_text(css("body"), "couldn’t be read")
  kept_in = if shelf == todays_shelf { Shelf { ..shelf, key: "{shelf.key}.unread" } } else { shelf }
  expect stored_diary(tab, shelf: kept_in) == night_2_diary("take_a_nap")
}

test "wherever a diary is kept or cut short, its dream is listed or the player is told why not" {
  set_time_limit(120s)
  shelf = each(earlier_shelves + [todays_shelf])
  whole = night_2_diary("back")
  tab = open_tab("/")
  tab.click("Dream journal")
  for size in 0..=whole.size {
    store_diary(tab, whole[..size], shelf: shelf)
    is_listed = tab.texts(css(".entry strong")) == ["RENT → TENT"]
    expect is_listed == (size == whole.size)
    expect is_listed != tab.has_text(css("body"), "Your saved dreams couldn’t be read")
  }
}

test "however a night is left, no other night goes with it" {
  (words, buttons) = each(
    ("", "Fresh night"),
    ("cash", "Fresh night, Give up"),
    ("fee ski sky", "Start a fresh night"),
    ("fee ski sky", "Try this night again"),
    ("cash case space comet", "Start a fresh night"),
    ("cash case space comet", "Try this night again"),
  )

  tab = open_tab("/")
  drift_to(tab, words)

  // Another tab has moved on, and this one hasn't heard yet.
  later = night_2_diary("lead:letter")
  store_diary(tab, later, is_heard: false)
  for button in buttons.split_text(", ") { tab.click(button) }

  expect tab.is_visible("Night 2") and chain(tab) == "LEAK LEAD"
}

test "a tab that lacks a night's words doesn't play that night with its own" {
  tab = open_tab("/")
  store_night(tab, SavedNight { edition: 99 })
  expect not tab.is_visible("Next word") and tab.count(css(".thought")) == 0
  expect tab.has_text(css("main"), "Reload the page")

  // After a rollback, reloading wouldn't help.
  tab.click("Start a fresh night")
  drift_to(tab, "lead said sand ocean")
  expect tab.is_visible("Night 2") and tab.count(css(".dreamscape")) == 1
}
