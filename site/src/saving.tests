import test_tabs { css, open_tab }
import ./player { chain, drift_to }
import ./shelves {
  Shelf, before_crash_safety, earlier_shelves, night_2_diary, store_diary, stored_diary,
  todays_shelf,
}

with test_tabs

test "a dream outlasts a browser that's killed just after it was won" {
  tab = open_tab("/")
  drift_to(tab, "cash")
  on_disk = stored_diary(tab, shelf: before_crash_safety)
  drift_to(tab, "case space comet")

  // A test can't kill the browser. This is what that does to :local, which is written out lazily.
  store_diary(tab, on_disk, shelf: before_crash_safety, is_heard: false)
  tab.reload()
  expect tab.texts(css(".vision .name")).join(" ") == "RENT CASH CASE SPACE COMET"
}

test "the player is warned before a diary that can't be read is replaced" {
  shelf = each(earlier_shelves + [todays_shelf])
  tab = open_tab("/")
  store_diary(tab, night_2_diary("take_a_nap"), shelf: shelf)
  expect tab.has_text(css("body"), "Your saved dreams couldn’t be read")

  drift_to(tab, "tent")
  expect not tab.has_text(css("body"), "couldn’t be read")
  kept_in = if shelf == todays_shelf { Shelf { ..shelf, key: "{shelf.key}.unread" } } else { shelf }
  expect stored_diary(tab, shelf: kept_in) == night_2_diary("take_a_nap")
}

test "wherever a diary is kept or cut short, its dream is listed or the player is told why not" {
  set_time_limit(120s)
  shelf = each(earlier_shelves + [todays_shelf])
  whole = night_2_diary("back")
  tab = open_tab("/")
  tab.click("Dream journal")
  for size in 0..=whole.size {
    store_diary(tab, whole[..size], shelf: shelf)
    is_listed = tab.texts(css(".entry strong")) == ["RENT → TENT"]
    expect is_listed == (size == whole.size)
    expect is_listed != tab.has_text(css("body"), "Your saved dreams couldn’t be read")
  }
}

test "however a night is left, no other night goes with it" {
  (words, buttons) = each(
    ("", "Fresh night"),
    ("cash", "Fresh night, Give up"),
    ("fee ski sky", "Start a fresh night"),
    ("fee ski sky", "Try this night again"),
    ("cash case space comet", "Start a fresh night"),
    ("cash case space comet", "Try this night again"),
  )

  tab = open_tab("/")
  drift_to(tab, words)

  // Another tab has moved on, and this one hasn't heard yet.
  later = night_2_diary("lead:letter")
  store_diary(tab, later, is_heard: false)
  for button in buttons.split_text(", ") { tab.click(button) }

  expect tab.is_visible("Night 2") and chain(tab) == "LEAK LEAD"
}
