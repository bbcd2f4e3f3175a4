import test_tabs { TabStorageArea, css, open_tab }
import ./player { chain, drift_to }

with test_tabs

// Where each release has kept the diary, oldest first.
const places: List<(TabStorageArea, Str)> = [
  (:local, "diary"), (:unsent, "diary"), (:unsent, "nights"), (:unsent, "bedtimes"),
]

test "a dream outlasts a browser that's killed just after it was won" {
  tab = open_tab("/")
  drift_to(tab, "cash")
  on_disk = tab.stored(:local, "diary")
  drift_to(tab, "case space comet")

  // A test can't kill the browser. This is what that does to :local, which is written out lazily.
  tab.store(:local, "diary", on_disk, is_heard: false)
  tab.reload()
  expect tab.texts(css(".vision .name")).join(" ") == "RENT CASH CASE SPACE COMET"
}

test "an earlier release can't overwrite the diary that's kept now" {
  (area, key) = each(places[..3])
  tab = open_tab("/")
  drift_to(tab, "cash case space comet")
  plan = `{"nag":"leak","earlier":[],"dream":"ocean"}`
  tab.store(area, key, `{"tonight":{"number":2,"plan":` + plan + `}}`)
  tab.reload()
  expect tab.is_visible("Night 1") and tab.count(css(".dreamscape")) == 1
}

const won_night = `{"number":1,"plan":{"nag":"rent","earlier":[],"dream":"tent"},`
  + `"moves":[{"step":{"to":"tent","kind":"rhyme"}}]}`

fn diary_with(move: Str) -> Text {
  tonight = `{"number":2,"plan":{"nag":"leak","earlier":[],"dream":"ocean"},"moves":[` + move + `]}`
  `{"tonight":` + tonight + `,"dreamed":[` + won_night + `]}`
}

test "a later release's diary is carried over in place of the first's, and left as it was" {
  key = each("diary", "nights")
  tab = open_tab("/")
  tab.store(:local, "diary", "damaged")
  tab.store(:unsent, key, diary_with(`{"step":{"to":"lead","kind":"letter"}}`))
  expect not tab.has_text(css("body"), "couldn’t be read")
  drift_to(tab, "said")
  tab.reload()
  expect tab.is_visible("Night 2") and chain(tab) == "LEAK LEAD SAID"
  expect tab.stored(:unsent, key) == diary_with(`{"step":{"to":"lead","kind":"letter"}}`)
  tab.click("Dream journal")
  expect tab.texts(css(".entry strong")) == ["RENT → TENT"]
}

test "the player is warned before a diary that can't be read is replaced" {
  (area, key) = each(places)
  tab = open_tab("/")
  tab.store(area, key, diary_with(`"take_a_nap"`))
  expect tab.has_text(css("body"), "Your saved dreams couldn’t be read")

  drift_to(tab, "tent")
  expect not tab.has_text(css("body"), "couldn’t be read")
  kept_as = if key == "bedtimes" { "bedtimes.unread" } else { key }
  expect tab.stored(area, kept_as) == diary_with(`"take_a_nap"`)
}

test "wherever a diary is kept or cut short, its dream is listed or the player is told why not" {
  set_time_limit(120s)
  (area, key) = each(places)
  whole = diary_with(`"back"`)
  tab = open_tab("/")
  tab.click("Dream journal")
  for size in 0..=whole.size {
    tab.store(area, key, whole[..size])
    is_listed = tab.texts(css(".entry strong")) == ["RENT → TENT"]
    expect is_listed == (size == whole.size)
    expect is_listed != tab.has_text(css("body"), "Your saved dreams couldn’t be read")
  }
}

test "however a night is left, no other night goes with it" {
  (words, buttons) = each(
    ("", "Fresh night"),
    ("cash", "Fresh night, Give up"),
    ("fee ski sky", "Start a fresh night"),
    ("fee ski sky", "Try this night again"),
    ("cash case space comet", "Start a fresh night"),
    ("cash case space comet", "Try this night again"),
  )

  tab = open_tab("/")
  drift_to(tab, words)

  // Another tab has moved on, and this one hasn't heard yet.
  later = diary_with(`{"step":{"to":"lead","kind":"letter"}}`)
  tab.store(:unsent, "bedtimes", later, is_heard: false)
  for button in buttons.split_text(", ") { tab.click(button) }

  expect tab.is_visible("Night 2") and chain(tab) == "LEAK LEAD"
}
