import test_tabs { BrowserTab, css, open_tab }
import ./helpers { mortgage_fragment, mortgage_night }
import ./night { Plan }
import ./player { chain, clock, drift_to, wish_for }
import ./shelves { store_diary, store_mortgage_night, stored_diary }

with test_tabs

// The address that "Copy a link" gives, without the site.
fn copy_a_link(tab: BrowserTab) -> Text {
  tab.click("Copy a link")
  link = tab.copied() else panic("a link was copied")
  (scheme, some(rest)) = link.cut_text("://") else panic("a link is a whole address")
  expect scheme.starts_with("http")
  "/{rest.cut('/').1 else panic("a link has a path")}"
}

fn one_step_into_night_2() -> BrowserTab {
  friend = open_tab("/", browser: "friend")
  friend.click("Fresh night")
  drift_to(friend, "lead")
  friend
}

test "an own night has the same link before, during and after it, and a numbered one has none" {
  tab = open_tab("/?from=elsewhere")
  expect not tab.is_visible("Copy a link")
  for words in ["", "cash", "cent rent", "cash case space comet"] {
    store_mortgage_night(tab, left: 7)
    drift_to(tab, words)
    expect tab.is_visible("No sleep tonight") == (words == "cent rent")
    tab.set_clipboard("")
    expect copy_a_link(tab) == "/#{mortgage_fragment}" and tab.is_visible("The link is copied.")
  }

  tab.click("Start a fresh night")
  tab.click("Dream journal")
  tab.click(css(".entry"))
  tab.set_clipboard("")
  expect copy_a_link(tab) == "/#{mortgage_fragment}"
}

test "a link begins its night only if it's accepted, and only once" {
  friend = one_step_into_night_2()
  saved = stored_diary(friend)
  friend.visit("/#{mortgage_fragment}")
  expect friend.texts(css(".invitation p")) == ["The worry is MORTGAGE, and the dream is COMET."]
  friend.click("Play this night")
  friend.click("Keep drifting")
  friend.click("No thanks")
  expect chain(friend) == "LEAK LEAD" and stored_diary(friend) == saved
  expect friend.count(css(".invitation")) == 0 and friend.address() == "/"

  friend.visit("/#{mortgage_fragment}")
  friend.click("Play this night")
  friend.click("Give up")
  expect friend.texts(css(".trail span")) == ["MORTGAGE", "4 links away", "COMET"]
  expect clock(friend) == "11:00"
  drift_to(friend, "cash")
  friend.reload()
  expect chain(friend) == "MORTGAGE CASH" and friend.count(css(".invitation")) == 0

  friend.click("Fresh night")
  friend.click("Give up")
  expect friend.is_visible("Night 2") and chain(friend) == "LEAK"
}

test "someone who's never played gets the very night that was made" {
  tab = open_tab("/")
  wish_for(tab, "dentist", category: "the body", is_long: true)
  friend = open_tab(copy_a_link(tab), browser: "friend")
  friend.click("Play this night")
  expect friend.texts(css("main")) == tab.texts(css("main")) and chain(friend) == "DENTIST"
}

test "a link that's damaged or breaks a rule is refused with its reason, and changes nothing" {
  friend = one_step_into_night_2()
  saved = stored_diary(friend)
  fair = mortgage_night()
  for (fragment, reason) in [
    (Text(mortgage_fragment[..mortgage_fragment.size / 2]), "It can’t be read."),
    (fragment_for(OwnNight { ..fair, edition: 99 }), "It needs newer words"),
    (fragment_for(OwnNight { ..fair, plan: Plan { ..fair.plan, nag: "çà" } }), "letters A to Z"),
    (fragment_for(OwnNight { ..fair, category: "banking" }), "isn’t in a category"),
    (fragment_for(OwnNight { ..fair, plan: Plan { ..fair.plan, earlier: [] } }), "two to five"),
    (
      fragment_for(OwnNight { ..fair, plan: Plan { ..fair.plan, earlier: ["lie", "moon"] } }),
      "Its earlier worry MOON is within one link of COMET.",
    ),
    (fragment_for(OwnNight { ..fair, length: :long }), "isn’t as far away as it should be"),
  ] {
    friend.visit("/#{fragment}")
    expect friend.has_text(css(".invitation p"), reason)
      and not friend.is_visible("Play this night")
    friend.click("Back to bed")
    expect chain(friend) == "LEAK LEAD" and stored_diary(friend) == saved
  }
}

test "a link that needs newer words is still there after the reload that it asks for" {
  tab = open_tab("/#{fragment_for(OwnNight { ..mortgage_night(), edition: 99 })}")
  tab.reload()
  expect tab.has_text(css(".invitation"), "Try reloading the page.")
}

test "a link warns before it replaces a diary that can't be read" {
  tab = open_tab("/#{mortgage_fragment}")
  expect not tab.has_text(css(".invitation"), "couldn’t be read")
  store_diary(tab, "damaged")
  expect tab.has_text(css(".invitation"), "Your saved dreams couldn’t be read")
}

test "a double click on a link's button doesn't give up a chain unasked" {
  set_time_limit(120s)
  (width, height) = each((1280, 800), (340, 600))
  friend = one_step_into_night_2()
  friend.resize(width, height)
  friend.visit("/#{mortgage_fragment}")
  box = friend.bounding_box(css(".invitation"))
  expect 0.0 <= box.x and box.x + box.width <= F64(width)
  friend.double_click("Play this night")
  expect chain(friend) == "LEAK LEAD" and friend.is_visible("Give up")
}
