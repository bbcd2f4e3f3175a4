import test_tabs { css, open_tab }
import ./player { chain, drift_to }
import ./shelves { SavedNight, store_diary, store_night, stored_diary }

with test_tabs

test "a jolt that cuts off every route is shown, and a fresh night is offered" {
  tab = open_tab("/")
  drift_to(tab, "fee ski sky")
  expect tab.texts(css(".connection")) == ["SKY rhymes with LIE"]
  expect tab.texts(css(".sleepless p")) == [
    "Your worries have cut off every route to COMET. The dream itself is now within one link of SKY.",
  ]
  expect not tab.is_visible("Next word")

  tab.click("Start a fresh night")
  expect tab.is_visible("Night 2") and chain(tab) == "LEAK" and tab.is_visible("Next word")
  expect tab.count(css(".jolt")) == 0
}

test "a lost night can be tried again, without its new worries" {
  tab = open_tab("/")
  drift_to(tab, "fee ski sky")
  tab.click("Try this night again")
  expect tab.is_visible("Night 1") and chain(tab) == "RENT"
  expect tab.texts(css(".worries strong")) == ["RENT", "LIE", "ROOF"]
}

test "the routes can be cut off while the dream itself is clear" {
  tab = open_tab("/")
  store_night(tab, SavedNight { nag: "wallet", earlier: ["rest"] })
  expect tab.is_visible("Next word")

  // Every link from WALLET is to do with money, which RENT then is too.
  drift_to(tab, "rent")
  expect tab.texts(css(".sleepless p")) == [
    "Your worries have cut off every route to COMET. Each way there passes within one link of a worry.",
  ]
}

test "a dead end only asks for a step back" {
  tab = open_tab("/")
  expect tab.is_disabled("Step back")
  drift_to(tab, "wallet")
  expect tab.has_text(css(".note"), "There’s no calm way on from here, so step back.")
  expect tab.count(css(".sleepless")) == 0 and tab.texts(css(".ahead")) == ["no way on"]
  tab.click("Step back")
  expect tab.texts(css(".note")) == ["You let go of WALLET."] and chain(tab) == "RENT"
}

test "a sheep that's counted at a dead end, by a tab that's behind, is lost too" {
  tab = open_tab("/")
  drift_to(tab, "wallet")
  tab.click("Step back")
  behind = stored_diary(tab)
  drift_to(tab, "wallet")
  ahead = stored_diary(tab)
  store_diary(tab, behind)
  store_diary(tab, ahead, is_heard: false)
  tab.click("Count a sheep")
  expect chain(tab) == "RENT WALLET"
  expect tab.texts(css(".note"))
    == ["The sheep is lost too. There’s no calm way on from here, so step back."]
}

test "a lost night names each worry that's near the dream, and is given up without a question" {
  tab = open_tab("/")
  store_night(tab, SavedNight { earlier: ["moon", "lie", "star"], moves: "tent:rhyme" })
  expect chain(tab) == "RENT TENT"
  expect tab.has_text(
    css(".sleepless p"),
    "The dream itself is now within one link of MOON and STAR.",
  )
  tab.click("Fresh night")
  expect tab.is_visible("Night 2")
}
