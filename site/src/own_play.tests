// An own night on the page, once it has begun.
import test_tabs { css, open_tab }
import ./player { chain, clock, drift_to, scene }
import ./shelves { SavedNight, store_mortgage_night, store_night }

with test_tabs

test "the mortgage night is won, told and kept in the journal like any other" {
  tab = open_tab("/")
  store_mortgage_night(tab)
  expect tab.texts(css(".night-number")) == ["Your own night"]
  expect tab.texts(css(".trail span")) == ["MORTGAGE", "4 links away", "COMET"]
  expect tab.texts(css(".worries small")) == ["money", "quarrels", "the house"]
  expect ["letter", "rhyme", "category"].map(kind => tab.count(css(".lane.{kind} .thought")))
    == [0, 0, 6]

  drift_to(tab, "cash case space comet")
  expect tab.texts(css(".asleep h2")) == ["Asleep at 11:12, dreaming of COMET"]
  expect tab.texts(css(".verdict")) == ["There was no shorter way."]
  tab.click("Copy the dream")
  story = tab.texts(css(".story")).join("")
  expect story.starts_with("It began with MORTGAGE. Behind MORTGAGE was a door marked “money”,")
  expect tab.copied() == "Drifting Off to Sleep, Your own night: asleep at 11:12.\n{story}"

  tab.click("Start a fresh night")
  tab.reload()
  tab.click("Dream journal")
  expect tab.texts(css(".entry strong")) == ["MORTGAGE → CASH → CASE → SPACE → COMET"]
  expect tab.texts(css(".entry small")) == ["Your own night, asleep at 11:12"]
  tab.click(css(".entry"))
  expect tab.texts(css(".link-name")) == ["money", "letter H → E", "rhyme", "the night sky"]
  expect tab.texts(css(".vision.nag .picture")) == ["💰"]
}

test "a word that was brought jolts like any worry, and its night can be tried again" {
  tab = open_tab("/")
  store_mortgage_night(tab)
  drift_to(tab, "cent")
  tab.type("Next word", "rent")
  tab.click("or by rhyme")
  expect tab.texts(css(".connection")) == ["RENT shares the category “money” with MORTGAGE"]
  expect tab.texts(css(".aftermath"))
    == ["Now RENT is a worry too, and it shook CENT off the chain."]
  expect tab.is_visible("No sleep tonight") and clock(tab) == "6:00"
  expect scene(tab) == "The sleeper is still up at dawn. The clock says 6:00."

  tab.click("Try this night again")
  expect tab.texts(css(".night-number")) == ["Your own night"]
  expect tab.texts(css(".trail span")) == ["MORTGAGE", "4 links away", "COMET"]
  expect tab.texts(css(".worries strong")) == ["MORTGAGE", "LIE", "ROOF"]
}

test "a fresh night after an own one is the one that was left, without the word that was brought" {
  tab = open_tab("/")
  store_mortgage_night(tab)
  tab.type("Next word", "half typed")
  tab.click("Fresh night")
  expect tab.is_visible("Night 1") and chain(tab) == "RENT" and tab.value("Next word") == ""
  drift_to(tab, "mortgage")
  expect tab.has_text(css("#refusal"), "The sleeper doesn’t know “mortgage”.")
}

test "an own night offers the same words, whichever night was left for it" {
  (tab, other) = (open_tab("/"), open_tab("/", browser: "friend"))
  store_mortgage_night(tab, left: 1)
  store_mortgage_night(other, left: 7)
  expect tab.texts(css(".thought span")) == other.texts(css(".thought span"))
}

test "giving up on an own night doesn't throw away the numbered one that it gave back" {
  (tab, other) = (open_tab("/"), open_tab("/"))
  store_mortgage_night(tab)
  drift_to(tab, "cash")
  other.click("Fresh night")
  tab.click("Fresh night")
  tab.click("Give up")
  drift_to(tab, "tent")
  other.click("Give up")
  expect tab.is_visible("Night 1") and chain(tab) == "RENT TENT"
}

test "a saved own night that could never have been made is still shown, and can be left" {
  (nag, category) = each(("çà", "money"), ("", "money"), ("rent", "money"), ("kids", "nowhere"))
  tab = open_tab("/")
  store_night(tab, SavedNight { number: 3, nag, earlier: [], category, length: "long" })
  expect tab.texts(css(".night-number")) == ["Your own night"] and tab.is_visible("Next word")
  tab.click("Fresh night")
  expect tab.is_visible("Night 3") and chain(tab) == "BOSS"
}
