// What page tests do and read as a player would.
import test_tabs { BrowserTab, css }
import ./lexicon { Kind }
import ./shelves { stored_diary }

pub fn drift_to(tab: BrowserTab, words: Str) {
  for word in words.words() {
    tab.type("Next word", word)
    tab.press_in("Next word", "enter")
  }
}

// The words of the chain, as the page shows them.
pub fn chain(tab: BrowserTab) -> Text { tab.texts(css(".trail .word:not(.goal)")).join(" ") }

pub fn clock(tab: BrowserTab) -> Text { tab.texts(css(".clock")).join("") }

// The words on show in one kind of link's lane.
pub fn lane(tab: BrowserTab, kind: Kind) -> List<Text> {
  tab.texts(css(".lane.{kind.name} .thought span"))
}

pub fn says_bouncing_is_allowed(tab: BrowserTab) -> Bool {
  tab.is_visible("Tonight you may go straight back, since this night is older than that rule.")
}

// Fills in the form for an own night, and sends it.
pub fn wish_for(tab: BrowserTab, worry: Str, category: Str = "", is_long: Bool = false) {
  if tab.count(css(".wish")) == 0 { tab.click(css("nav [aria-label='Your own night']")) }
  tab.type("Your worry", worry)
  if not category.is_empty() { tab.type("Category", category) }
  tab.click(if is_long { "Long: 6 links or more" } else { "Ordinary: 4 or 5 links" })
  tab.click("Begin the night")
}

pub fn follow_the_sheep(tab: BrowserTab) {
  while tab.is_visible("Count a sheep") {
    tab.click("Count a sheep")
    tab.click(css(".hinted"))
  }
}

pub fn help_allows_bouncing(tab: BrowserTab) -> Bool {
  tab.click("How to play")
  allows = tab.has_text(css(".help"), "Tonight you can, since this night is older than that rule.")
  tab.click("Back to bed")
  allows
}

// Types the word before, which has to be refused and to change nothing.
pub fn expect_barred(tab: BrowserTab, typed: Str) {
  before = (chain(tab), clock(tab), tab.texts(css(".worries")), stored_diary(tab))
  tab.type("Next word", typed)
  tab.click("Drift")
  word = typed.trim().upper_ascii()
  expect tab.texts(css("#refusal"))
    == ["You’ve just come from {word}. Step back if you want to return to it."]
  expect (chain(tab), clock(tab), tab.texts(css(".worries")), stored_diary(tab)) == before
}

// How the bedroom is described to a screen reader.
pub fn scene(tab: BrowserTab) -> Text? { tab.attribute(css(".bedroom"), "aria-label") }
