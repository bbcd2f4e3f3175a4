// What page tests do and read as a player would.
import test_tabs { BrowserTab, css }
import ./lexicon { Kind }

pub fn drift_to(tab: BrowserTab, words: Str) {
  for word in words.words() {
    tab.type("Next word", word)
    tab.press_in("Next word", "enter")
  }
}

// The words of the chain, as the page shows them.
pub fn chain(tab: BrowserTab) -> Text { tab.texts(css(".trail .word:not(.goal)")).join(" ") }

pub fn clock(tab: BrowserTab) -> Text { tab.texts(css(".clock")).join("") }

// The words on show in one kind of link's lane.
pub fn lane(tab: BrowserTab, kind: Kind) -> List<Text> {
  tab.texts(css(".lane.{kind.name} .thought span"))
}

pub fn says_bouncing_is_allowed(tab: BrowserTab) -> Bool {
  tab.is_visible("Tonight you may go straight back, since this night is older than that rule.")
}

// Fills in the form for an own night, and sends it.
pub fn wish_for(tab: BrowserTab, worry: Str, category: Str = "", is_long: Bool = false) {
  if tab.count(css(".wish")) == 0 { tab.click(css("nav [aria-label='Your own night']")) }
  tab.type("Your worry", worry)
  if not category.is_empty() { tab.type("Category", category) }
  tab.click(if is_long { "Long: 6 links or more" } else { "Ordinary: 4 or 5 links" })
  tab.click("Begin the night")
}

pub fn follow_the_sheep(tab: BrowserTab) {
  while tab.is_visible("Count a sheep") {
    tab.click("Count a sheep")
    tab.click(css(".hinted"))
  }
}
