// What page tests do as a player would.
import test_tabs { BrowserTab, css }

pub fn drift_to(tab: BrowserTab, words: Str) {
  for word in words.words() {
    tab.type("Next word", word)
    tab.press_in("Next word", "enter")
  }
}

// The words of the chain, as the page shows them.
pub fn chain(tab: BrowserTab) -> Text { tab.texts(css(".trail .word:not(.goal)")).join(" ") }
