// What the player is told when the page can't go on from what was saved.
import ./state

// A fresh night is the way out if the newer page has been withdrawn.
pub view Outdated() {
  <main class="outdated">
    <h1>"Tonight has newer words"</h1>
    <p>
      "This night was begun in a newer version of the game. Reload the page to carry on with it, or leave it for a fresh night. Your dreams are kept either way."
    </p>
    <button on.click={state.begin_fresh_night(state.played.title)}>"Start a fresh night"</button>
  </main>
}

pub view UnreadableWarning() {
  <p class="alert warning" role="alert">
    "Your saved dreams couldn’t be read. A newer version of the game may have saved them, so try reloading the page. If you play on instead, the journal will go on without them."
  </p>
}
