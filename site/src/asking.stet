// The field where the player types the next word.
import ./entry { links_to, problem_with, tidy_next_word }
import ./lexicon { Link }
import ./state
import ./wording { complaint, loud }

pub view WordField() {
  var typed = ""
  var refusal = ""

  // On a touch screen, the focus would bring up a keyboard over the words to pick from.
  var has_mouse = Window.matches_media("(pointer: fine)")
  live here = state.night.place().word

  // Enter takes the first link, so the one that a sheep has suggested goes first.
  live links = links_to(state.night, tidy_next_word(@typed)).sorted_by(link => state.hint != link)

  fn submit() {
    if @links.first() is some(link) { return state.play(:step(link)) }
    word = tidy_next_word(@typed)
    @refusal = complaint(problem_with(state.night, word), @here, word)
  }

  // The button that calls this is about to go, so the focus goes back to the field.
  fn drift(link: Link) {
    Window.focus("next-word")
    state.play(:step(link))
  }

  task start_afresh {
    restart on state.moves_made

    @typed = ""
    @refusal = ""
  }

  <form class="word-field" on.submit={submit()}>
    <input
      id="next-word"
      aria-label="Next word"
      aria-describedby="refusal"
      placeholder="Type the next word"
      autofocus={@has_mouse}
      maxlength="24"
      autocomplete="off"
      autocapitalize="none"
      spellcheck="false"
      value={edit @typed}
      on.input={@refusal = ""}
    />
    <button class="primary">
      if @links.first() is some(link) { "Drift by {link.kind.name}" } else { "Drift" }
    </button>
    // A word may be linked in several ways, and the one that's used can't be used next.
    for i, link in @links key i {
      if i > 0 {
        <button type="button" on.click={drift(link)}>"or by {link.kind.name}"</button>
      }
    }
    <p id="refusal" role="status">{@refusal}</p>
  </form>
}
