// The form where a player makes a night of their own worry.
import widgets/dialog
import ./leaving { leave_tonight_for }
import ./making { Wish }
import ./own { Length, needs_category, problem_with_worry, tidy_worry }
import ./state
import ./wording { loud, worry_complaint }

pub var is_wishing = false

pub fn ask_for_own_night() { @is_wishing = true }

table label(length: Length) -> Str {
  :ordinary => "Ordinary: 4 or 5 links"
  :long     => "Long: 6 links or more"
}

pub view WishForm() {
  var typed = ""
  var picked = ""
  var length = Length.ordinary
  var refusal = ""
  live word = tidy_worry(@typed)
  live asks_category =
    problem_with_worry(@word) is none and needs_category(state.newest_words, @word)

  fn refuse(reason: Str, field: Literal) {
    @refusal = reason
    Window.focus(field)
  }

  action begin() {
    skip if running

    if problem_with_worry(@word) is some(problem) {
      return refuse(worry_complaint(problem), "worry")
    }

    if @asks_category and @picked.is_empty() {
      return refuse("Pick a category for {loud(@word)}.", "worry-category")
    }

    category: Text? = if @asks_category { @picked } else { none }
    night = state.make_own_night(Wish { word: @word, category, length: @length }) else {
      @refusal = "No night that long could be found for {loud(@word)}. Try an Ordinary one."
      return
    }

    if await leave_tonight_for(night) { @is_wishing = false }
  }

  <dialog.Dialog class="wish" aria-labelledby="wish-title" on.close={@is_wishing = false}>
    <h2 id="wish-title">"Your own night"</h2>
    <form on.submit={begin()} on.input={@refusal = ""}>
      <label>
        "Your worry"
        <input
          id="worry"
          aria-describedby="wish-refusal"
          placeholder="One word that’s on your mind"
          autofocus
          autocomplete="off"
          autocapitalize="none"
          spellcheck="false"
          value={edit @typed}
        />
      </label>
      <fieldset>
        <legend>"Length"</legend>
        for choice in Length.all {
          <label>
            <input
              type="radio"
              name="length"
              checked={@length == choice}
              on.change={@length = choice}
            />
            {label(choice)}
          </label>
        }
      </fieldset>
      if @asks_category {
        <div>
          <label>
            "Category"
            <select id="worry-category" aria-describedby="why-category" value={edit @picked}>
              <option value="">"Pick one"</option>
              for name in state.newest_words.categories.map(it => it.name).sorted() {
                <option value={name}>{name}</option>
              }
            </select>
          </label>
          <p id="why-category">"{loud(@word)} is in no category, so give it one for this night."</p>
        </div>
      }
      <p id="wish-refusal" role="status">{@refusal}</p>
      <footer>
        <button type="button" on.click={@is_wishing = false}>"Cancel"</button>
        <button class="primary">"Begin the night"</button>
      </footer>
    </form>
  </dialog.Dialog>
}
