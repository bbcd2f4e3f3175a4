// The title, and the buttons that are there all night.
import icons { Icon }
import widgets/dialog
import ./help { Help }
import ./journal { Journal }
import ./state
import ./wording { night_name }

pub view Masthead() {
  var shows_help = false
  var shows_journal = false

  <header class="masthead">
    <h1>"Drifting Off to Sleep"</h1>
    <p class="night-number">{night_name(state.played.title)}</p>
    <nav aria-label="Game">
      <button class="ghost" aria-label="How to play" on.click={@shows_help = true}>
        <Icon name={icons.circle_question_mark}/><span class="wide-only">"How to play"</span>
      </button>
      <button class="ghost" aria-label="Dream journal" on.click={@shows_journal = true}>
        <Icon name={icons.book_open}/><span class="wide-only">"Dream journal"</span>
      </button>
      <button
        class="ghost"
        aria-label="Fresh night"
        on.click={if event.click_count < 2 { ask_for_fresh_night() }}
      >
        <Icon name={icons.skip_forward}/><span class="wide-only">"Fresh night"</span>
      </button>
    </nav>
  </header>
  if @shows_help { <Help on.close={@shows_help = false}/> }
  if @shows_journal { <Journal on.close={@shows_journal = false}/> }
}

action ask_for_fresh_night() {
  skip if running

  leaving = state.played.title
  is_over = state.outlook is :asleep | :cut_off
  if not is_over and not state.night.chain.is_empty() {
    if not await dialog.confirm(
      "Give up on tonight?",
      detail: "Your chain will be forgotten.",
      accept: "Give up",
      decline: "Keep drifting",
    ) {
      return
    }
  }

  state.begin_fresh_night(leaving)
}
