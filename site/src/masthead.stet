// The title, and the buttons that are there all night.
import icons { Icon }
import ./help { Help }
import ./invitation { CopyLink }
import ./journal { Journal }
import ./leaving { may_leave_tonight }
import ./state
import ./wishing { ask_for_own_night }
import ./wording { night_name }

pub view Masthead() {
  var shows_help = false
  var shows_journal = false

  <header class="masthead">
    <h1>"Drifting Off to Sleep"</h1>
    <p class="night-number">{night_name(state.played.title)}</p>
    if state.played.title is :own(night) { <CopyLink night={night}/> }
    <nav aria-label="Game">
      <button class="ghost" aria-label="How to play" on.click={@shows_help = true}>
        <Icon name={icons.circle_question_mark}/><span class="wide-only">"How to play"</span>
      </button>
      <button class="ghost" aria-label="Dream journal" on.click={@shows_journal = true}>
        <Icon name={icons.book_open}/><span class="wide-only">"Dream journal"</span>
      </button>
      <button class="ghost" aria-label="Your own night" on.click={ask_for_own_night()}>
        <Icon name={icons.pencil_line}/><span class="wide-only">"Your own night"</span>
      </button>
      <button
        class="ghost"
        aria-label="Fresh night"
        on.click={if event.click_count < 2 { ask_for_fresh_night() }}
      >
        <Icon name={icons.skip_forward}/><span class="wide-only">"Fresh night"</span>
      </button>
    </nav>
  </header>
  if @shows_help { <Help on.close={@shows_help = false}/> }
  if @shows_journal { <Journal on.close={@shows_journal = false}/> }
}

action ask_for_fresh_night() {
  skip if running

  leaving = state.played.title
  if await may_leave_tonight() { state.begin_fresh_night(leaving) }
}
