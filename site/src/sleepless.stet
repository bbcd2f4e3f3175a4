// What the player is told when no route to the dream is left.
import ./state
import ./wishing { ask_for_own_night }
import ./wording { listed, loud }

pub view Sleepless() {
  // The focus isn't put on a button, where a second Enter would end the night before this was read.
  <div class="sleepless" tabindex="-1" autofocus>
    <div role="alert">
      <h2>"No sleep tonight"</h2>
      <p>"Your worries have cut off every route to {loud(state.night.dream)}. {reason()}"</p>
    </div>
    <div class="row">
      <button class="primary" on.click={state.begin_fresh_night(state.played.title)}>
        "Start a fresh night"
      </button>
      <button on.click={state.begin_same_night()}>"Try this night again"</button>
      <button on.click={ask_for_own_night()}>"Your own night"</button>
    </div>
  </div>
}

fn reason() -> Text {
  night = state.night
  near = night.mind.worries.filter(worry => night.mind.is_near(worry, night.dream))
  if near.is_empty() { return "Each way there passes within one link of a worry." }
  "The dream itself is now within one link of {listed(near.map(worry => loud(worry)))}."
}
