// The sleeper's thought bubble, where the game is played.
import icons { Icon }
import ./asking { WordField }
import ./lanes { Lanes }
import ./sleepless { Sleepless }
import ./state
import ./stories { thought_about }
import ./trail { Trail, WaysIn }
import ./wording { changed_position, loud, relation }
import ./worries { JoltCard }

pub view Thinking() {
  <section class="mind" aria-label="The sleeper’s thoughts">
    <Trail/>
    if state.outlook is not :cut_off { <WaysIn/> }
    if state.played.latest is :jolted(jolt) {
      <JoltCard jolt={jolt} key={state.played.jolts.size}/>
    }
    if state.outlook is :cut_off {
      <Sleepless/>
    } else {
      if state.played.latest is :began {
        <p class="premise">"It’s late, and the sleeper can’t stop thinking about"</p>
      }
      <div class="focus" id="focus">
        <button
          class="ghost small"
          class.urged={state.outlook is :dead_end}
          disabled={state.night.chain.is_empty()}
          on.click={state.play(:back)}
        >
          <Icon name={icons.undo_2}/>
          "Step back"
        </button>
        <CurrentWord/>
        <button
          class="ghost small"
          disabled={state.hint is not none or state.outlook is :dead_end}
          on.click={state.play(:count_sheep)}
        >
          <Icon name={icons.lightbulb}/>
          "Count a sheep"
        </button>
      </div>
      <p class="note" role="status">
        {note()}
        if state.played.latest is :began {
          <span class="aim">
            " Drift from word to word until you reach {loud(state.night.dream)}, never by the same kind of link twice running. A word within one link of a worry will jolt you awake."
          </span>
        }
      </p>
      if state.night.mind.may_bounce {
        <p class="old-rule">
          "Tonight you may go straight back, since this night is older than that rule."
        </p>
      }
      <WordField/>
      <Lanes/>
    }
  </section>
}

// After a change of one letter, that letter stands out.
view CurrentWord() {
  live word = state.night.place().word
  live changed = if state.played.latest is :drifted(from, link) and link.kind == :letter {
    changed_position(from, link.to)
  } else {
    none
  }

  <h2
    class="current"
    class.nag={state.night.chain.is_empty()}
    class.long={@word.size > 7}
    aria-label={@word}
    key={@word}
  >
    for i, letter in loud(@word).bytes key i {
      <span class.letter={@changed == i} style.animation-delay="{i * 50}ms">"{Char(letter)}"</span>
    }
  </h2>
}

fn note() -> Text {
  here = loud(state.night.place().word)
  latest = match state.played.latest {
    :began => Text(thought_about(state.night.start.word) else "")
    :drifted(from, link) => "{here} {relation(state.words, link.to, from, link.kind)} {loud(from)}."
    :jolted(_) => "You lie back down, thinking of {here}."
    :let_go(word) => "You let go of {loud(word)}."
    :counted_sheep => sheep_says()
  }

  if state.outlook is not :dead_end { return latest }
  "{latest} There’s no calm way on from here, so step back."
}

fn sheep_says() -> Text {
  link = state.hint else return "The sheep is lost too."
  "A sheep hops the fence and murmurs, “Try {loud(link.to)}, by {link.kind.name}.”"
}
