// The words that drift by, in a lane for each kind of link.
import icons { Drawing, Icon }
import ./lexicon { Kind, Link }
import ./state
import ./thoughts { all_thoughts, handful, linked_words, some_thoughts, wanted_among }
import ./wording { instruction, loud }

pub table icon_of(kind: Kind) -> Drawing {
  :letter   => icons.spell_check
  :rhyme    => icons.audio_waveform
  :category => icons.shapes
}

pub view Lanes() {
  <div class="lanes" tabindex="-1">
    for kind in Kind.all { <Lane kind={kind} key={state.night.place()}/> }
  </div>
}

view Lane(kind: Kind) {
  var shows_all = false
  live is_resting = state.night.place().arrived_by == kind
  live words = all_thoughts(state.night, kind)
  live wanted = wanted_among(@words, state.night, state.hint)

  // An own night offers the same words to everyone, whichever numbered night they left for it.
  live seed = if state.played.title is :numbered(number) { number } else { 0 }
  live shown = if @shows_all {
    @words.sorted()
  } else {
    some_thoughts(linked_words(state.night, kind), @words, @wanted, @seed)
  }

  <section class="lane {kind.name}" class.resting={@is_resting} aria-label={instruction(kind)}>
    <h3><Icon name={icon_of(kind)}/>{instruction(kind)}</h3>
    if @is_resting {
      <p>"Just used, so it rests for a step."</p>
    } else if @words.is_empty() {
      <p>"Nothing comes to mind."</p>
    } else {
      <div class="thoughts">
        for word in @shown { <Thought link={Link { to: word, kind }}/> }
      </div>
    }
    if @words.size > handful {
      <button class="link more" aria-expanded={@shows_all} on.click={@shows_all = not @shows_all}>
        if @shows_all { "Fewer" } else { "{@words.size - handful} more" }
      </button>
    }
  </section>
}

view Thought(link: Link) {
  live categories = state.words.categories_of(link.to).join(", ")

  <button
    class="plain thought"
    class.dream={link.to == state.night.dream}
    class.hinted={state.hint == link}
    aria-label="{link.to} by {link.kind.name}"
    aria-description={@categories}
    on.click={pick(event, link)}
  >
    <span>{loud(link.to)}</span>
    <small>{@categories}</small>
  </button>
}

fn pick(event: PointerEvent, link: Link) {
  // The second half of a double click lands on whichever word has taken the first one's place.
  if event.click_count > 1 { return }

  // On a phone, the lanes reach far below the current word.
  Window.scroll_into_view("focus")
  state.play(:step(link))
}
