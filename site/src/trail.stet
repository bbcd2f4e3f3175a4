// The chain so far, with each link's name, and how far it still is to the dream.
import ./lexicon { Kind }
import ./routes { place_at }
import ./state
import ./wording { link_name, listed, loud }

pub view Trail() {
  <ol class="trail" aria-label="The chain so far">
    <li><span class="word nag">{loud(state.night.start.word)}</span></li>
    for i, link in state.night.chain key i {
      from = place_at(state.night.start, state.night.chain, i).word
      <li>
        <span class="join {link.kind.name}">
          {link_name(state.words, from, link.to, link.kind)}
        </span>
        <span class="word">{loud(link.to)}</span>
      </li>
    }
    <li>
      <span class="join ahead">
        if state.outlook is :drifting(route) {
          "{route.size.with_noun("link", "links")} away"
        } else {
          "no way on"
        }
      </span>
      <span class="word goal">{loud(state.night.dream)}</span>
    </li>
  </ol>
}

// The words that the dream is linked to, so that the player has something to aim for.
pub view WaysIn() {
  live dream = state.night.dream

  <dl class="ways-in" aria-label="Ways into the dream">
    for kind in Kind.all {
      words = state.words.links_from(@dream).filter(link => link.kind == kind).map(link => link.to)
      if words.is_empty() { continue }
      <div class={kind.name}>
        <dt>{way_in(kind, @dream)}</dt>
        <dd>{words.sorted().join(", ")}</dd>
      </div>
    }
  </dl>
}

fn way_in(kind: Kind, dream: Str) -> Text {
  match kind {
    :letter => "{loud(dream)} is a letter from"
    :rhyme => "{loud(dream)} rhymes with"
    :category =>
      "{loud(dream)} is in {listed(state.words.categories_of(dream).map(name => "“{name}”"))} with"
  }
}
