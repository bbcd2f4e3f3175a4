// The chain so far, with each link's name, and how far it still is to the dream.
import ./routes { place_at }
import ./state
import ./wording { link_name, loud }

pub view Trail() {
  <ol class="trail" aria-label="The chain so far">
    <li><span class="word nag">{loud(state.night.start.word)}</span></li>
    for i, link in state.night.chain key i {
      from = place_at(state.night.start, state.night.chain, i).word
      <li>
        <span class="join {link.kind.name}">
          {link_name(state.words, from, link.to, link.kind)}
        </span>
        <span class="word">{loud(link.to)}</span>
      </li>
    }
    <li>
      <span class="join ahead">
        if state.outlook is :drifting(route) {
          "{route.size.with_noun("link", "links")} away"
        } else {
          "no way on"
        }
      </span>
      <span class="word goal">{loud(state.night.dream)}</span>
    </li>
  </ol>
}
