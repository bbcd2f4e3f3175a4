import ./asking { WordField }
import ./state
import ./stories { thought_about }
import ./trail { Trail }
import ./wording { loud, relation }

view Page() {
  <div class="page dark">
    <header class="masthead">
      <h1>"Drifting Off to Sleep"</h1>
      <p class="night-number">"Night {state.played.number}"</p>
    </header>
    <main class="awake">
      <section class="mind" aria-label="The sleeper’s thoughts">
        <Trail/>
        <h2 class="current">{loud(state.night.place().word)}</h2>
        <p class="note" role="status"><Note/></p>
        <WordField/>
      </section>
    </main>
  </div>
}

view Note() {
  match state.played.latest {
    :began => if thought_about(state.night.start.word) is some(thought) { <em>{thought}</em> }
    :drifted(
      from, link,
    ) => "{loud(link.to)} {relation(state.words, link.to, from, link.kind)} {loud(from)}."
    else => ""
  }
}
