// The dreams that the sleeper has had, newest first.
import widgets/dialog
import ./clock { time_asleep }
import ./dreamscape { Dreamscape }
import ./game { Game }
import ./invitation { CopyLink }
import ./pictures { picture_of }
import ./state
import ./telling { tell }
import ./wording { loud, night_name }

pub view Journal(on.close) {
  live dreams = state.dreams()

  <dialog.Dialog class="journal" aria-labelledby="journal-title" on.close={on.close()}>
    <h2 id="journal-title" tabindex="-1" autofocus>"Dream journal"</h2>
    if @dreams.is_empty() {
      <p class="blank">"No dreams yet. Reach a night’s dream word, and it will be kept here."</p>
    }
    for i, game in reverse @dreams key i { <Entry game={game}/> }
    <footer><button class="primary" on.click={on.close()}>"Back to bed"</button></footer>
  </dialog.Dialog>
}

view Entry(game: Game) {
  var is_open = false

  <section>
    <button class="plain entry" aria-expanded={@is_open} on.click={@is_open = not @is_open}>
      <span class="picture" aria-hidden="true">
        {picture_of(game.night.mind.lexicon, game.night.dream) else "💤"}
      </span>
      <span>
        <strong>{loud(game.night.words().join(" → "))}</strong>
        <small>"{night_name(game.title)}, asleep at {time_asleep(game)}"</small>
      </span>
    </button>
    if @is_open {
      <Dreamscape game={game}/>
      <p class="story">{tell(game.night)}</p>
      if game.title is :own(night) { <p class="send"><CopyLink night={night}/></p> }
    }
  </section>
}
