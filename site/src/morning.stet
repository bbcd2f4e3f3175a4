// The end of a night on which the sleeper got to sleep.
import icons { Icon }
import ./bedroom { Bedroom }
import ./clock { time_asleep }
import ./copying { copy_and_say }
import ./dreamscape { Dreamscape }
import ./game { Game }
import ./lexicon { Link }
import ./night { Night }
import ./state
import ./telling { tell }
import ./wishing { ask_for_own_night }
import ./wording { loud, night_name }

pub view Asleep() {
  live game = state.played

  task show_from_top { Window.scroll_to("top") }

  <main class="asleep" tabindex="-1" autofocus>
    <header>
      <h2>"Asleep at {time_asleep(@game)}, dreaming of " <em>{loud(@game.night.dream)}</em></h2>
      <div class="row">
        <button on.click={copy_dream(@game)}><Icon name={icons.copy_icon}/>"Copy the dream"</button>
        <button on.click={state.begin_same_night()}>"Try this night again"</button>
        <button on.click={ask_for_own_night()}>"Your own night"</button>
        <button class="primary" on.click={state.begin_fresh_night(state.played.title)}>
          "Start a fresh night"
        </button>
      </div>
    </header>
    <Dreamscape game={@game}/>
    <div class="afterword">
      <Bedroom/>
      <p class="story">{tell(@game.night)}</p>
      <div>
        <dl>
          <div><dt>"Links"</dt><dd>{@game.night.chain.size}</dd></div>
          <div><dt>"Jolts"</dt><dd>{@game.jolts.size}</dd></div>
          <div><dt>"Sheep"</dt><dd>{@game.sheep}</dd></div>
        </dl>
        <p class="verdict">{verdict(@game.night, state.best_at_bedtime())}</p>
      </div>
    </div>
  </main>
}

fn verdict(night: Night, best: [Link]) -> Text {
  if night.chain.size <= best.size { return "There was no shorter way." }
  words = [night.start.word] + best.map(link => link.to)
  "It could be done in {best.size.with_noun("link", "links")}: {loud(words.join(" → "))}."
}

action copy_dream(game: Game) {
  skip if running

  name = if game.title is :numbered(number) { "night {number}" } else { night_name(game.title) }
  text = "Drifting Off to Sleep, {name}: asleep at {time_asleep(game)}.\n{tell(game.night)}"
  await copy_and_say(text, "The dream is copied.")
}
