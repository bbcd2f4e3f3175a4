// The worries that hang over the bed, and the card that explains a jolt.
import math { tau }
import random
import ./night { Cause, Jolt }
import ./state
import ./wording { listed, loud, relation }

pub view Worries() {
  <section class="worries" aria-labelledby="worries-title">
    <h2 id="worries-title">"Worries to steer clear of"</h2>
    <ul>
      for i, worry in state.night.mind.worries key i {
        <li class.stirred={is_stirred(worry)} class.long={worry.size > 6}>
          <Scribble seed={i}/>
          <div>
            <strong>{loud(worry)}</strong>
            <small>{state.words.categories_of(worry).join(", ")}</small>
          </div>
        </li>
      }
    </ul>
  </section>
}

fn is_stirred(worry: Str) -> Bool {
  :jolted(jolt) = state.played.latest else return false
  jolt.word == worry or jolt.causes.any(cause => cause.worry == worry)
}

view Scribble(seed: Int) {
  <svg class="scribble" viewBox="-24 -24 48 48" aria-hidden="true">
    <path d={tangle(seed)} pathLength="1"/>
  </svg>
}

// One line that loops round and round itself, a little differently each time.
fn tangle(seed: Int) -> Text {
  var rng = random.new(seed), angle = 0.0, path = "M 0 0"
  for _ in 0..17 {
    angle += tau * (0.27 + 0.2 * rng.float())
    path.add(" S {point(angle - 1.0, 27.0)} {point(angle, 7.0 + 12.0 * rng.float())}")
  }

  path
}

fn point(angle: F64, radius: F64) -> Text {
  "{(radius * angle.cos()).to_fixed(1)} {(radius * angle.sin()).to_fixed(1)}"
}

pub view JoltCard(jolt: Jolt) {
  // On a phone, the word that was tapped may be far below this card.
  task come_into_view { Window.scroll_into_view("jolt") }

  <div class="jolt" id="jolt" role="alert">
    <h2>"Jolted awake!"</h2>
    for i, cause in jolt.causes key i { <Connection word={jolt.word} cause={cause}/> }
    <p class="aftermath">{aftermath(jolt)}</p>
  </div>
}

view Connection(word: Str, cause: Cause) {
  <p class="connection" class.long={cause.worry.size > 8}>
    if cause.kinds.is_empty() {
      <strong class="cause">{loud(word)}</strong>
      <span class="wire">" is already a worry"</span>
    } else {
      <strong>{loud(word)}</strong>
      <span class="wire">" {connection(word, cause)} "</span>
      <strong class="cause">{loud(cause.worry)}</strong>
    }
  </p>
}

fn connection(word: Str, cause: Cause) -> Text {
  listed(cause.kinds.map(kind => relation(state.words, word, cause.worry, kind)))
}

fn aftermath(jolt: Jolt) -> Text {
  word = loud(jolt.word)
  if jolt.causes.any(cause => cause.worry == jolt.word) { return "{word} is still a worry." }
  if jolt.lost.is_empty() { return "Now {word} is a worry too." }
  lost = listed(jolt.lost.map(link => loud(link.to)))
  "Now {word} is a worry too, and it shook {lost} off the chain."
}
