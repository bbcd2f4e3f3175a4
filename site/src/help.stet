// The rules, and every category with its words.
import icons { Icon }
import widgets/dialog
import ./lanes { icon_of }
import ./lexicon { Kind }
import ./state
import ./wording { instruction }

table example(kind: Kind) -> Str {
  :letter   => "RENT → REST"
  :rhyme    => "REST → GUEST"
  :category => "GUEST → FRIEND"
}

pub view Help(on.close) {
  <dialog.Dialog class="help" aria-labelledby="help-title" on.close={on.close()}>
    <h2 id="help-title" tabindex="-1" autofocus>"How to drift off"</h2>
    <p>
      "Get from the nagging thought to the dream word. Type each next word, or pick one. There are three kinds of link, and you can’t use the same kind twice running. You can’t go straight back to the word that you’ve just come from, except by “Step back”."
      if state.night.mind.may_bounce {
        " Tonight you can, since this night is older than that rule."
      }
    </p>
    <ul class="kinds">
      for kind in Kind.all {
        <li class={kind.name}>
          <Icon name={icon_of(kind)}/><strong>{instruction(kind)}</strong>{example(kind)}
        </li>
      }
    </ul>
    <p>
      "The words and rhymes are fixed lists, and a rhyme goes by a word’s main stress. So VIOLIN rhymes with PIN, but UNICORN doesn’t rhyme with HORN."
    </p>
    <p>
      <strong class="warning-words">"Stay clear of the worries. "</strong>
      "A word that’s one link from a worry jolts you awake, and becomes a worry itself. You fall back along the chain to before the first word that’s too near it. The nagging thought is a worry too, as soon as you’ve left it."
    </p>
    <p>
      "If the worries cut off every route, the night is lost. So take most care near the dream."
    </p>
    <p>
      "Stepping back is free. Counting a sheep gives you a good next word, and costs ten minutes of sleep."
    </p>
    <p>
      <strong>"Your own night "</strong>
      "is made from a worry of yours: one word of 2 to 12 letters. If it’s in no category, you pick one for that night. It’s then linked to the words one letter from it too, but gains no rhymes. An Ordinary night takes 4 or 5 links at best, and a Long one 6 or more. It uses up no night’s number, and “Copy a link” lets a friend play the same night."
    </p>
    <details>
      <summary>"All {state.words.categories.size} categories"</summary>
      <dl>
        for category in state.words.categories key category.name {
          <dt>{category.name}</dt>
          <dd>{category.words.join(", ")}</dd>
        }
      </dl>
    </details>
    <footer><button class="primary" on.click={on.close()}>"Back to bed"</button></footer>
  </dialog.Dialog>
}
