// A slow, plain night, written from README.md, that says what the page ought to show. It shares
// nothing with the game but the table of links, which lexicon.tests checks pair by pair.
import ./lexicon { Kind, Lexicon, Link }

// What the page says about the night. The chain and its links are in the dream once it's won.
pub data Screen {
  words: List<Text>,
  link_names: List<Text>,
  names_by_color: List<List<Text>>,
  links_to_go: List<Text> = [],
  worries: List<Text> = [],
  stirred: List<Text> = [],
  blamed: List<Text> = [],
  connections: List<Text> = [],
  aftermath: List<Text> = [],
  note: List<Text> = [],
  lane_sizes: List<Int> = [0, 0, 0],
  allows_bouncing: Bool = false,
  is_lost: Bool = false,
  figures: List<Text> = [],
  clock: Text,
}

pub data Model {
  lexicon: Frozen<Lexicon>,
  nag: Text,
  dream: Text,
  worries: List<Text>,
  note: Text,
  may_bounce: Bool = false,
  chain: List<Link> = [],
  stirred: List<Text> = [],
  blamed: List<Text> = [],
  connections: List<Text> = [],
  aftermath: List<Text> = [],
  steps: Int = 0,
  jolts: Int = 0,
  sheep: Int = 0,
}

fn Model.words(self) -> List<Text> { [@nag] + @chain.map(link => link.to) }

pub fn Model.here(self) -> Text { @chain.last()?.to else @nag }

pub fn Model.is_won(self) -> Bool { @here() == @dream }

fn Model.kinds_linking(self, word: Str, other: Str) -> List<Kind> {
  Kind.all.filter(kind => @lexicon.links_from(word).has(Link { to: other, kind }))
}

pub fn Model.are_near(self, word: Str, other: Str) -> Bool {
  word == other or not @kinds_linking(word, other).is_empty()
}

// The word that's just before the current one in the chain, which a step can't go to.
pub fn Model.barred(self) -> Text? {
  if @may_bounce { none } else { @words().reversed().get(1) }
}

// The links that can be tried from here, whether or not they jolt.
pub fn Model.choices(self) -> List<Link> {
  @lexicon.links_from(@here())
    .filter(link => link.kind != @chain.last()?.kind and link.to != @barred())
}

// What's said to a word that's typed and can't be tried. The lists have gaps, so a word or a link
// that's missing is put down to what the sleeper knows.
pub fn Model.refusal(self, word: Str) -> Text? {
  if @choices().any(link => link.to == word) { return none }
  if word == @here() { return "You’re already thinking of {loud(word)}." }
  if @barred() == word {
    return "You’ve just come from {loud(word)}. Step back if you want to return to it."
  }

  if not @lexicon.knows(word) {
    return "The sleeper doesn’t know “{word}”. Not every word is in the game, so try another."
  }

  if @kinds_linking(@here(), word) is [kind] {
    return "{loud(word)} would be two {kind.name} links running. Use another kind first."
  }

  "The sleeper knows no letter, rhyme or category that links {loud(@here())} to {loud(word)}."
}

pub fn Model.causes(self, word: Str) -> List<Text> {
  @worries.filter(worry => @are_near(word, worry) and not (@chain.is_empty() and worry == @nag))
}

// How few links lead on from this chain to the dream, with no jolts. It tries every step once, from
// every word that could come before it.
pub fn Model.links_left(self) -> Int? {
  if @is_won() { return 0 }
  near = Set.of(@worries.flat_map(worry => [worry] + @lexicon.links_from(worry).map(it => it.to)))
  var untried = Map<Text, List<Link>>(), count = 1
  var ring = @choices().filter(link => @causes(link.to).is_empty()).map(link => (@here(), link))
  while not ring.is_empty() {
    if ring.any(step => step.1.to == @dream) { return count }
    var next = List<(Text, Link)>()
    for (from, last) in ring {
      if not untried.has(last.to) {
        untried[last.to] = @lexicon.links_from(last.to).filter(link => not near.has(link.to))
      }

      untried[last.to].retain(link => {
        is_allowed = link.kind != last.kind and (@may_bounce or link.to != from)
        if is_allowed { next.push((last.to, link)) }
        not is_allowed
      })
    }

    ring = next
    count += 1
  }

  none
}

pub fn Model.step(edit self, link: Link) {
  word = loud(link.to)
  causes = @causes(link.to)
  if causes.is_empty() {
    @say("{word} {@relation(link.to, @here(), link.kind)} {loud(@here())}.")
    @chain.push(link)
    @steps += 1
    return
  }

  @jolts += 1
  var aftermath = "{word} is still a worry."
  if not @worries.has(link.to) {
    @worries.push(link.to)
    kept = @chain.find_where(earlier => @are_near(earlier.to, link.to)) else @chain.size
    lost = in_a_list(@chain[kept..].map(earlier => loud(earlier.to)))
    @chain.truncate(kept)
    shaken = if lost.is_empty() { "" } else { ", and it shook {lost} off the chain" }
    aftermath = "Now {word} is a worry too{shaken}."
  }

  @say("You lie back down, thinking of {loud(@here())}.")
  @blamed = causes
  @connections = causes.map(worry => "{word} {@connection(link.to, worry)}")
  @aftermath = [aftermath]
  @stirred = @worries.filter(worry => worry == link.to or causes.has(worry))
}

pub fn Model.step_back(edit self) {
  @say("You let go of {loud(@here())}.")
  _ = @chain.pop()
}

// Several words may be as good as each other, so the page says which one it chose.
pub fn Model.count_sheep(edit self, hint: Link) {
  @say("A sheep hops the fence and murmurs, “Try {loud(hint.to)}, by {hint.kind.name}.”")
  @sheep += 1
}

// Each move puts away the last one's jolt.
fn Model.say(edit self, note: Str) {
  @note = note
  @blamed = []
  @connections = []
  @aftermath = []
  @stirred = []
}

pub fn Model.screen(self) -> Screen {
  words = @words()
  links = List.filled_by(@chain.size, i => (@chain[i].kind, @link_name(words[i], @chain[i])))
  minutes = 11 * 60 + 3 * @steps + 10 * @sheep + 25 * @jolts
  var screen = Screen {
    words: words.map(word => loud(word)),
    link_names: links.map(link => link.1),
    names_by_color: Kind.all.map(kind => links.filter(link => link.0 == kind).map(link => link.1)),
    clock: "{(minutes / 60 - 1) % 12 + 1}:{(minutes % 60).zero_pad(2)}",
  }

  if @is_won() {
    return Screen { ..screen, figures: ["{@chain.size}", "{@jolts}", "{@sheep}"] }
  }

  screen.worries = @worries.map(worry => loud(worry))
  screen.stirred = @stirred.map(worry => loud(worry))
  screen.blamed = @blamed.map(worry => loud(worry))
  screen.connections = @connections
  screen.aftermath = @aftermath
  screen.links_to_go = ["no way on"]
  if @links_left() is some(count) {
    screen.links_to_go = [if count == 1 { "1 link away" } else { "{count} links away" }]
    screen.note = [@note]
  } else if (Model { ..self, chain: [] }).links_left() is not none {
    screen.note = ["{@note} There’s no calm way on from here, so step back."]
  } else {
    screen.is_lost = true
    if minutes < (12 + 6) * 60 { screen.clock = "6:00" }
  }

  if not screen.is_lost {
    screen.lane_sizes = Kind.all.map(kind => min(@choices().count(link => link.kind == kind), 6))
  }

  screen.allows_bouncing = @may_bounce and not screen.is_lost
  screen
}

fn Model.link_name(self, from: Str, link: Link) -> Text {
  if link.kind == :rhyme { return "rhyme" }
  if link.kind == :category { return @category(from, link.to) }
  var name = "letter"
  for at, letter in loud(from).bytes {
    changed = loud(link.to)[at]
    if letter != changed { name.add(" {Char(letter)} → {Char(changed)}") }
  }

  name
}

fn Model.connection(self, word: Str, worry: Str) -> Text {
  if word == worry { return "is already a worry" }
  relations = @kinds_linking(word, worry).map(kind => @relation(word, worry, kind))
  "{in_a_list(relations)} {loud(worry)}"
}

fn Model.relation(self, word: Str, other: Str, kind: Kind) -> Text {
  match kind {
    :letter => "is one letter from"
    :rhyme => "rhymes with"
    :category => "shares the category “{@category(word, other)}” with"
  }
}

fn Model.category(self, word: Str, other: Str) -> Text {
  @lexicon.categories.filter(it => it.words.has(word) and it.words.has(other))[0].name
}

fn loud(word: Str) -> Text { word.upper_ascii() }

fn in_a_list(items: [Text]) -> Text {
  var text = ""
  for i, item in items {
    if i > 0 {
      text.add(if i == items.size - 1 { " and " } else { ", " })
    }

    text.add(item)
  }

  text
}
