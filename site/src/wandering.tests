// Plays at random, and after every move compares all that the page says with the plain model.
import random
import test_tabs { BrowserTab, css, open_tab }
import ./lexicon { Kind, Lexicon, Link, english, english_with }
import ./model { Model, Screen }
import ./night { Plan }
import ./own { OwnNight }
import ./player { clock, drift_to, lane, says_bouncing_is_allowed, wish_for }
import ./sending { fragment_for }

with test_tabs

// Random play has to come upon each of these, or it would pass without having checked them.
type Sight =
  | several_causes
  | several_connections
  | already_a_worry
  | several_words_lost
  | jolt_in_mid_chain
  | dead_end
  | lost_night
  | won_night

fn read_screen(tab: BrowserTab) -> Screen {
  Screen {
    words: tab.texts(css(".trail .word:not(.goal), .vision .name")),
    link_names: tab.texts(css(".join:not(.ahead), .link-name")),
    names_by_color: Kind.all.map(
      kind => tab.texts(css(".join.{kind.name}, .{kind.name} .link-name"))
    ),
    links_to_go: tab.texts(css(".ahead")),
    worries: tab.texts(css(".worries strong")),
    stirred: tab.texts(css(".stirred strong")),
    blamed: tab.texts(css(".jolt .cause")),
    connections: tab.texts(css(".connection")),
    aftermath: tab.texts(css(".aftermath")),
    note: tab.texts(css(".note")),
    lane_sizes: Kind.all.map(kind => lane(tab, kind).size),
    allows_bouncing: says_bouncing_is_allowed(tab),
    is_lost: tab.is_visible("No sleep tonight"),
    figures: tab.texts(css(".asleep dd")),
    clock: clock(tab),
  }
}

// How a night begins is pinned in dealing.tests, so here it's taken from the page.
fn model_at_bedtime(tab: BrowserTab, lexicon: Frozen<Lexicon>) -> Model {
  [nag, dream] = tab.texts(css(".trail .word")).map(word => word.lower_ascii()) else {
    panic("a night begins with no chain")
  }

  worries = tab.texts(css(".worries strong")).map(word => word.lower_ascii())
  Model { lexicon, nag, dream, worries, note: tab.texts(css(".note")).join("") }
}

fn type_one_of(links: [Link], tab: BrowserTab, edit model: Model, edit rng: random.Rng) {
  link = rng.choice(links) else return
  tab.type("Next word", link.to)
  first = "Drift by {link.kind.name}"
  tab.click(if tab.is_visible(first) { first } else { "or by {link.kind.name}" })
  model.step(link)
}

fn pick_a_word(tab: BrowserTab, edit model: Model, edit rng: random.Rng) {
  kind = Kind.all[rng.below(3)]
  shown = lane(tab, kind).map(word => word.lower_ascii())
  possible = model.choices().filter(link => link.kind == kind).map(link => link.to)
  expect shown.size == min(possible.size, 6) and shown.all(word => possible.has(word))
  more = if possible.size > 6 { "{possible.size - 6} more" } else { "" }
  expect tab.texts(css(".lane.{kind.name} .more")).join("") == more
  to = rng.choice(shown) else return
  tab.click("{to} by {kind.name}")
  model.step(Link { to, kind })
}

fn type_a_refused_word(tab: BrowserTab, model: Model, edit rng: random.Rng) {
  words = model.lexicon.links_from(model.here()).map(link => link.to) + model.worries
  refused = words.filter(word => not model.choices().any(link => link.to == word))
  for word in [rng.choice(refused) else "zzz", "{model.here()}ish"] {
    drift_to(tab, word)
    expect model.refusal(word) == tab.texts(css("#refusal")).join("")
  }
}

fn try_to_bounce(tab: BrowserTab, model: Model) {
  word = model.barred() else return
  drift_to(tab, word)
  expect tab.texts(css("#refusal"))
    == ["You’ve just come from {word.upper_ascii()}. Step back if you want to return to it."]
}

fn follow_a_sheep(tab: BrowserTab, edit model: Model) {
  before = model.links_left() else return
  tab.click("Count a sheep")
  label = tab.attribute(css(".hinted"), "aria-label")
  hint = model.choices().first_where(link => label == "{link.to} by {link.kind.name}")
    else panic("a sheep suggests a step that can be taken")
  model.count_sheep(hint)
  expect read_screen(tab) == model.screen()
  expect model.causes(hint.to).is_empty()
  tab.click(css(".hinted"))
  model.step(hint)
  expect model.links_left() == before - 1
}

fn make_a_move(tab: BrowserTab, edit model: Model, edit rng: random.Rng) {
  traps = model.choices().filter(link => not model.causes(link.to).is_empty())
  calm = model.choices().filter(link => not traps.has(link))

  // A step onto a worry, or one that loses the night, would seldom come up by chance.
  rare = traps.filter(link => model.worries.has(link.to) or model.are_near(link.to, model.dream))
  try_to_bounce(tab, model)
  match rng.below(20) {
    0 => tab.reload()
    1 => type_a_refused_word(tab, model, edit rng)
    2..=3 if not model.chain.is_empty() => {
      tab.click("Step back")
      model.step_back()
    }
    4..=5 if not rare.is_empty() => type_one_of(rare, tab, edit model, edit rng)
    4..=7 => type_one_of(traps, tab, edit model, edit rng)
    8..=10 => type_one_of(calm, tab, edit model, edit rng)
    11..=13 => pick_a_word(tab, edit model, edit rng)
    else => follow_a_sheep(tab, edit model)
  }
}

// Makes up to 25 moves. It gives each screen that the page showed, starting with bedtime's.
fn wander(tab: BrowserTab, edit model: Model, edit rng: random.Rng) -> List<Screen> {
  var screens = List<Screen>()
  loop {
    screen = model.screen()
    expect read_screen(tab) == screen
    screens.push(screen)
    if model.is_won() or screen.is_lost or screens.size > 25 { return screens }
    make_a_move(tab, edit model, edit rng)
  }
}

fn shows(sight: Sight, before: Screen, after: Screen) -> Bool {
  match sight {
    :several_causes => after.connections.size > 1
    :several_connections => after.connections.any(it => it.contains(" and rhymes with "))
    :already_a_worry => after.connections.any(it => it.contains("is already a worry"))
    :several_words_lost => after.words.size < before.words.size - 1
    :jolt_in_mid_chain => not after.connections.is_empty() and after.words.size > 2
    :dead_end => after.links_to_go == ["no way on"] and not after.is_lost
    :lost_night => after.is_lost
    :won_night => not after.figures.is_empty()
  }
}

test "in random play, the page says just what a plain model does" {
  set_time_limit(180s)
  lexicon = Frozen.of(english())
  tab = open_tab("/")
  var rng = random.new(1), unseen: List<Sight> = Sight.all, dreams = List<Text>(), new_worries = 0
  for _ in 0..12 {
    var model = model_at_bedtime(tab, lexicon)
    screens = wander(tab, edit model, edit rng)
    for i in 1..screens.size {
      unseen.retain(sight => not shows(sight, screens[i - 1], screens[i]))
    }

    new_worries += model.worries.size - screens[0].worries.size
    last = screens[screens.size - 1]
    if model.is_won() { dreams.insert(0, last.words.join(" → ")) }
    is_over = model.is_won() or last.is_lost
    tab.click(if is_over { "Start a fresh night" } else { "Fresh night" })
    if not is_over and not model.chain.is_empty() { tab.click("Give up") }
  }

  tab.click("Dream journal")
  expect tab.texts(css(".entry strong")) == dreams
  expect unseen == [] and new_worries >= 10
}

test "in random play of an own night, the page says what the model does with the word in its lists" {
  set_time_limit(180s)
  tab = open_tab("/")
  var rng = random.new(2), jolts = 0
  for (word, category) in [("kids", "people"), ("health", "ailments"), ("bot", "the body")] {
    wish_for(tab, word, category: category, is_long: word == "kids")
    if tab.is_visible("Give up") { tab.click("Give up") }
    var model = model_at_bedtime(tab, Frozen.of(english_with(word, category)))
    expect model.nag == word
    _ = wander(tab, edit model, edit rng)
    jolts += model.jolts
  }

  expect jolts > 0
}

test "in random play of a night whose shortest route could bounce, the page follows its own rule" {
  set_time_limit(180s)
  lexicon = Frozen.of(english())
  plan = Plan { nag: "prairie", earlier: ["vet", "flu", "tooth"], dream: "hammock" }

  // It takes five links with a bounce and six without, so only as an Ordinary night may it bounce.
  may_bounce = each(false, true)
  night = OwnNight { edition: 1, plan, length: if may_bounce { :ordinary } else { :long } }
  tab = open_tab("/#{fragment_for(night)}")
  tab.click("Play this night")
  var model = Model { ..model_at_bedtime(tab, lexicon), may_bounce }, rng = random.new(3)
  expect model.links_left() == if may_bounce { 5 } else { 6 }
  _ = wander(tab, edit model, edit rng)
}
