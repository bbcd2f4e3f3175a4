import ./editions { english_editions }
import ./helpers { mortgage_night, via, words_of }
import ./lexicon { english_with }

fn first_edition() -> Editions {
  Editions { past: [], current: english_editions().lexicon(1) }
}

// In the next edition, BARK is a quarrel like LIE, which is a worry on the first night.
fn with_a_quarrelsome_bark(editions: Editions) -> Editions {
  next = english_with("bark", "quarrels")
  Editions { past: editions.past + [editions.current], current: Frozen.of(next) }
}

fn Diary.go_by_bark(edit self, editions: Editions) {
  for link in [
    via(:category, "bank"), via(:letter, "bark"), via(:rhyme, "dark"), via(:category, "comet"),
  ] {
    @play(editions, :step(link))
  }
}

fn Diary.listed(self, editions: Editions) -> List<Text> {
  @dreams(editions).map(game => words_of(game.night.chain))
}

test "a dream stays in the journal when a new edition would have made it jolt" {
  before = first_edition()
  after = with_a_quarrelsome_bark(before)
  var diary = Diary(before)
  diary.go_by_bark(before)
  expect diary.listed(after) == ["bank bark dark comet"]
  diary.begin(after, fresh_night(after, 2))
  expect diary.listed(after) == ["bank bark dark comet"]

  var newcomer = Diary(after)
  newcomer.go_by_bark(after)
  expect newcomer.listed(after) == []
}

test "a page that doesn't have a night's edition keeps that night for one that does" {
  with_bark = with_a_quarrelsome_bark(first_edition())
  without = Editions {
    past: with_bark.past + [with_bark.current],
    current: first_edition().current,
  }

  var diary = Diary(without)
  diary.go_by_bark(without)
  diary.begin(with_bark, fresh_night(with_bark, 2))
  expect diary.listed(with_bark) == [] and diary.listed(without) == ["bank bark dark comet"]
}

test "a tab that was left open over a new edition shows no dream that's then lost" {
  old_tab = first_edition()
  new_tab = with_a_quarrelsome_bark(old_tab)
  var diary = Diary(new_tab)
  diary.go_by_bark(old_tab)
  expect diary.listed(old_tab) == diary.listed(new_tab)
}

fn Diary.begin_mortgage_night(edit self, editions: Editions) {
  @begin(editions, @own_night(editions, mortgage_night()))
}

test "own nights use up no number, even when they're won" {
  editions = first_edition()
  var diary = Diary(editions)
  expect diary.next_number(editions) == 2
  for _ in 0..2 {
    diary.begin_mortgage_night(editions)
    diary.go_by_bark(editions)
  }

  expect diary.listed(editions).size == 2 and diary.next_number(editions) == 1
}

test "a night that was left isn't given back if its dream is in the journal, from any try" {
  editions = first_edition()
  var diary = Diary(editions)
  diary.go_by_bark(editions)
  if each(false, true) { diary.begin(editions, fresh_night(editions, 1)) }
  diary.begin_mortgage_night(editions)
  expect diary.next_number(editions) == 2

  diary.begin(editions, fresh_night(editions, 2))
  diary.begin_mortgage_night(editions)
  expect diary.next_number(editions) == 2
}

test "the last own night's dream is remembered through a numbered night" {
  editions = first_edition()
  var diary = Diary(editions)
  expect diary.last_own_dream is none
  diary.begin_mortgage_night(editions)
  diary.begin(editions, fresh_night(editions, 2))
  expect diary.last_own_dream == "comet"
}

test "an own night keeps its edition of the words" {
  after = with_a_quarrelsome_bark(first_edition())
  var diary = Diary(after)
  diary.begin_mortgage_night(after)
  diary.go_by_bark(after)
  expect diary.listed(after) == ["bank bark dark comet"]
}
