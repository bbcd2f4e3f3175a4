import ./helpers { toy_lexicon, via, words_of }
import ./lexicon { Lexicon }

fn route_from(start: Place, goal: Str, worries: List<Text>) -> Text? {
  shortest_route(Mind { lexicon: toy_lexicon(), worries }, start, goal).map(words_of)
}

test "the shorter of two routes is found" {
  expect route_from(Place { word: "rent" }, "moon", ["rent"]) == "tent camp lamp moon"
}

test "a route goes round a worry, and two worries can cut off both" {
  start = Place { word: "rent" }
  expect route_from(start, "moon", ["rent", "lamb"]) == "coin corn horn tune moon"
  expect route_from(start, "moon", ["rent", "lamb", "debt"]) is none
}

test "there's no route to a dream that's itself near a worry" {
  expect route_from(Place { word: "rent" }, "moon", ["rent", "spoon"]) is none
}

test "a route doesn't begin with the kind of link that was just used" {
  expect route_from(Place { word: "lamp", arrived_by: :rhyme }, "moon", []) == "moon"
  expect route_from(Place { word: "fork", arrived_by: :letter }, "moon", []) == "spoon moon"
  expect route_from(Place { word: "fork", arrived_by: :category }, "moon", []) is none
}

test "only the step that leaves a worry may be near it" {
  mind = Mind { lexicon: toy_lexicon(), worries: ["rent"] }
  route = [via(:letter, "tent"), via(:rhyme, "bent")]
  expect mind.calm_steps(Place { word: "rent" }, route) == 1
}

// CAT is reached by category and has to be left by category, so a route has to come back to it.
fn route_through_cat(more: Str, may_bounce: Bool) -> Text? {
  lexicon = Frozen.of(Lexicon.parse("cat bat", "pets: dog cat\njazz: cat band\n{more}"))
  shortest_route(Mind { lexicon, worries: [], may_bounce }, Place { word: "dog" }, "band")
    .map(words_of)
}

test "a route doesn't go straight back to the word before, unless it may bounce" {
  expect route_through_cat("", may_bounce: true) == "cat bat cat band"
  expect route_through_cat("", may_bounce: false) is none
}

test "a route comes back by a longer way round, even through a word that it could reach sooner" {
  expect route_through_cat("tops: cap bit", may_bounce: false) == "cat cap bit bat cat band"
}

test "a route doesn't begin with the word that was just left" {
  start = Place { word: "lamp", arrived_by: :rhyme, came_from: "camp" }
  expect route_from(start, "tent", []) == "moon tune horn corn coin rent tent"
}
