import ./helpers { toy_lexicon, via, words_of }

fn route_from(start: Place, goal: Str, worries: List<Text>) -> Text? {
  shortest_route(Mind { lexicon: toy_lexicon(), worries }, start, goal).map(words_of)
}

test "the shorter of two routes is found" {
  expect route_from(Place { word: "rent" }, "moon", ["rent"]) == "tent camp lamp moon"
}

test "a route goes round a worry, and two worries can cut off both" {
  start = Place { word: "rent" }
  expect route_from(start, "moon", ["rent", "lamb"]) == "coin corn horn tune moon"
  expect route_from(start, "moon", ["rent", "lamb", "debt"]) is none
}

test "there's no route to a dream that's itself near a worry" {
  expect route_from(Place { word: "rent" }, "moon", ["rent", "spoon"]) is none
}

test "a route doesn't begin with the kind of link that was just used" {
  expect route_from(Place { word: "lamp", arrived_by: :rhyme }, "moon", []) == "moon"
  expect route_from(Place { word: "fork", arrived_by: :letter }, "moon", []) == "spoon moon"
  expect route_from(Place { word: "fork", arrived_by: :category }, "moon", []) is none
}

test "only the step that leaves a worry may be near it" {
  mind = Mind { lexicon: toy_lexicon(), worries: ["rent"] }
  route = [via(:letter, "tent"), via(:rhyme, "bent")]
  expect mind.calm_steps(Place { word: "rent" }, route) == 1
}
