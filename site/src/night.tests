import ./helpers { toy_lexicon, via, words_of }

fn toy_night(earlier: List<Text> = []) -> Night {
  Night(toy_lexicon(), Plan { nag: "rent", earlier, dream: "moon" })
}

fn Night.drift(edit self, route: [Link]) {
  for link in route { expect @step(link) == :drifted(link) }
}

test "a calm chain reaches the dream, and then nothing changes it" {
  var night = toy_night()
  night.drift([via(:rhyme, "tent"), via(:category, "camp"), via(:letter, "lamp")])
  expect night.outlook() == :drifting([via(:category, "moon")])
  night.drift([via(:category, "moon")])
  expect night.outlook() == :asleep
  expect night.step(via(:rhyme, "tune")) == :refused and not night.step_back()
}

test "a step is refused if its link isn't real, or is of the kind just used" {
  var night = toy_night()
  expect night.step(via(:category, "tent")) == :refused
  expect night.step(via(:rhyme, "rent")) == :refused
  night.drift([via(:letter, "tent")])
  expect night.step(via(:letter, "bent")) == :refused
  expect night.mind.worries == ["rent"]
}

test "a jolt names its worry, makes a new one, and shakes loose what's too near that" {
  var night = toy_night(earlier: ["lamb"])
  night.drift([via(:rhyme, "tent"), via(:category, "camp")])
  expect night.step(via(:rhyme, "lamp")) == :jolted(Jolt {
    word: "lamp",
    causes: [Cause { worry: "lamb", kinds: [:letter] }],
    lost: [via(:category, "camp")],
  })

  expect night.mind.worries == ["rent", "lamb", "lamp"] and words_of(night.chain) == "tent"
}

test "a jolt names every worry that caused it, and a word is a worry only once" {
  var night = toy_night(earlier: ["bent"])
  expect night.step(via(:rhyme, "tent")) is :jolted(first)
    and first.causes == [Cause { worry: "bent", kinds: [:letter, :rhyme] }]
  expect night.step(via(:rhyme, "tent")) is :jolted(second)
    and second.causes.map(cause => (cause.worry, cause.kinds.size)) == [("bent", 2), ("tent", 0)]
  expect night.mind.worries == ["rent", "bent", "tent"]
}

test "a dead end isn't the end of the night, but a jolt that blocks the last route is" {
  var night = toy_night(earlier: ["lamb"])
  night.drift([via(:rhyme, "tent")])
  expect night.outlook() == :dead_end
  expect night.step_back() and not night.step_back()
  expect night.outlook() is :drifting(route) and route.size == 5

  // LAMP becomes a worry, and it's in the same category as MOON.
  night.drift([via(:rhyme, "tent"), via(:category, "camp")])
  expect night.step(via(:letter, "lamp")) is :jolted(_)
  expect night.outlook() == :cut_off
}
