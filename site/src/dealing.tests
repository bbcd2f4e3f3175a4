import ./lexicon { Lexicon, english }

test "the first night is written out as it would be dealt" {
  lexicon = Frozen.of(english())
  expect deal(lexicon, 1) == first_plan
}

test "every story makes a night of at least four links, with its full share of worries" {
  set_time_limit(120s)
  lexicon = Frozen.of(english())
  for number in 1..=2 * stories.size {
    plan = deal(lexicon, number)
    night = Night(lexicon, plan)
    expect best_route(night) is some(route) and route.size >= 4
    expect Set.of(night.mind.worries).size == 1 + earlier_worry_count(number)
    expect night.mind.worries.all(worry => lexicon.knows(worry))
  }
}

test "there's a night for the largest number" {
  expect deal(Frozen.of(english()), Int.max_value()).earlier.size == 5
}

test "a plan that can be won only by bouncing isn't dealt" {
  categories = "one: start hen\npets: pen cat\njazz: cat band"
  plan = Plan { nag: "start", earlier: [], dream: "band" }
  lexicon = Frozen.of(Lexicon.parse("cat bat", categories))
  expect best_route(Night(lexicon, plan, may_bounce: true))?.size == 6
  expect route_to_spoil(lexicon, plan) is none
}
