import ./lexicon { english }

test "the first night is written out as it would be dealt" {
  lexicon = Frozen.of(english())
  expect deal(lexicon, 1) == first_plan
}

test "every story makes a night of at least four links, with its full share of worries" {
  set_time_limit(120s)
  lexicon = Frozen.of(english())
  for number in 1..=2 * stories.size {
    plan = deal(lexicon, number)
    night = Night(lexicon, plan)
    expect best_route(night) is some(route) and route.size >= 4
    expect Set.of(night.mind.worries).size == 1 + earlier_worry_count(number)
    expect night.mind.worries.all(worry => lexicon.knows(worry))
  }
}

test "there's a night for the largest number" {
  expect deal(Frozen.of(english()), Int.max_value()).earlier.size == 5
}
