import ./helpers { toy_lexicon, via, words_of }

const plan = Plan { nag: "rent", earlier: ["lamb"], dream: "moon" }

fn played(moves: List<Move>) -> Game {
  replay(toy_lexicon(), Record { number: 1, plan, moves, may_bounce: false })
}

test "a replay skips the moves that the rules refuse" {
  game = played([
    :back, :step(via(:letter, "moon")), :step(via(:rhyme, "tent")), :step(via(:rhyme, "bent")),
    :step(via(:letter, "rent")),
  ])
  expect words_of(game.night.chain) == "tent" and game.minutes_awake == 3
  expect game.latest == :drifted("rent", via(:rhyme, "tent"))
}

test "steps, sheep and jolts move the clock, but a sheep counts once at each word" {
  game = played([
    :count_sheep,
    :count_sheep,
    :step(via(:rhyme, "tent")),
    :step(via(:category, "camp")),
    :step(via(:rhyme, "lamp")),
    :back,
  ])
  expect (game.sheep, game.jolts.size, game.minutes_awake) == (1, 1, 41)
  expect game.latest == :let_go("tent")
}
