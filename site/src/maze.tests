import random
import ./lexicon { english }
import ./night { Night, Plan, best_route }

test "a maze's route is as long as the proved search's, and there's one just when that has one" {
  set_time_limit(120s)
  lexicon = Frozen.of(english())
  words = lexicon.words()
  var rng = random.new(3), lengths = Set<Int?>()
  for _ in 0..12 {
    nag = words[rng.below(words.size)]
    maze = Maze(lexicon, nag)
    for count in 0..10 {
      var earlier = rng.sample(words.filter(word => word != nag), 1 + 2 * count)
      dream = earlier.remove(0)
      proved_length = best_route(Night(lexicon, Plan { nag, earlier, dream }))?.size
      expect maze.route(dream, earlier)?.size == proved_length
      lengths.add(proved_length)
    }
  }

  expect lengths.has(none) and lengths.has(2) and lengths.has(6)
}

test "a maze's route doesn't bounce, though that would be shorter or the only way" {
  lexicon = Frozen.of(english())
  expect Maze(lexicon, "prairie").route("hammock", ["vet", "flu", "tooth"])?.size == 6
  expect Maze(lexicon, "bill").route("island", ["jail", "text", "grief", "date", "vet"]) is none
}
