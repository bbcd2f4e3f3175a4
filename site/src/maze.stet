// The links of one night as numbers, for trying hundreds of sets of worries in a moment. Nothing
// here is proved, so whatever it finds is checked by search.stet before it's played.
import ./lexicon { Kind, Lexicon }

pub type Maze {
  words: List<Text>,
  numbers: Map<Text, Int>,
  start: Int,
  // For each word and then each kind of link, the words that it leads to. A position is an "exit".
  exits: List<List<Int>>,
}

const kinds = Kind.all.size

pub fn Maze.new(lexicon: Lexicon, nag: Str) -> Maze {
  words = lexicon.words()
  var numbers = Map<Text, Int>()
  for number, word in words { numbers[word] = number }

  var exits = List.filled(words.size * kinds, List<Int>())
  for number, word in words {
    for link in lexicon.links_from(word) {
      exits[number * kinds + Int(link.kind)].push(number_of(numbers, link.to))
    }
  }

  Maze { start: number_of(numbers, nag), words, numbers, exits }
}

fn number_of(numbers: Map<Text, Int>, word: Str) -> Int {
  numbers.get(word) else panic("a maze is only asked about words that are known")
}

// A route that has come to an exit. The first can go on to any word but the one that it came from,
// so a spare, which came from another, is needed for that word alone.
data Visit { exit: Int, is_spare: Bool = false, earlier: Int? = none }

// The words of a shortest route to the dream, last first, when there are these earlier worries.
pub fn Maze.route(self, dream: Str, earlier: [Text]) -> List<Text>? {
  goal = number_of(@numbers, dream)
  var is_closed = List.filled(@words.size, false)
  for worry in earlier { @mark_around(number_of(@numbers, worry), edit is_closed) }

  var first_from: List<Int?> = List.filled(@exits.size, none)
  var has_spare = List.filled(@exits.size, false)
  var visits = List.filled_by(kinds, kind => Visit { exit: @start * kinds + kind }), at = 0
  while at < visits.size {
    // The nagging thought is a worry too, once it's been left.
    if at == kinds { @mark_around(@start, edit is_closed) }

    exit = visits[at].exit
    is_spare = visits[at].is_spare
    barred = first_from[exit]
    here = exit / kinds
    for word in @exits[exit] {
      if (barred == word) != is_spare or is_closed[word] { continue }
      if word == goal { return [Text(dream)] + @words_before(at, visits) }
      for onward in word * kinds..(word + 1) * kinds {
        if has_spare[onward] or onward % kinds == exit % kinds { continue }
        if first_from[onward] is none {
          first_from[onward] = here
          visits.push(Visit { exit: onward, earlier: at })
        } else if first_from[onward] != here {
          has_spare[onward] = true
          visits.push(Visit { exit: onward, is_spare: true, earlier: at })
        }
      }
    }

    at += 1
  }

  none
}

// The worries that are within one link of any of these words.
pub fn Maze.those_near(self, worries: [Text], words: [Text]) -> List<Text> {
  var is_near = List.filled(@words.size, false)
  for word in words { @mark_around(number_of(@numbers, word), edit is_near) }

  worries.filter(worry => is_near[number_of(@numbers, worry)])
}

// Marks a word, and all that are one link from it.
fn Maze.mark_around(self, word: Int, edit marks: [Bool]) {
  marks[word] = true
  for exit in word * kinds..(word + 1) * kinds {
    for other in @exits[exit] { marks[other] = true }
  }
}

fn Maze.words_before(self, last: Int, visits: [Visit]) -> List<Text> {
  var words = List<Text>(), at = last
  while visits[at].earlier is some(earlier) {
    words.push(@words[visits[at].exit / kinds])
    at = earlier
  }

  words
}
