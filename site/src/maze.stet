// The links of one night as numbers, for trying hundreds of sets of worries in a moment. Nothing
// here is proved, so whatever it finds is checked by search.stet before it's played.
import ./lexicon { Kind, Lexicon }

pub type Maze {
  words: List<Text>,
  numbers: Map<Text, Int>,
  start: Int,
  // For each word and then each kind of link, the words that it leads to. A position is an "exit".
  exits: List<List<Int>>,
}

const kinds = Kind.all.size

pub fn Maze.new(lexicon: Lexicon, nag: Str) -> Maze {
  words = lexicon.words()
  var numbers = Map<Text, Int>()
  for number, word in words { numbers[word] = number }

  var exits = List.filled(words.size * kinds, List<Int>())
  for number, word in words {
    for link in lexicon.links_from(word) {
      exits[number * kinds + Int(link.kind)].push(number_of(numbers, link.to))
    }
  }

  Maze { start: number_of(numbers, nag), words, numbers, exits }
}

fn number_of(numbers: Map<Text, Int>, word: Str) -> Int {
  numbers.get(word) else panic("a maze is only asked about words that are known")
}

// The words of a shortest route to the dream, last first, when there are these earlier worries.
pub fn Maze.route(self, dream: Str, earlier: [Text]) -> List<Text>? {
  goal = number_of(@numbers, dream)
  var is_closed = List.filled(@words.size, false)
  for worry in earlier { @mark_around(number_of(@numbers, worry), edit is_closed) }

  var came_by: List<Int?> = List.filled(@exits.size, none)
  var ring = List.filled_by(kinds, kind => @start * kinds + kind)
  while not ring.is_empty() {
    var next = List<Int>()
    for exit in ring {
      for word in @exits[exit] {
        if is_closed[word] { continue }
        if word == goal { return [Text(dream)] + @words_before(exit, came_by) }
        for onward in word * kinds..(word + 1) * kinds {
          if came_by[onward] is none and onward % kinds != exit % kinds {
            came_by[onward] = exit
            next.push(onward)
          }
        }
      }
    }

    // The nagging thought is a worry too, once it's been left.
    @mark_around(@start, edit is_closed)
    ring = next
  }

  none
}

// The worries that are within one link of any of these words.
pub fn Maze.those_near(self, worries: [Text], words: [Text]) -> List<Text> {
  var is_near = List.filled(@words.size, false)
  for word in words { @mark_around(number_of(@numbers, word), edit is_near) }

  worries.filter(worry => is_near[number_of(@numbers, worry)])
}

// Marks a word, and all that are one link from it.
fn Maze.mark_around(self, word: Int, edit marks: [Bool]) {
  marks[word] = true
  for exit in word * kinds..(word + 1) * kinds {
    for other in @exits[exit] { marks[other] = true }
  }
}

fn Maze.words_before(self, last: Int, came_by: [Int?]) -> List<Text> {
  var words = List<Text>(), exit = last
  while came_by[exit] is some(earlier) {
    words.push(@words[exit / kinds])
    exit = earlier
  }

  words
}
