// Tells a dream as the sleeper might at breakfast, with a sentence for each link.
import ./lexicon { Kind }
import ./night { Night }
import ./wording { category_between, changed_letters, loud }

// There are a few ways to tell each kind of link, and a dream uses them in turn.
table phrasing(kind: Kind, turn: Int) -> Str {
  :letter   | 0 => "$from mislaid its $lost, found $found, and was $to."
  :letter   | 1 => "The $lost in $from curled into $found, and it was $to."
  :letter   | _ => "When I looked again, $from was spelled $to."
  :rhyme    | 0 => "I called out $from, and the echo said $to."
  :rhyme    | 1 => "Someone sang $from so softly that it became $to."
  :rhyme    | _ => "$from rang like a bell, and faded into $to."
  :category | 0 => "Behind $from was a door marked “$category”, and through it came $to."
  :category | 1 => "I followed $from down a road called “$category”, all the way to $to."
  :category | _ => "In a drawer labeled “$category”, $from lay folded up with $to."
}

pub fn tell(night: Night) -> Text {
  words = night.words()
  var story = "It began with {loud(night.start.word)}."
  for i, link in night.chain {
    turn = night.chain[..i].count(earlier => earlier.kind == link.kind) % 3
    sentence =
      phrasing(link.kind, turn).replace("$from", loud(words[i])).replace("$to", loud(link.to))
    story.add(" ")
    story.add(match link.kind {
      :letter => {
        (lost, found) = changed_letters(words[i], link.to)
        sentence.replace("$lost", lost).replace("$found", with_article(found))
      }
      :rhyme => sentence
      :category =>
        sentence.replace("$category", category_between(night.mind.lexicon, words[i], link.to))
    })
  }

  story
}

// The article goes by how the letter's name sounds.
fn with_article(letter: Str) -> Text {
  if "AEFHILMNORSX".contains(letter) { "an {letter}" } else { "a {letter}" }
}

expect with_article("S") == "an S" and with_article("U") == "a U"
