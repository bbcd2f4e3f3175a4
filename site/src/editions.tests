import codec
import sha256 { Sha256 }

// Never change one of these, since players' journals were played with it. If this test fails after
// an edit to the word lists, make that edit a new edition, as editions.stet says, and add its own.
const fingerprints: List<Text> = ["612627cb6caadcf6"]

test "an edition that players have had never changes" {
  editions = english_editions()
  found = List.filled_by(editions.newest(), i => fingerprint(editions.lexicon(i + 1)))
  expect found == fingerprints
}

// It's taken from the finished table, so it also notices a change in how the lists are read.
fn fingerprint(lexicon: Lexicon) -> Text {
  var hash = Sha256()
  for word in lexicon.words().sorted() {
    links = lexicon.links_from(word).map(link => "{link.to} by {link.kind.name}").sorted()
    hash.add("{word} in {lexicon.categories_of(word).join(", ")}: {links.join(", ")}\n")
  }

  codec.hex(hash.digest()[..8])
}
