import ./helpers { toy_lexicon, via }
import ./night { Plan }

expect tidy_next_word("  TeNt\u{a0}") == "tent"

test "a typed word gives the links that can be used, or the reason why there's none" {
  var night = Night(toy_lexicon(), Plan { nag: "rent", earlier: [], dream: "moon" })
  expect links_to(night, "tent") == [via(:letter, "tent"), via(:rhyme, "tent")]
  _ = night.step(via(:category, "coin"))
  expect links_to(night, "corn") == [via(:letter, "corn")]
  expect links_to(night, "debt").is_empty()
  expect ["", "coin", "coil", "moon", "debt", "rent"].map(word => problem_with(night, word))
    == [:blank, :same_word, :unknown, :unlinked, :just_used(:category), :just_left]
}
