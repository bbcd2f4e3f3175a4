import ./editions { english_editions }
import ./helpers { mortgage_night }

test "a worry is one word of 2 to 12 letters, whatever its case and the spaces round it" {
  expect tidy_worry(" Exam\u{a0}") == "exam"
  for typed in [" Exam ", "ex", "PRESENTATION"] {
    expect problem_with_worry(tidy_worry(typed)) is none
  }

  for (typed, problem) in [
    ("", WordProblem.blank),
    ("  ", :blank),
    ("x", :too_short),
    ("tax bill", :several_words),
    ("401k", :not_letters),
    ("café", :not_letters),
    ("é", :not_letters),
    ("in-laws", :not_letters),
    ("\u{212a}ids", :not_letters),
    ("presentations", :too_long),
    ("responsibility", :too_long),
  ] {
    expect problem_with_worry(tidy_worry(typed)) == problem
  }
}

test "a word needs a category if it has none, whether or not it's known" {
  lexicon = english_editions().current
  expect ["exam", "kids", "health"].map(word => needs_category(lexicon, word))
    == [false, true, true]
}

expect [3, 4, 5, 6].map(links => Length.ordinary.fits(links)) == [false, true, true, false]
expect [5, 6, 99].map(links => Length.long.fits(links)) == [false, true, true]

fn with_plan(nag: Str, earlier: Str, dream: Str) -> OwnNight {
  plan = Plan { nag, earlier: earlier.words().list().map(word => Text(word)), dream }
  OwnNight { ..mortgage_night(), plan }
}

test "the mortgage night has no flaw, and each way of spoiling it is found" {
  editions = english_editions()
  fair = mortgage_night()
  expect fair.flaw(editions) is none
  expect OwnNight { ..with_plan("rent", "lie roof", "comet"), category: none }.flaw(editions)
    is none
  expect with_plan("mortgage", "lie roof boss test news", "comet").flaw(editions) is none

  for (night, flaw) in [
    (OwnNight { ..fair, edition: 2 }, Flaw.newer_words),
    (with_plan("Mortgage", "lie roof", "comet"), Flaw.word(:not_letters)),
    (with_plan("responsibility", "lie roof", "comet"), Flaw.word(:too_long)),
    (OwnNight { ..fair, category: none }, Flaw.category),
    (OwnNight { ..fair, category: "banking" }, Flaw.category),
    (with_plan("rent", "lie roof", "comet"), Flaw.category),
    (with_plan("mortgage", "lie", "comet"), Flaw.earlier_worries),
    (with_plan("mortgage", "lie roof boss test news mess", "comet"), Flaw.earlier_worries),
    (with_plan("mortgage", "lie lie", "comet"), Flaw.earlier_worries),
    (with_plan("mortgage", "lie zzz", "comet"), Flaw.earlier_worries),
    (with_plan("mortgage", "lie moon", "comet"), Flaw.too_near("moon", "comet")),
    (with_plan("mortgage", "lie comet", "comet"), Flaw.too_near("comet", "comet")),
    (with_plan("mortgage", "debt roof", "comet"), Flaw.too_near("debt", "mortgage")),
    (with_plan("boas", "boss roof", "comet"), Flaw.too_near("boss", "boas")),
    (OwnNight { ..fair, length: :long }, Flaw.length),
    (with_plan("mortgage", "lie roof", "space"), Flaw.length),
    (with_plan("mortgage", "lie roof", "mortgage"), Flaw.length),
    (with_plan("mortgage", "lie roof", "zzz"), Flaw.length),
  ] {
    expect night.flaw(editions) == flaw
  }
}
