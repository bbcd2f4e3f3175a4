import test_tabs { css, open_tab }
import ./player { chain, drift_to, lane }

with test_tabs

test "a lane shows six of its words, and the rest when it's asked" {
  tab = open_tab("/")
  expect tab.count(css(".lane.rhyme .thought")) == 6
  tab.click("5 more")
  expect lane(tab, :rhyme).join(" ") == "BENT CENT DENT LENT MEANT SCENT SENT SPENT TENT VENT WENT"
  tab.click("Fewer")
  expect tab.count(css(".lane.rhyme .thought")) == 6
}

test "a click steps by its lane's kind of link, and that lane then rests" {
  tab = open_tab("/")
  tab.click("5 more")
  expect tab.texts(css(".lane.rhyme .thought small")).has("camping")
  tab.click("tent by rhyme")
  expect chain(tab) == "RENT TENT" and tab.texts(css(".join:not(.ahead)")) == ["rhyme"]
  expect tab.count(css(".lane.rhyme .thought")) == 0
  expect tab.texts(css(".resting h3")) == ["Find a rhyme"]
  expect tab.count(css(".lane.letter .thought")) == 6
}

test "a click clears a word that was half typed, and its complaint" {
  tab = open_tab("/")
  drift_to(tab, "te")
  tab.click("5 more")
  tab.click("tent by rhyme")
  expect tab.value("Next word") == "" and tab.texts(css("#refusal")) == [""]
}

test "the dream is among the words shown as soon as it's in reach" {
  tab = open_tab("/")
  drift_to(tab, "bank bark")
  expect tab.texts(css(".ahead")) == ["2 links away"] and tab.count(css(".thought.dream")) == 0
  tab.type("Next word", "dark")
  tab.click("Drift by rhyme")
  expect tab.texts(css(".ahead")) == ["1 link away"]
  expect tab.texts(css(".thought.dream span")) == ["COMET"]
}

test "each sheep points to a word that's one link nearer" {
  tab = open_tab("/")
  for left in ["3 links away", "2 links away", "1 link away"] {
    tab.click("Count a sheep")
    [word] = tab.texts(css(".hinted span")) else panic("one word is hinted")
    expect tab.has_text(css(".note"), "Try {word}, by") and tab.is_disabled("Count a sheep")
    tab.click(css(".hinted"))
    expect tab.texts(css(".ahead")) == [left] and tab.count(css(".hinted")) == 0
  }
}

test "the ways into the dream are listed" {
  tab = open_tab("/")
  expect tab.texts(css(".ways-in dt")) == ["COMET is in “the night sky” with"]
  expect tab.texts(css(".ways-in dd"))
    == ["dark, dusk, earth, galaxy, moon, night, orbit, planet, rocket, sky, space, star, twinkle"]

  tab.click("Fresh night")
  expect tab.texts(css(".ways-in dt")) == ["OCEAN rhymes with", "OCEAN is in “the seaside” with"]
  expect tab.texts(css(".ways-in .rhyme dd")) == ["lotion, motion, notion, potion"]
}

test "a double click takes just one step" {
  tab = open_tab("/")
  tab.resize(1280, 800)
  tab.double_click("cost by category")
  expect chain(tab) == "RENT COST"
}

test "typing a sheep's word takes the link that the sheep meant" {
  tab = open_tab("/")
  drift_to(tab, "bank bark")
  tab.click("Count a sheep")
  expect tab.has_text(css(".note"), "Try DARK, by rhyme.")
  drift_to(tab, "dark")
  expect tab.texts(css(".join:not(.ahead)")) == ["money", "letter N → R", "rhyme"]
}

test "a long lane always shows a word that would jolt, if it has one" {
  tab = open_tab("/")
  drift_to(tab, "tent camp lamp light")

  // Of the words that rhyme with LIGHT, only FIGHT is near a worry.
  expect tab.count(css(".lane.rhyme .thought")) == 6 and tab.is_visible("fight by rhyme")
}
