import test_tabs { css, open_tab }
import ./player { drift_to }

with test_tabs

test "reaching the dream word draws every word and link of the chain" {
  tab = open_tab("/")
  drift_to(tab, "tent camp lamp light fight")
  drift_to(tab, "spark dark")
  expect tab.count(css(".dreamscape")) == 0
  drift_to(tab, "comet")

  expect tab.texts(css(".vision .name")).join(" ") == "RENT TENT CAMP LAMP SPARK DARK COMET"
  expect tab.texts(css(".vision .picture")) == ["💰", "⛺", "🏕️", "💡", "✨", "🌑", "☄️"]
  expect tab.texts(css(".link-name"))
    == ["letter R → T", "camping", "letter C → L", "light", "rhyme", "the night sky"]
  expect tab.texts(css(".passage.letter text")) == ["letter R → T", "letter C → L"]
  expect tab.texts(css(".vision.last .name")) == ["COMET"]
}

test "each ribbon runs from its word to the next, and the picture is redrawn for a phone" {
  tab = open_tab("/")
  tab.resize(1280, 800)
  drift_to(tab, "cash case space comet")
  expect tab.attribute(css(".passage.rhyme .ribbon"), "d")
    == "M 600 112 C 742.5 112 695 237 837.5 237"
  expect tab.attribute(css(".dreamscape > g[transform]", text: "💼CASE"), "transform")
    == "translate(600 112)"
  tab.resize(390, 800)
  expect tab.attribute(css(".dreamscape"), "viewBox") == "0 0 420 890"
}

test "a link's name is halfway along its ribbon, over the night's own landscape" {
  tab = open_tab("/")
  tab.resize(1280, 800)
  tab.click("Fresh night")
  drift_to(tab, "lead said sand ocean")
  name = css(".link-name", text: "rhyme")
  expect tab.attribute(name, "x") == "481.25" and tab.attribute(name, "y") == "179.5"
  expect tab.count(css(".dreamscape .sea")) == 1 and tab.count(css(".constellation")) == 1
}
