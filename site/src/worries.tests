import test_tabs { css, open_tab }
import ./player { chain, drift_to }

with test_tabs

test "the worries are listed with their categories" {
  tab = open_tab("/")
  expect tab.texts(css(".worries strong")) == ["RENT", "LIE", "ROOF"]
  expect tab.texts(css(".worries small")) == ["money", "quarrels", "the house"]
}

test "a jolt shows its worry and their connection, and adds a worry" {
  tab = open_tab("/")
  drift_to(tab, "tent camp lamp")
  expect tab.count(css(".jolt")) == 0
  drift_to(tab, "light fight")
  expect tab.texts(css(".connection")) == ["FIGHT shares the category “quarrels” with LIE"]
  expect tab.texts(css(".aftermath"))
    == ["Now FIGHT is a worry too, and it shook LIGHT off the chain."]
  expect tab.texts(css(".worries strong")) == ["RENT", "LIE", "ROOF", "FIGHT"]
  expect tab.texts(css(".stirred strong")) == ["LIE", "FIGHT"]
  expect chain(tab) == "RENT TENT CAMP LAMP" and tab.is_focused("Next word")

  tab.reload()
  expect tab.count(css(".jolt")) == 1
  drift_to(tab, "glow")
  expect tab.count(css(".jolt")) == 0 and chain(tab) == "RENT TENT CAMP LAMP GLOW"
}

test "the nagging thought is a worry too, once it's been left" {
  tab = open_tab("/")
  drift_to(tab, "tent bent")
  expect tab.texts(css(".connection")) == ["BENT is one letter from and rhymes with RENT"]
  expect chain(tab) == "RENT"
}

test "a jolt shows each of its causes, even the word itself" {
  tab = open_tab("/")
  drift_to(tab, "rant")
  expect tab.texts(css(".aftermath")) == ["Now RANT is a worry too."]
  drift_to(tab, "rant")
  expect tab.texts(css(".connection"))
    == ["RANT shares the category “quarrels” with LIE", "RANT is already a worry"]
  expect tab.texts(css(".aftermath")) == ["RANT is still a worry."]
  expect tab.texts(css(".worries strong")) == ["RENT", "LIE", "ROOF", "RANT"]
}

test "a jolt shows all three connections, if there are three" {
  tab = open_tab("/")
  drift_to(tab, "tent cent")
  expect tab.texts(css(".connection"))
    == ["CENT is one letter from, rhymes with and shares the category “money” with RENT"]
}
