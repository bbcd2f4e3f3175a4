import test_tabs { BrowserTab, css, open_tab }
import ./lexicon { Lexicon, english }
import ./shelves { SavedNight, store_night }

test "the first night is written out as it would be dealt" {
  lexicon = Frozen.of(english())
  expect deal(lexicon, 1) == first_plan
}

test "every story makes a night of at least four links, with its full share of worries" {
  set_time_limit(120s)
  lexicon = Frozen.of(english())
  for number in 1..=2 * stories.size {
    plan = deal(lexicon, number)
    night = Night(lexicon, plan)
    expect best_route(night) is some(route) and route.size >= 4
    expect Set.of(night.mind.worries).size == 1 + earlier_worry_count(number)
    expect night.mind.worries.all(worry => lexicon.knows(worry))
  }
}

test "there's a night for the largest number" {
  expect deal(Frozen.of(english()), Int.max_value()).earlier.size == 5
}

test "a plan that can be won only by bouncing isn't dealt" {
  categories = "one: start hen\npets: pen cat\njazz: cat band"
  plan = Plan { nag: "start", earlier: [], dream: "band" }
  lexicon = Frozen.of(Lexicon.parse("cat bat", categories))
  expect best_route(Night(lexicon, plan, may_bounce: true))?.size == 6
  expect route_to_spoil(lexicon, plan) is none
}

// The nights as players have been dealt them. People compare their dreams by a night's number, so
// a change to the stories, the words, the search or the shuffle mustn't alter one unnoticed.
const dealt = """
  1: rent to comet, after lie roof
  2: leak to ocean, after speech guest
  3: boss to kite, after move rent text
  4: test to wolf, after rent rat news
  5: stove to willow, after leak car bill
  6: flight to island, after tooth date boss debt
  7: text to aurora, after guest rat tax job
  8: speech to unicorn, after test roof debt tooth
  9: bill to galaxy, after leak guest date lie
  10: cough to cherry, after rent tooth news stove rat
  11: lock to acorn, after bill mess tooth job guest
  12: fight to feather, after date stove debt cough age
  13: tax to igloo, after age rat stove flight tooth
  14: tooth to mermaid, after lie boss age fight move
  15: job to clover, after text test flight age bill
  16: rat to wizard, after stove fight roof bill age
  17: mess to glacier, after tax car text bill roof
  18: news to phoenix, after flight cough rat mess test
  19: car to hammock, after tooth rat lock fight age
  20: lie to rainbow, after tooth job roof news flight
  21: roof to fern, after test stove tooth fight text
  22: date to iceberg, after leak fight news flight lie
  23: debt to lotus, after speech job tooth guest boss
  24: move to tulip, after cough tax mess fight news
  25: guest to rocket, after flight tooth date rat roof
  26: age to volcano, after tooth lock rat move news
  27: rent to comet, after fight text age rat tooth
  28: leak to ocean, after age rent move news lock
  29: boss to kite, after move rent debt age cough
  30: test to wolf, after rent news lock tooth fight
  31: stove to willow, after leak car flight rent speech
  32: flight to island, after tooth date boss news age
  33: text to aurora, after guest stove age debt rat
  34: speech to unicorn, after test roof lock news move
  35: bill to galaxy, after flight lie mess text speech
  36: cough to cherry, after text fight stove car test
  37: lock to acorn, after speech mess stove debt rent
  38: fight to feather, after date guest car speech test
  39: tax to igloo, after text news lie rat move
  40: tooth to mermaid, after guest tax speech lie rat
  41: job to clover, after news lie lock bill age
  42: rat to wizard, after age test leak news rent
  43: mess to glacier, after speech roof age fight date
  44: news to phoenix, after car cough mess roof boss
  45: car to hammock, after tooth rat age fight text
  46: lie to rainbow, after tooth mess lock test leak
  47: roof to fern, after test move boss news stove
  48: date to iceberg, after leak text roof fight job
  49: debt to lotus, after age stove speech guest job
  50: move to tulip, after job bill cough debt lie
  51: guest to rocket, after age tooth stove move cough
  52: age to volcano, after tooth news car stove rat
  53: rent to comet, after date lie roof car text
  100: date to iceberg, after leak lie roof fight rat
  1000: fight to feather, after date mess lock speech text
  4294967297: debt to lotus, after news date guest text rat
  9007199254740993: text to aurora, after guest move job roof car
  9223372036854775807: text to aurora, after guest stove bill roof tooth
  """

fn number_of(line: Str) -> Int {
  line.cut(':').0.to_int() else panic("a line starts with its night")
}

test "each night is dealt as it always has been" {
  set_time_limit(120s)
  lexicon = Frozen.of(english())
  for line in dealt.lines() {
    number = number_of(line)
    plan = deal(lexicon, number)
    expect "{number}: {plan.nag} to {plan.dream}, after {plan.earlier.join(" ")}" == line
  }
}

fn night_on_show(tab: BrowserTab) -> Text {
  number = tab.texts(css(".night-number")).join("").replace("Night ", "")
  ends = tab.texts(css(".trail .word")).join(" to ")
  "{number}: {ends}, after {tab.texts(css(".worries strong"))[1..].join(" ")}".lower_ascii()
}

// The test above runs as native code, and this one runs the page's JavaScript.
test "the page deals those same nights, whatever was played before" with test_tabs {
  set_time_limit(120s)
  tab = open_tab("/")
  lines = dealt.lines()
  expect night_on_show(tab) == lines[0]
  for line in lines[1..4] {
    tab.click("Count a sheep")
    tab.click("Fresh night")
    expect night_on_show(tab) == line
  }

  for line in lines[lines.size - 4..] {
    store_night(tab, SavedNight {
      number: number_of(line) - 1,
      nag: "tent",
      earlier: ["moon"],
      dream: "lamp",
    })

    tab.click("Fresh night")
    expect night_on_show(tab) == line
  }
}

test "after the last night that can be counted, the first comes round again" with test_tabs {
  tab = open_tab("/")
  store_night(tab, SavedNight { number: Int.max_value(), nag: "tent", earlier: [], dream: "lamp" })
  expect tab.is_visible("Night 9223372036854775807")
  tab.click("Fresh night")
  expect night_on_show(tab) == dealt.lines()[0]
}
