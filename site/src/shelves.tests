// Saved diaries for page tests. Their text is put together here and not by the program, so that it
// can't change when the program's types do.
import test_tabs { BrowserTab, TabStorageArea }

pub data Shelf { area: TabStorageArea, key: Text }

// Where each release has kept the diary.
pub const before_crash_safety = Shelf { area: :local, key: "diary" }
pub const before_own_nights = Shelf { area: :unsent, key: "diary" }
pub const before_bounce_rule = Shelf { area: :unsent, key: "nights" }
pub const todays_shelf = Shelf { area: :unsent, key: "bedtimes" }

pub const earlier_shelves: List<Shelf> = [
  before_crash_safety,
  before_own_nights,
  before_bounce_rule,
]

pub fn stored_diary(tab: BrowserTab, shelf: Shelf = todays_shelf) -> Text? {
  tab.stored(shelf.area, shelf.key)
}

// The page hears of it as another tab's save, unless `is_heard` is false.
pub fn store_diary(
  tab: BrowserTab,
  text: Str?,
  shelf: Shelf = todays_shelf,
  is_heard: Bool = true,
) {
  tab.store(shelf.area, shelf.key, text, is_heard: is_heard)
}

// A made-up night, which is night 1 unless it says otherwise. Its moves are written as in
// "tent:letter back cash:category". It's an own night if it has a length.
pub data SavedNight {
  number: Int = 1,
  edition: Int? = none,
  nag: Text = "rent",
  earlier: List<Text> = ["lie", "roof"],
  dream: Text = "comet",
  moves: Text = "",
  category: Text? = none,
  length: Text? = none,
}

pub fn store_night(tab: BrowserTab, night: SavedNight, shelf: Shelf = todays_shelf) {
  store_diary(tab, diary_of(night), shelf: shelf)
}

fn diary_of(tonight: SavedNight, dreamed: SavedNight? = none) -> Text {
  var fields: List<Text> = [field("tonight", night_text(tonight))]
  if dreamed is some(night) { fields.push(field("dreamed", array([night_text(night)]))) }
  object(fields)
}

// A diary that's some way into night 2, and has the dream RENT → TENT.
pub fn night_2_diary(moves: Str) -> Text {
  diary_of(
    SavedNight { number: 2, nag: "leak", earlier: [], dream: "ocean", moves },
    dreamed: SavedNight { earlier: [], dream: "tent", moves: "tent:rhyme" },
  )
}

fn night_text(night: SavedNight) -> Text {
  var fields: List<Text> = [field("number", "{night.number}")]
  if night.edition is some(edition) { fields.push(field("edition", "{edition}")) }
  fields.push(field("plan", object([
    field("nag", quoted(night.nag)),
    field("earlier", array(night.earlier.map(worry => quoted(worry)))),
    field("dream", quoted(night.dream)),
  ])))

  moves = night.moves.words().list().map(move_text)
  if not moves.is_empty() { fields.push(field("moves", array(moves))) }
  if night.length is some(length) {
    var choices = List<Text>()
    if night.category is some(name) { choices.push(field("category", quoted(name))) }
    choices.push(field("length", quoted(length)))
    fields.push(field("own", object(choices)))
  }

  object(fields)
}

fn move_text(move: Str) -> Text {
  (to, some(kind)) = move.cut(':') else return quoted(move)
  object([field("step", object([field("to", quoted(to)), field("kind", quoted(kind))]))])
}

fn quoted(text: Str) -> Text { "\"{text}\"" }

fn field(name: Str, value: Str) -> Text { "{quoted(name)}:{value}" }

fn array(items: [Text]) -> Text { "[{items.join(",")}]" }

fn object(fields: [Text]) -> Text { "\{{fields.join(",")}}" }

expect night_2_diary("back")
  == `{"tonight":{"number":2,"plan":{"nag":"leak","earlier":[],"dream":"ocean"},"moves":["back"]},`
    + `"dreamed":[{"number":1,"plan":{"nag":"rent","earlier":[],"dream":"tent"},`
    + `"moves":[{"step":{"to":"tent","kind":"rhyme"}}]}]}`

// The mortgage night, as the release that barred bouncing saved it. It has to be read like this for
// good.
const mortgage_diary = `{"tonight":{"number":1,`
  + `"plan":{"nag":"mortgage","earlier":["lie","roof"],"dream":"comet"},`
  + `"own":{"category":"money","length":"ordinary"},"may_bounce":false}}`

// `left` is the numbered night that was left for it.
pub fn store_mortgage_night(tab: BrowserTab, left: Int = 1) {
  store_diary(tab, mortgage_diary.replace(`"number":1`, `"number":` + "{left}"))
}
