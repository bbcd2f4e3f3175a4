import ./lexicon { Kind, Lexicon, Link }
import ./night { Plan }
import ./own { OwnNight }

// A lexicon that's small enough to search by hand. It has two ways from RENT to MOON:
//
//     rent  tent  camp  lamp  moon
//     rent  coin  corn  horn  tune  moon
pub fn toy_lexicon() -> Frozen<Lexicon> {
  rhymes = """
    rent tent bent
    camp lamp
    corn horn
    moon tune spoon
    """
  categories = """
    money: rent coin debt
    camping: tent camp
    light: lamp moon
    music: horn tune
    the kitchen: spoon fork
    sheep: lamb wool
    """
  Frozen.of(Lexicon.parse(rhymes, categories))
}

pub fn via(kind: Kind, word: Str) -> Link { Link { to: word, kind } }

pub fn words_of(route: [Link]) -> Text { route.map(link => link.to).join(" ") }

pub fn mortgage_night() -> OwnNight {
  plan = Plan { nag: "mortgage", earlier: ["lie", "roof"], dream: "comet" }
  OwnNight { edition: 1, plan, category: "money", length: :ordinary }
}

// A link to it, as players have sent them. Never change this: it has to open that night for good.
pub const mortgage_fragment = "night=eyJlZGl0aW9uIjoxLCJwbGFuIjp7Im5hZyI6Im1vcnRnYWdlIiwiZWFy"
  + "bGllciI6WyJsaWUiLCJyb29mIl0sImRyZWFtIjoiY29tZXQifSwi"
  + "Y2F0ZWdvcnkiOiJtb25leSIsImxlbmd0aCI6Im9yZGluYXJ5In0"

// A Long night that was made while a route could bounce, and that can't be won without one.
// Never change this: it has to open that night for good.
pub const bill_fragment = "night=eyJlZGl0aW9uIjoxLCJwbGFuIjp7Im5hZyI6ImJpbGwiLCJlYXJsaWVyIjpb"
  + "ImphaWwiLCJ0ZXh0IiwiZ3JpZWYiLCJkYXRlIiwidmV0Il0sImRy"
  + "ZWFtIjoiaXNsYW5kIn0sImxlbmd0aCI6ImxvbmcifQ"
