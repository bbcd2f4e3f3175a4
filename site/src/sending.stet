// An own night as the part of an address after its "#", which a browser doesn't send to the site.
// It spells the whole night out, so it doesn't depend on how this release or a later one makes
// nights.
import codec
import json
import ./editions { Editions }
import ./own { Flaw, OwnNight }

const marker = "night="

pub type Offer =
  | nothing  // The address isn't a link to a night.
  | unreadable
  | flawed(Flaw)
  | night(OwnNight)

pub fn fragment_for(night: OwnNight) -> Text { marker + codec.base64_url(json.encode(night)) }

pub fn offer_in(editions: Editions, fragment: Str) -> Offer {
  claim if result is :night(night) { night.flaw(editions) is none }

  // A link may have been cut off anywhere, even in its marker.
  is_link =
    fragment.starts_with(marker) or (not fragment.is_empty() and marker.starts_with(fragment))
  if not is_link { return :nothing }
  night = night_in(fragment) else return :unreadable
  if night.flaw(editions) is some(flaw) { :flawed(flaw) } else { :night(night) }
}

fn night_in(fragment: Str) -> OwnNight? {
  bytes = try codec.from_base64_exact(try fragment.strip_prefix(marker), codec.base64_url_safe)
  json.try_decode<OwnNight>(try bytes.utf8())
}

// A link gives the very night that it was copied from, on any page that has that night's words.
pub proof fn a_link_opens_its_own_night(night: OwnNight, sender: Editions, friend: Editions) {
  require night.flaw(sender) is none and (identical(friend, sender) or friend.extends(sender))
  claim if fragment_for(night) returns fragment and offer_in(friend, fragment) returns offer {
    offer == :night(night)
  }

  claim identical(night.at_bedtime(friend), night.at_bedtime(sender))

  prove friend.has(night.edition)
  prove identical(friend.lexicon(night.edition), sender.lexicon(night.edition))
}
