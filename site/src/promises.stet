// What a player can count on, in the brief's own terms. These don't use the helpers that the rules
// are written with, so a slip in one of those would show here.
import ./lexicon { Kind, Link }
import ./night { Night }

// Every step of a chain names a link that really joins its two words.
pub proof fn steps_name_real_links(night: Night) {
  claim every i, link in night.chain {
    night.mind.lexicon.links_from(if i == 0 { night.start.word } else { night.chain[i - 1].to })
      .has(link)
  }
}

pub proof fn no_kind_twice_running(night: Night) {
  claim every i in 1..night.chain.size { night.chain[i - 1].kind != night.chain[i].kind }
}

// No word of a chain is a worry or one link from one, but that the first is linked to the nag.
pub proof fn chain_keeps_clear_of_worries(night: Night, i: Int, worry: Text, kind: Kind) {
  require 0 <= i < night.chain.size and night.mind.worries.has(worry)
  claim night.chain[i].to != worry
  claim (i == 0 and worry == night.start.word)
    or not night.mind.lexicon.links_from(worry).has(Link { to: night.chain[i].to, kind })
}

// Nobody is told to give up on a night that they could still have won, however they went on.
pub proof fn cut_off_is_final(now: Night, later: Night) {
  require later.start == now.start and later.dream == now.dream
  require identical(later.mind.lexicon, now.mind.lexicon)
  require every worry in now.mind.worries { later.mind.worries.has(worry) }
  claim if now.outlook() is :cut_off { not later.is_asleep() }
}
