// One night's game: the chain so far, the worries, and whether the dream can still be reached.
import json { Json }
import ./lexicon { Kind, Lexicon, Link }
import ./routes { Mind, Place, end_of }
import ./search { leads_to, shortest_route }

// How a night begins. The sleeper starts at `nag`, with `earlier` worries left over from the day.
pub data Plan is Json { nag: Text, earlier: List<Text>, dream: Text }

// A worry that a word came too near. If there's no link, the word is that worry.
pub data Cause { worry: Text, kinds: List<Kind> }

// `lost` is the end of the chain, from the first word that the new worry was too near.
pub data Jolt { word: Text, causes: List<Cause>, lost: List<Link> }

pub type Outcome = refused | drifted(Link) | jolted(Jolt)

pub type Outlook =
  | asleep
  | drifting(List<Link>)  // It holds a shortest route from here to the dream.
  | dead_end              // There's no way on from here, but there's one from further back.
  | cut_off

pub type Night {
  pub readonly start: Place,
  pub readonly dream: Text,
  pub readonly mind: Mind,
  pub readonly chain: List<Link>,
}
  claim @mind.worries.has(@start.word) and @start.arrived_by is none and @start.came_from is none
  claim @mind.is_calm(@start, @chain)

pub fn Night.new(lexicon: Frozen<Lexicon>, plan: Plan, may_bounce: Bool = false) -> Night {
  claim result.start == Place { word: plan.nag } and result.dream == plan.dream
  claim result.chain.is_empty() and result.mind.worries == [plan.nag] + plan.earlier
  claim identical(result.mind.lexicon, lexicon) and result.mind.may_bounce == may_bounce

  mind = Mind { lexicon, worries: [plan.nag] + plan.earlier, may_bounce }
  Night { start: Place { word: plan.nag }, dream: plan.dream, mind, chain: [] }
}

pub fn Night.place(self) -> Place { end_of(@start, @chain) }

// The nagging thought, and then each word of the chain.
pub fn Night.words(self) -> List<Text> { [@start.word] + @chain.map(link => link.to) }

pub fn Night.is_asleep(self) -> Bool { @place().word == @dream }

// It's the same night later on, which may have more worries but never has fewer.
pub spec fn Night.follows(self, earlier: Night) -> Bool {
  @start == earlier.start
    and @dream == earlier.dream
    and identical(@mind.lexicon, earlier.mind.lexicon)
    and @mind.may_bounce == earlier.mind.may_bounce
    and every worry in earlier.mind.worries { @mind.worries.has(worry) }
}

pub fn Night.step(edit self, link: Link) -> Outcome {
  spec before = old self
  spec from = before.place()
  claim (result is :refused) == (before.is_asleep() or not before.mind.allows(from, link))
  claim match result {
    :refused => identical(self, before)
    :drifted(taken) =>
      taken == link and @chain == before.chain + [link] and identical(@mind, before.mind)
    :jolted(jolt) => jolt.word == link.to
      and @chain + jolt.lost == before.chain
      and not jolt.causes.is_empty()
      and are_causes(before.mind, from.word, link.to, jolt.causes)
  }

  // A jolt takes no more of the chain than it has to.
  claim if result is :jolted(jolt) and jolt.lost.first() is some(first) {
    not @mind.is_calm_step(@place(), first)
  }

  // A jolt adds its word to the worries, and nothing else ever changes them.
  claim every word: Text {
    @mind.worries.has(word)
      == (before.mind.worries.has(word) or (result is :jolted(_) and word == link.to))
  }

  claim @start == before.start and @dream == before.dream
  claim identical(@mind.lexicon, before.mind.lexicon) and @mind.may_bounce == before.mind.may_bounce

  if @is_asleep() or not @mind.allows(@place(), link) { return :refused }

  causes = causes_of(@mind, @place().word, link.to)
  if causes.is_empty() {
    @chain.push(link)
    return :drifted(link)
  }

  if not @mind.worries.has(link.to) { @mind.worries.push(link.to) }
  kept = @mind.calm_steps(@start, @chain)
  lost: List<Link> = @chain[kept..]
  @chain.truncate(kept)
  :jolted(Jolt { word: link.to, causes, lost })
}

// The causes are all of the worries that `to` is too near, each with its real links to that word.
spec fn are_causes(mind: Mind, from: Str, to: Str, causes: [Cause]) -> Bool {
  causes.map(cause => cause.worry) == mind.worries.filter(it => it != from and mind.is_near(it, to))
    and every cause in causes {
      (cause.worry == to or not cause.kinds.is_empty()) and every kind: Kind {
        cause.kinds.has(kind) == mind.lexicon.links_from(cause.worry).has(Link { to, kind })
      }
    }
}

fn causes_of(mind: Mind, from: Str, to: Str) -> List<Cause> {
  claim are_causes(mind, from, to, result) and result.is_empty() != mind.is_jolting(from, to)

  near = mind.worries.filter(worry => worry != from and mind.is_near(worry, to))
  near.map(worry => Cause { worry, kinds: mind.lexicon.kinds_between(worry, to) })
}

// Lets go of the last word, unless there's none or the sleeper is already dreaming.
pub fn Night.step_back(edit self) -> Bool {
  claim result == not ((old self).is_asleep() or (old @chain).is_empty())
  claim @chain == (old @chain)[..(old @chain).size - (if result { 1 } else { 0 })]
  claim identical(@mind, old @mind) and @start == old @start and @dream == old @dream

  if @is_asleep() or @chain.is_empty() { return false }
  _ = @chain.pop()
  true
}

pub fn Night.outlook(self) -> Outlook {
  claim (result is :asleep) == @is_asleep()
  spec had_route = any route: List<Link> { leads_to(@mind, @start, route, @dream) }
  claim match result {
    :asleep => true
    :drifting(route) => not route.is_empty() and leads_to(@mind, @place(), route, @dream)
    :dead_end => had_route
    :cut_off => not had_route
  }

  claim every other: List<Link> {
    if not @is_asleep() and leads_to(@mind, @place(), other, @dream) {
      result is :drifting(route) and route.size <= other.size
    }
  }

  if @is_asleep() { return :asleep }
  if shortest_route(@mind, @place(), @dream) is some(route) { return :drifting(route) }
  if shortest_route(@mind, @start, @dream) is none { :cut_off } else { :dead_end }
}

pub spec fn can_be_won(night: Night) -> Bool {
  any route: List<Link> { leads_to(night.mind, night.start, route, night.dream) }
}

// A shortest route from the nagging thought, with the worries as they are now.
pub fn best_route(night: Night) -> List<Link>? {
  shortest_route(night.mind, night.start, night.dream)
}
