// Makes up each night from its number, so that it's the same night for everyone.
import random
import ./lexicon { Lexicon, Link }
import ./night { Night, Plan, best_route, can_be_won }
import ./stories { stories }

pub type NightNumber = Int where it >= 1

// This is written out so that the page needn't deal it each time that it opens.
pub const first_plan = Plan { nag: "rent", earlier: ["lie", "roof"], dream: "comet" }

table earlier_worry_count(number: NightNumber) -> Int {
  1..=2 => 2
  3..=5 => 3
  6..=9 => 4
  else  => 5
}

// Each earlier worry is put where it spoils the best route so far, if one can be. Nothing but
// the words and the number can go into a night, since this may use no clock, chance or storage.
pub fn deal(lexicon: Frozen<Lexicon>, number: NightNumber) -> Plan uses nothing {
  claim can_be_won(Night(lexicon, result))

  story = stories[(number - 1) % stories.size]
  var plan = Plan { nag: story.nag, earlier: [], dream: story.dream }
  var route = route_to_spoil(lexicon, plan) else panic("every story has a route")
  var rng = random.new(number)
  var candidates = stories.map(other => other.nag)
  rng.shuffle(edit candidates)

  mind = Night(lexicon, plan).mind
  candidates.retain(word => not mind.is_near(word, plan.nag) and not mind.is_near(word, plan.dream))
  while plan.earlier.size < earlier_worry_count(number) and not candidates.is_empty() {
    invariant can_be_won(Night(lexicon, plan))

    spoiler = candidates.find_where(word => route.any(link => mind.is_near(word, link.to)))
    harder = Plan { ..plan, earlier: plan.earlier + [Text(candidates.remove(spoiler else 0))] }
    route = route_to_spoil(lexicon, harder) else continue
    plan = harder
  }

  plan
}

// This route may bounce, as it could when nights were first dealt, or some of them would change.
// But there's none unless the night can be won without bouncing.
fn route_to_spoil(lexicon: Frozen<Lexicon>, plan: Plan) -> List<Link>? {
  claim if result is not none { can_be_won(Night(lexicon, plan)) }

  route = try best_route(Night(lexicon, plan, may_bounce: true))
  night = Night(lexicon, plan)
  bounces = night.mind.calm_steps(night.start, route) < route.size
  if bounces and best_route(night) is none { none } else { route }
}
