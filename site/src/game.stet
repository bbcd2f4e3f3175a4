// A night is kept as the moves that were made in it, and is played through the rules again when
// it's needed. So no saved text, however it was changed, can give a chain that breaks them.
import json { Json }
import ./dealing { NightNumber }
import ./lexicon { Lexicon, Link }
import ./night { Jolt, Night, Plan }

pub type Move = step(Link) | back | count_sheep
pub Move is Json

pub data Record is Json { number: NightNumber, plan: Plan, moves: List<Move> = [] }

pub type Event =
  | began
  | drifted(from: Text, link: Link)
  | jolted(Jolt)
  | let_go(word: Text)
  | counted_sheep

const minutes_for_step = 3
const minutes_for_sheep = 10
const minutes_for_jolt = 25

pub data Game {
  number: NightNumber,
  night: Night,
  latest: Event = :began,
  jolts: List<Jolt> = [],
  sheep: Int = 0,
  minutes_awake: Int = 0,
}

pub fn replay(lexicon: Frozen<Lexicon>, record: Record) -> Game {
  var game = Game { number: record.number, night: Night(lexicon, record.plan) }
  for move in record.moves {
    match move {
      :step(link) => game.step(link)
      :back => game.step_back()
      :count_sheep => game.count_sheep()
    }
  }

  game
}

fn Game.step(edit self, link: Link) {
  from = @night.place().word
  match @night.step(link) {
    :refused => {}
    :drifted(taken) => {
      @latest = :drifted(from, taken)
      @minutes_awake += minutes_for_step
    }
    :jolted(jolt) => {
      @latest = :jolted(jolt)
      @jolts.push(jolt)
      @minutes_awake += minutes_for_jolt
    }
  }
}

fn Game.step_back(edit self) {
  word = @night.place().word
  if @night.step_back() { @latest = :let_go(word) }
}

// A second sheep at the same word would have nothing new to say.
fn Game.count_sheep(edit self) {
  if @latest is :counted_sheep or @night.is_asleep() { return }
  @latest = :counted_sheep
  @sheep += 1
  @minutes_awake += minutes_for_sheep
}

// What the bedside clock says. The sleeper went to bed at eleven.
pub fn Game.clock(self) -> Text {
  hour = (10 + @minutes_awake / 60) % 12 + 1
  "{hour}:{(@minutes_awake % 60).zero_pad(2)}"
}
