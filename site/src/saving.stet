// Where the diary is kept, and how the one that an earlier release left is carried over.
import storage
import ./diary { Diary }
import ./editions { Editions }
import ./game { Game, Move }

pub helper saved_diary(editions: Editions) {
  // Each of these stands in for the next until that has been saved, and only the last is written.
  // The diary moved to :unsent because a browser that's killed can lose a minute of :local. Then it
  // took a new key for each thing that older releases would drop if they saved it.
  live before_crash_safety = storage.slot("diary", Diary(editions))
  live before_own_nights = storage.slot("diary", @before_crash_safety.value, area: :unsent)
  live before_bounce_rule = storage.slot("nights", @before_own_nights.value, area: :unsent)
  live current = storage.slot("bedtimes", @before_bounce_rule.value, area: :unsent)

  // It goes by the newest one that's there at all.
  pub live is_unreadable = [
    condition(@current),
    condition(@before_bounce_rule),
    condition(@before_own_nights),
    condition(@before_crash_safety),
  ].first_where(it => it != :missing) == :unreadable

  live is_inherited = @current.found is none
  live carried = carry_over(@current.value, @is_inherited, editions)
  pub live tonight = @carried?.tonight else @current.value.tonight

  pub fn dreams() -> List<Game> { @current.value.dreams(editions) }

  pub fn last_own_dream() -> Text? { @current.value.last_own_dream }

  // The move goes into the newest diary, which another tab may have saved since this one looked.
  pub fn play(move: Move) {
    was_inherited = @is_inherited
    change((diary, known) => {
      if carry_over(diary, was_inherited, known) is some(it) { diary = it }
      diary.play(known, move)
    })
  }

  // A change is made again if another tab saves meanwhile, so it can't read a live value. That's
  // why it's handed a copy of the editions.
  pub fn change<R: Owned>(make_change: pure fn(edit Diary, Editions) -> R) -> R {
    known = copy editions
    @current.change(diary => make_change(edit diary, known))
  }
}

// A diary is carried over only until this release has saved one. After that this gives none, so
// that no move has to copy the journal. It takes a few searches, so it's left out of the slot's
// default, which every load works out.
fn carry_over(diary: Diary, is_inherited: Bool, editions: Editions) -> Diary? {
  if is_inherited { diary.carried_over(editions) } else { none }
}

type Condition = missing | readable | unreadable

fn condition(slot: storage.slot<Diary>) -> Condition {
  if slot.is_unreadable { return :unreadable }
  if slot.found is none { :missing } else { :readable }
}
