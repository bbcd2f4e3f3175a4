# Reviews

The owner has answered the questions in both reviews of 2027-01-09. README.md has what holds today.

## 2027-01-09, at 718ad64: no bug found

All of this was tried on the built site in Chromium, except the sweep of new words.

- Random play of 64 numbered and own nights (1,727 moves, reloads among them), compared after each move
  with a model written afresh from the word lists: chain, worries, each jolt's causes, lanes, links to go,
  hints, clock, win or loss. That took in 126 steps straight back, 30 jolts and 4 lost nights. They always
  agreed, and the journal had all 34 dreams.
- An Ordinary night for 2,891 pairs of a word and a category, mostly the unknown words that have the most
  neighbors by letter. One was found every time.
- Links that are damaged or forged, or opened over a chain, with Escape, Back and Forward on the way.
- A diary saved by the real last release, with a dream that bounced and an unfinished night, then a
  rollback and a return. Two tabs taking turns, a tab brought back by Back, full storage, a diary cut
  short, and a journal of 2,000 own nights, which opens in 0.6 s.
- Double clicks and taps on words that jolt, win or lose, and on the dialogs. A held Enter. Widths from
  320 to 1,920 pixels, with a worry of 12 letters.

### For the owner to decide

README.md names the first two as gaps. Neither loses anything that's saved.

1. **Some old links still allow the bounce, for good, and only "How to play" says so.** Open the link for
   BILL to ISLAND (`bill_fragment` in site/src/helpers.tests), and go by BANK, BACK, PALM, BALM, PALM and
   ISLAND. The step back to PALM is accepted, and the night can't be won without a bounce. A player who
   has learned the new rule sees "6 links away", and nothing on that screen says that the rule is off.
   Should such a night say so where it's played?
2. **Some everyday words are refused.** At RENT, typing RUNT gets "The sleeper doesn’t know “runt”. Short,
   everyday words work best." It costs nothing, but the advice is odd for such a word. Is a second edition
   of the lists wanted?
3. **The clock can run backward.** On night 1, type RANT 18 times, and it says 6:30. Then lose by FEE, SKI
   and SKY, and it says 6:00. That's the rule for a lost night, and few players will be up so long.

At 320 pixels, FLAMINGO and HAMMOCK spill out of their buttons in a lane and touch. Both can be read, and
they fit at 360.

## 2027-01-09, at d2c7d8f: no bug found

This looked where the review above didn't. All but the sweep was on the built site in Chromium.

- Own nights for a third of the known words (892), each with a category if it needed one, checked by the
  tests' plain model. All had two Ordinary nights running with different dreams. 851 had a Long night, and
  only 5 of those gave the same dream again. With the processor slowed four times, the slowest of ten Long
  answers took 1.7 s.
- Upgrades from real builds of the three oldest releases, one through all five in turn, and a rollback to
  the first. Every dream and unfinished chain was kept, apart from play during that rollback, which
  README.md says isn't merged in.
- A second edition of the words, made in a scratch copy by the recipe in editions.stet: an old dream that
  it would have spoiled, an old link whose word it knows, a tab left open, a rollback and a return. The
  journal left out a dream of the newer edition during the rollback, and had it again afterward.
- Killing the browser just after a move, twice running, and between the last release and this one. Nothing
  was lost. With site data blocked, the game plays on and says that it couldn't save.
- Worries such as CONSTRUCTOR, NULL, TO and twelve Ws, each made, sent to a new player and won. Links with
  a query or a stray last character, links opened over another dialog, and copying with no clipboard API.
- Play by keyboard alone, typing ahead of a slow page, Enter and Escape on stacked dialogs, screens only
  256 and 320 pixels high, and a dream of 206 links.

### For the owner to decide

README.md names this as a gap. It costs the player nothing.

1. **Some plain rhymes with a dream word are denied.** Make an own night from HORN, and type UNICORN or
   ACORN. It says "No letter, rhyme or category links HORN to UNICORN." Yet CAROUSEL rhymes with BELL, and
   VIOLIN with PIN, so a player could fairly expect it. If there's a second edition, should it have these?

Cosmetic: on the notice "Your changes couldn't be saved on this device", the "Dismiss" button is nearly
black on dark blue, and hard to read. Block the site's data and take a step to see it.
