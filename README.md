# Drifting Off to Sleep

A word game for bedtime. The sleeper can't stop thinking about RENT, and you lead their mind away to
the night's dream word. Type each next word, or pick one that drifts by. You can change a letter,
find a rhyme, or name something in the same category. When you get there, the whole chain is drawn
as a dream, and kept in a journal in your browser.

It's a page of HTML and SVG, written in Stet. Stet's pages are experimental, and this one has only
been tried in Chromium. It needs Node 22.15 or later to build.

    stet run --watch                    # serves it at http://127.0.0.1:8080
    stet prove --thorough               # proves the claims
    stet test --thorough --scripts      # runs the tests
    stet release                        # writes the site to site/dist

## The rules

- Each step needs a link, and names it. The same kind of link is never used twice running.
- A step to within one link of a worry is a jolt, and that word becomes a worry too. The page shows
  every worry that caused the jolt, and how each is connected to the word.
- If the worries cut off every route, the page says so and offers a fresh night.

The brief left these open, and this is how they were decided.

- The nagging thought is a worry, but not for the step that leaves it, or no night could begin. Each
  night also starts with two to five earlier worries.
- A jolting word doesn't join the chain. The chain is also cut back to before its first word that's
  within one link of the new worry, so a dream never has such a word in it.
- Stepping back is free, so a dead end doesn't lose the night. The night is lost only when there's no
  route even from the nagging thought. A word may be used more than once.
- If two words are linked in several ways, the player chooses which link to use.
- A word that's unknown or unlinked is refused with a reason, and costs nothing.
- The sleeper went to bed at eleven. A step takes 3 minutes, a hint ("Count a sheep") 10 and a jolt 25.
- There are about 2,700 words and 59 categories, written by hand in site/src/words/. The rhymes follow
  an American accent. A real word, rhyme or meaning that isn't listed there doesn't count.
- A night is made from its number, so it's the same for everyone. There are 26 pairs of a nagging
  thought and a dream, which then come round again with the earlier worries dealt afresh.

## What's proved

These hold for any table of links between words.

- Every step of a chain has a link that's in the table, and no two steps running are of one kind.
- No word of a chain is a worry or one link from one, except that the first is linked to the nagging
  thought.
- A step is refused exactly when it has no such link, repeats a kind, stays on its word, or comes after
  the dream. A refused step changes nothing.
- A jolt reports at least one worry. It reports all those that the word was too near, apart from one
  that the step was leaving, and no others. Each comes with exactly its links to the word. The jolt
  makes that word a worry, and takes no more of the chain than it has to.
- A night is called lost only if no route to the dream is left, and no later play could then win it.
  Otherwise there's a route, from the current word or from the start.
- The route behind "3 links away" and the hints is a real one with no jolts, and none is shorter.
- A night that's dealt can be won. That's checked by a search as it's dealt, which panics if the two
  words have no route at all. A test deals each of the 26 pairs.

## What's only tested

- That the table has the right links. A test compares it, for every pair of words, with a plain reading
  of the word lists and of "one letter apart". Nothing checks the lists against a dictionary.
- All that the page shows: the links' names, the jolt's card, the clock, the hints, the dream's picture
  and story, and the journal. Page tests read these back, and one plays at random and predicts each
  jolt from the worries on the page.
- Saving. A night is stored as its moves and replayed through the rules. Tests cover a reload, two
  tabs, full storage, and saved text that's damaged or forged.
- That nights take at least four links, for the first 52, and that the game and the dream fit a phone.

## Where things are

| In site/src/ | What it has |
|-|-|
| lexicon, words/ | The words and their links |
| routes, night, search | The rules, and the search for a route |
| promises | The main rules again, as claims in the brief's own terms |
| stories, dealing | How a night is made |
| game, entry, thoughts | Replaying a night, reading a typed word, and choosing words to offer |
| wording, telling, pictures, layout | What's said and drawn, as plain functions |
| state | The one saved value, and what follows from it |
| app, and the rest | The views, each beside its style sheet |

The page uses Stet's look, icons, dialogs and toasts. It leaves out widgets/combobox, since completing
a word as it's typed would give the answer away, and extra/zoomable, since a dream is laid out again to
fit a phone and has no fine detail.
