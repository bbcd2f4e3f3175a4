# Drifting Off to Sleep

This is a word game for bedtime. The sleeper can't stop thinking about a word such as RENT, and you
lead their mind away, a word at a time, to the night's dream word. When you get there, the whole chain
is drawn as a dream and kept in a journal in your browser. You can also make a night from a worry of
your own, and send it to a friend.

## Running it

The game is a page of HTML and SVG, written in Stet, and building it needs Node 22.15 or later. Stet's
pages are experimental, and this one has only been tried in Chromium.

    stet run --watch                    # serves it at http://127.0.0.1:8080
    stet prove --thorough               # proves the claims
    stet test --thorough --scripts      # runs the tests
    stet release                        # writes the site to site/dist

## Playing a night

Night 1 begins at 11:00 with the nagging thought RENT, and its dream is COMET. The sleeper has two
earlier worries, LIE and ROOF. Type each of these words, and press Enter.

| You type | The page says | The clock |
|-|-|-|
| RANT | Jolted awake! RANT shares the category “quarrels” with LIE | 11:25 |
| CASH | CASH shares the category “money” with RENT. | 11:28 |
| CASE | CASE is one letter from CASH. | 11:31 |
| SPACE | SPACE rhymes with CASE. | 11:34 |
| COMET | Asleep at 11:37, dreaming of COMET | 11:37 |

RANT was too near a worry, so it became one, and you stayed at RENT. The other four words made the
dream. Instead of typing, you can pick a word from the three lanes below the field. If you're stuck,
"Count a sheep" gives a hint, and "Step back" lets go of the last word.

## The rules

### Steps

- Each step needs a link, and the page names it. A link changes one letter, rhymes, or stays in a
  category. If two words are linked in several ways, the player chooses which to use.
- The same kind of link is never used twice running.
- A step can't bounce, which means going straight back to the word before the current one, by any kind
  of link. This goes by the chain as it stands, even after "Step back" or a jolt. So a word that was let
  go of can be used again, and so can one that's reached by a longer way round.
- A word that's unknown, unlinked or against these rules is refused with a reason, and changes nothing.
  The reason about bouncing comes before the one about two links of a kind. Bouncing to the nagging
  thought is refused too, and isn't a jolt.
- The lanes don't offer the word before, or count it among their "more". Barring it takes no other word
  out of them. The longest words may overhang their buttons on a screen 320 pixels wide.

### Worries and losing

- A night begins with the nagging thought and two to five earlier worries. The nagging thought counts as
  a worry for every step but the one that leaves it.
- A step to within one link of a worry is a jolt. The page shows every worry that caused it, and how
  each is connected to the word.
- The jolting word becomes a worry, and doesn't join the chain. The chain is cut back to before its first
  word that's within one link of the new worry.
- A route is a way to the dream that keeps the rules on steps and has no jolt. Hints, "3 links away" and
  an own night's length all go by the shortest one.
- A night is lost only when no route is left even from the nagging thought, so a dead end doesn't lose
  it. The page then says so, and offers a fresh night.

### The clock

- The sleeper goes to bed at eleven. A step takes 3 minutes, a hint 10 and a jolt 25. Stepping back is
  free.
- The clock never goes back during a night. A lost night runs on to 6:00 if it was lost before then, and
  otherwise shows the time at which it was lost. It shows the sunrise either way.

### The words

- The words and rhymes are fixed lists, written by hand, with about 2,700 words and 59 categories. A
  real word, rhyme or meaning that isn't listed doesn't count, and the page puts that down to what the
  sleeper knows.
- A rhyme goes by a word's main stress, in an American accent. So VIOLIN rhymes with PIN, but UNICORN
  doesn't rhyme with HORN.
- A night keeps the edition of the lists that it began with, even in the journal or when it's tried
  again. A fresh night has the newest. A tab that was opened before a night's words came out won't play
  that night, and asks to be reloaded.

### Numbered nights

- A night is made from its number, so it's the same in every release for everyone who has the same
  words. There are 26 pairs of a nagging thought and a dream, which then come round again with the
  earlier worries dealt afresh.
- The numbers only go forward, except that an own night uses none up. A fresh night after one is the
  numbered night that was last left, from its start, or the next if that night's dream is in the journal.

### Your own night

- The player gives one word of 2 to 12 letters from A to Z, ignoring case and surrounding spaces. They
  also choose a length: Ordinary is 4 or 5 links, and Long is 6 or more.
- If the word is in no category, the player picks a built-in one. The word is then in that category, and
  is linked both ways to the words one letter from it, but it gains no rhymes. That changes no other
  night or dream.
- The game picks one of its dream words, and earlier worries that read as worries. None of those is
  within one link of the player's word or of the dream. The night can always be won, and its shortest
  route at bedtime has the chosen length.
- If the game finds no such night, it says so and changes nothing. That may happen only for Long, and for
  at most half of the words that have a category. Either answer takes about two seconds at most.
- The last own night's dream is tried last, whatever its word was, and even after numbered nights. So
  asking twice for one word and length gives different dreams, unless only one can be found.
- Every rule of play applies, and the page says "Your own night" wherever a number would be. Beginning
  one asks before giving up a chain.

### Sending a night

- "Copy a link" is offered for an own night, even in the journal. The link opens the same night for
  everyone, in this release and later ones.
- It has the night and none of the sender's moves. The night is after its "#", so the worry isn't sent to
  the site.
- Opening it shows the worry and the dream, and the night begins only if it's accepted.
- It's refused with a reason if it can't be read, needs newer words, or breaks the rules above on the
  word, nearness or length. Its two to five earlier worries have to be different words that are known.
  They and its dream needn't be ones that the game would pick, so those lists can change.

### The journal and saving

- A night is saved as its moves, in a diary in the browser. A dream that was won must stay in the journal
  as it was played, whatever changes later. Editions cover only the words, so whoever changes a rule of
  play has to keep the old one for the nights that were played by it.
- If storage is full, the page says so, and a reload loses the moves that it couldn't save.
- A damaged diary isn't salvaged, so one move that can't be read costs the whole journal. The page warns
  the player before they go on without it. Its text is kept, but the page can't restore it.
- An earlier release's diary is carried over once, at the first move in this one, and is left as it was.
  What's won in that release afterward, in a tab left open or after a rollback, isn't added.

### Old nights that may bounce

The first releases allowed bouncing. Besides the dreams that were won that way, two kinds of night still
do.

- A night that one of those releases left unfinished is finished by the old rule if it has already
  bounced, or would otherwise be lost. Any other takes the new rule at once, and so does "Try this night
  again".
- An own night that needs a bounce to be won at its length allows them on every try, so that every old
  link still opens. About one Long night in twenty from those releases is like that, and no new one is.

The play screen says that going straight back is allowed exactly when it is, and a dream or a lost night
doesn't have that line. "How to play" says so too in such a night, even once it's over.

## What's proved

The proofs hold for any table of links between words. They're about the rules and not the screen.

- **Steps.** Every chain keeps the rules on links, kinds and bouncing, and keeps clear of the worries. A
  step is refused exactly when it has no such link, repeats a kind, stays on its word, is a barred bounce
  or comes after the dream, and then it changes nothing. Any other step joins the chain or jolts, and the
  page is given that very step or jolt to describe.
- **Typed words and lanes.** The reason that's picked for a refusal is a true one, and a barred bounce
  gets its own. The links that are offered for a word all lead to it. A lane's full list has exactly the
  words that its kind of link allows.
- **Jolts.** A jolt reports at least one worry, and just those that the word was too near, each with
  exactly its links. It makes its word a worry, and cuts the chain just where the rule says.
- **Routes.** A night is called lost only if no route is left, and no later play could then win it.
  Otherwise there's a route from the current word or from the start. The route behind the hints is real,
  none is shorter, and its first link brings the dream exactly one link nearer. A night that was won had
  a route at bedtime, and the shortest is no longer than the player's chain.
- **Moves and the clock.** A replay makes each move once, in order, and no move changes a night that has
  been won. Each move takes its minutes, and stepping back drops just one word. The clock keeps its rule
  for a lost night, even if a tab that's behind makes more moves. It never goes back, for chains and
  routes of up to 2^48 links in all.
- **The journal.** It has just the saved nights that reached their dream, each replayed with its own
  edition if the page has that. Beginning a night loses no dream and repeats none, and an earlier night
  is never changed or removed. A move is added to the diary exactly when the page has that night's
  edition, and no later edition changes how a saved night plays out.
- **Fresh nights.** The first night and every fresh numbered one bar bouncing. An own night keeps the
  number that was last left, and the fresh night after it has the number that the rule gives.
- **Own nights.** A worry is accepted exactly when, once it's trimmed and lowered, it's 2 to 12 letters
  from A to Z. A night that's made has the word, category and length that were asked for. A night that
  brought no word is played with just its edition's words. The link to a night that keeps the rules opens
  that very night with the same words, on this page and on one with later editions.

These rules are checked on every call, and it's the check that's proved.

- An own night, whether made or opened, can be won at its length, and has two to five earlier worries
  that are clear of its word and its dream. One that's made bars bouncing.
- A night that's dealt can be won without bouncing. Dealing panics if its two words have no such route.
- Barring bouncing in an old night doesn't change its chain, jolts or clock, or whether it's won. It isn't
  barred if the night would then be lost, or an own night would no longer have its length.

The compiler also checks that dealing uses no clock, chance or storage, that the page saves only to make a
move or begin a night, and that the types of diaries and links stay readable.

It isn't proved that the search ends, or that nothing panics. A saved night or a link that's forged to
look like an old one may bounce, as an old one may.

## What's only tested

- **What the page shows** is compared with a plain model after every move of random play, in 12 numbered
  nights and some own ones. That covers the chain and its links, the worries, each jolt, the links still
  to go, the time on the clock, the line about bouncing, and winning or losing. It also checks the six
  words on show in a lane. The wording of refusals is compared for every known word and a slip of each.
  The dream's picture and story, and a loss after 6:00, are read back for a few fixed chains.
- **The table of links** is compared with a plain reading of the lists for every pair of words, which
  also shows that links go both ways. The links of a word that's brought are compared for six words. Each
  edition has a fingerprint that mustn't change. Nothing checks the lists against a dictionary.
- **Numbered nights** 1 to 53 and five much later ones are written out in full, and the page itself deals
  eight of them. The first 52, which take in all 26 pairs, need at least four links. Night 1 is written
  out in the code, and only a test says that it's what would be dealt.
- **Finding an own night,** with a dream and worries from the game's lists and not the last one's dream,
  is tested on a sample. By hand, all 1,136 words that have a category had an Ordinary night, as did every
  other known word in every category, and 72 of the 1,136 had no Long one. No test times the answer, and
  the slowest of ten in Chromium took 0.4 s.
- **Reading old links** is tested with three that are written out, one of which needs a bounce. A link
  that's cut off anywhere after its "#" is refused.
- **Saving** is tested with a reload, two tabs, a tab that's behind, full storage, damaged or forged text,
  and earlier releases' diaries. Only these tests show that the diary is really stored, and replayed from
  all its moves. No test kills a browser, which was tried by hand in Chromium.
- **Which nights take the new rule on bouncing** is tested for old diaries, links and second tries.
- **The look** is tested for fitting a phone, even with a worry of 12 letters. test/contrast.mjs tours the
  built site in Chromium, and checks that each button's text has a contrast of at least 4.5 to 1, also
  when it's hovered over or has the focus.

## Changing the words

An edit to rhymes.txt or categories.txt could turn a step of someone's saved dream into a jolt. So it has
to be a new edition, and the tests fail until it is. site/src/editions.stet says how to make one. There's
only one so far. The page reads them all as it opens, so gather edits into few. Links name their edition,
so none can ever be dropped.

## Where things are

| In site/src/ | What it has |
|-|-|
| lexicon, editions, words/ | The words and their links, as they are and as they were |
| routes, night, search | The rules of a step, and the search for a route |
| game, entry, thoughts | Replaying a night, reading a typed word, and choosing words to offer |
| clock | What the bedside clock shows |
| old_rule | Which nights may still bounce |
| promises, clock_promises | The main rules again, as claims in a player's terms |
| stories, dealing | How a numbered night is made |
| own, making, maze, sending | An own night's rules, the quick search that finds one, and its link |
| diary, saving, state | The saved value, where each release has kept it, and what follows from it |
| wording, telling, pictures, layout | What's said and drawn, as plain functions |
| leaving, copying | Asking before a night is given up, and copying to the clipboard |
| app, and the other .stet files | The views, most of them beside a style sheet |
| model.tests, wandering.tests | A plain model of a night, and the random play that's compared with it |
| bouncing.tests, old_diaries.tests, own_play.tests | Tests of subjects that span several modules |
| helpers.tests, player.tests, shelves.tests | What the tests share: samples, using the page, and saved diaries |
| The other .tests files | The tests of the module with the same name |

The page uses Stet's look, icons, dialogs and toasts. It leaves out widgets/combobox, since completing a
word as it's typed would give the answer away, and a plain select does for the 59 categories. It leaves
out extra/zoomable, since a dream is laid out again to fit a phone and has no fine detail.
