# Drifting Off to Sleep

A word game for bedtime. The sleeper can't stop thinking about RENT, and you lead their mind away to
the night's dream word. Type each next word, or pick one that drifts by. You can change a letter,
find a rhyme, or name something in the same category. When you get there, the whole chain is drawn
as a dream, and kept in a journal in your browser. You can also make a night from a worry of your own,
and send it to a friend.

It's a page of HTML and SVG, written in Stet. Stet's pages are experimental, and this one has only
been tried in Chromium. It needs Node 22.15 or later to build.

    stet run --watch                    # serves it at http://127.0.0.1:8080
    stet prove --thorough               # proves the claims
    stet test --thorough --scripts      # runs the tests
    stet release                        # writes the site to site/dist

## The rules

- Each step needs a link, and names it. The same kind of link is never used twice running.
- A step can't go straight back to the word that's just before the current one in the chain, by any
  kind of link.
- A step to within one link of a worry is a jolt, and that word becomes a worry too. The page shows
  every worry that caused the jolt, and how each is connected to the word.
- If the worries cut off every route, the page says so and offers a fresh night.

The brief left these open, and this is how they were decided.

- The nagging thought is a worry, but not for the step that leaves it, or no night could begin. Each
  night also starts with two to five earlier worries.
- A jolting word doesn't join the chain. The chain is also cut back to before its first word that's
  within one link of the new worry, so a dream never has such a word in it.
- Stepping back is free, so a dead end doesn't lose the night. The night is lost only when there's no
  route even from the nagging thought. A word may be used more than once.
- If two words are linked in several ways, the player chooses which link to use.
- A word that's unknown or unlinked is refused with a reason, and costs nothing.
- The sleeper went to bed at eleven. A step takes 3 minutes, a hint ("Count a sheep") 10 and a jolt 25.
- The words and rhymes are fixed lists, written by hand in site/src/words/, with about 2,700 words and
  59 categories. A real word, rhyme or meaning that isn't listed there doesn't count, and the page puts
  that down to what the sleeper knows.
- A rhyme goes by a word's main stress, in an American accent. So VIOLIN rhymes with PIN, but UNICORN
  doesn't rhyme with HORN.
- A night is made from its number, so it's the same for everyone who has the same words. There are 26
  pairs of a nagging thought and a dream, which then come round again with the earlier worries dealt
  afresh.
- A night keeps the words that it began with, even in the journal or when it's tried again. So a dream
  that was won stays won after the lists have changed. A fresh night has the newest words. A tab that
  was opened before a night's words came out won't play it, and asks to be reloaded.

The owner settled these.

- Numbered nights only go forward, except that an own night gives back the one that was left for it.
- A damaged diary isn't salvaged. One move that can't be read costs the whole journal, after a warning.
- Play in an earlier release isn't merged in. Its diary is carried over just once, at the first move in
  this one. What's won in it after that, in a tab left open or after a rollback, isn't added.
- A dream that was won must stay in the journal, whatever rules change later. Editions cover only the
  words, so whoever changes a rule of play has to keep the old one for the nights that were played by it.
- The clock never goes back during a night. A lost night runs on to 6:00 if it was lost before then, and
  otherwise shows the time at which it was lost. That includes own nights.
- There's no second edition of the words for now. The longest lane words may overhang their buttons at
  320 pixels.

### No bouncing straight back

These must hold in numbered nights and own nights alike, apart from the old nights below:

- A step straight back to the word before is refused with its reason, and changes nothing. That reason
  comes before the one about two links of a kind. The nagging thought counts too, so going straight
  back to it isn't a jolt.
- That word is the only one that the lanes lose. They don't offer it, or count it among their "more".

It goes by the chain as it stands, after "Step back" or a jolt too. A word that was let go of isn't
barred, and nor is coming back by a longer way round. Hints, "3 links away", a lost night and an own
night's length all go by routes that don't bounce.

Earlier releases allowed bouncing. A night still allows it just where barring it would break another
rule on this page:

- A dream that was already won stays as it was played, bounces and all.
- A night that was left unfinished in an earlier release is finished by the old rule if it has already
  bounced, or if it would otherwise be lost. Any other takes the new rule at once.
- An own night that needs a bounce to be won at its length allows them, so that every old link still
  opens. About one Long night in twenty that the last release made is like that, and no new one is.

While a night is being played, its screen says that going straight back is allowed exactly when it is.
A dream or a lost night doesn't have that line. "How to play" says so too in such a night. "Try this
night again" takes the new rule, except in that last kind. Each number still has the night that it
always had.

### Your own night

"Your own night" makes a night from the player's worry, and "Copy a link" sends it to a friend. These
must always hold:

- An own night, whether made or opened from a link, can be won, and its shortest route at bedtime has
  the chosen length. Ordinary is 4 or 5 links, and Long is 6 or more.
- A word brought for one night changes no other night or dream.
- A link opens the same night for everyone, in this release and later ones.

And these are its other rules.

- The worry is one word of 2 to 12 letters, A to Z, ignoring case and surrounding spaces.
- If it's in no category, the player picks a built-in one. For that night alone it's in that category,
  and is linked both ways to the words one letter from it. It gains no rhymes.
- The game picks one of its dream words, and two to five earlier worries that read as worries. None of
  those is within one link of the player's word or of the dream.
- If it finds no such night, it says so and changes nothing. That may happen only for Long, and for at
  most half of the words that have a category. Either answer takes about two seconds at most.
- Two own nights running with one word and length have different dreams, unless only one can be found.
  The last own night's dream is tried last, whatever its word, and even after numbered nights.
- Every rule of play applies, and it says "Your own night" wherever a number would be. Beginning one
  asks before giving up a chain.
- It uses up no number. A fresh night after it is the numbered night that was last left, from its start,
  or the next if that night's dream is in the journal.
- A link has the night and none of the sender's moves. It shows the worry and the dream, and begins the
  night only if it's accepted. It's refused with a reason if it can't be read, needs newer words, or has
  a night that breaks the rules on the word, nearness or length. Its two to five earlier worries have
  to be different words that are known. They and its dream needn't be ones that the game would pick,
  so those lists can change without breaking a link.
- The night is in the link after its "#", so the worry isn't sent to the site. An own night in the
  journal still has its "Copy a link".

## What's proved

These hold for any table of links between words. To bounce is to step straight back to the word before.
A route is a way to the dream with no jolt, and with no bounce unless it's an old night that allows them.
"Where the proofs stop", below, has the gaps that several of these share.

**The chain**

- Every step of a chain has a link that's in the table, and no two steps running are of one kind.
- In a night that bars bouncing, no step of the chain goes straight back. Such a step changes nothing,
  by any kind of link, and typing that word gets its own reason, which no other word gets.
- No word of a chain is a worry or one link from one, except that the first is linked to the nagging
  thought.
- A step is refused exactly when it has no such link, repeats a kind, stays on its word, is a bounce
  that's barred, or comes after the dream. A refused step changes nothing. Any other step joins the
  chain, unless it's near a worry.
- A jolt reports every worry that the word was too near, and no other, each with exactly its links to the
  word. There's always at least one. The nagging thought doesn't count for the step that leaves it.
- A jolt makes its word a worry, and cuts the chain just before the first word that's too near it.
- A night is called lost only if no route to the dream is left, and no later play could then win it.
  Otherwise there's a route, from the current word or from the start.
- The route behind "3 links away" and the hints is a real one with no jolts, and none is shorter.
  Taking its first link brings the dream exactly one link nearer.
- A night that was won had a route at bedtime, and the shortest is no longer than the player's chain.

**The game that the page is given to show**

- Replaying a night makes each of its moves once, in order.
- After a step, the page is given that very step to describe, with its link and the word that it left.
  If the step jolts, it's given that very jolt.
- A step takes 3 minutes, a hint 10 and a jolt 25. Stepping back takes none, and drops just one word.
- No move turns the bedside clock back. It has the time of the latest move, until one loses the night.
  Then it has that move's time or 6:00, whichever is later, even if a tab that's behind makes more moves.
- No move changes a night that has been won.
- The reason that's picked for refusing a typed word is a true one, and the links that are offered for a
  typed word all lead to it.
- A lane's full list has exactly the words that its kind of link allows. The rule against bouncing takes
  only the word before out of that list. Picking the six on show is only tested, even that they leave
  that word out.

**The journal**

- It has just the saved nights that reached their dream, each replayed with its own edition if the page
  has that.
- Beginning a night loses no dream and repeats none, and an earlier night is never changed or removed.
- Adding an edition of the word lists doesn't change how any saved night plays out.
- A move is added to the diary exactly when the page has that night's edition, and then plays out the
  same on any newer page.
- The first night and every fresh numbered one bar bouncing.
- Barring bouncing in a night from an earlier release doesn't change its chain, jolts or clock, or
  whether it's won. It isn't barred if the night would then be lost, or an own night would no longer
  have its length. These are checked on every call.

**An own night**

- A worry is accepted exactly when, once it's trimmed and lowered, it's 2 to 12 letters from A to Z.
- A night that's made or opened from a link can be won, and its shortest route at bedtime has its
  length. It has two to five earlier worries, none within one link of the word or the dream. These rules
  are checked on every call, and it's the check that's proved. That a night is found is only tested.
- A night that's made has the word, the category and the length that were asked for. That it bars
  bouncing is checked on every call.
- A night that brought no word is played with just its edition's words, whatever other nights brought.
- The link to a night that keeps the rules opens that very night, with the same words, on this page and
  on one with later editions. That a later release's code reads it the same is only tested.
- Beginning an own night keeps the number that was last left. A fresh night after it has that number,
  or the next if the journal has that night's dream.

### Where the proofs stop

- They're about the rules, and not the screen. What the page draws is only tested, and so is turning
  the minutes into the time on the clock.
- That the clock never goes back is proved for chains and routes of up to 2^48 links in all.
- The way from storage to the rules is only tested: that the diary is really stored and read back, and
  that tonight and each dream in the journal are replayed from all their saved moves. If storage is
  full, the page says so, and a reload loses the moves that it couldn't save.
- A night that's opened from a link, tried again or left by an earlier release should bar bouncing, apart
  from the old nights listed under "No bouncing straight back". That's only tested.
- They're about calls that return. It isn't proved that the search ends, or that nothing panics.
- "One link from a worry" goes by the worry's own links. That links go both ways is only tested.
- A night that's dealt can be won without bouncing. That's checked by a search as it's dealt, which
  panics if the two words have no such route at all. A test deals each of the 26 pairs. Night 1 is
  written out, and only a test says that it's what would be dealt.
- A saved night or a link that's forged to look like an old one may bounce, as an old one may.
- The compiler checks that dealing uses no clock, chance or storage, and that the page saves only when
  it makes a move or begins a night.

## What's only tested

- That the table has the right links. A test compares it, for every pair of words, with a plain reading
  of the word lists and of "one letter apart". Nothing checks the lists against a dictionary.
- That an edition of the lists never changes. A test has each one's fingerprint, and another opens a
  diary as the first release saved it.
- That a night stays the same from one release to the next. Nights 1 to 53 and five much later ones are
  written out in full, and the page itself deals eight of them. By hand, the first 4,000 are as they were
  before bouncing was barred.
- That a word which is brought gets the right links. For six words, the whole table is compared with
  the one that adding the word to the lists would give.
- That an own night is found, with a dream and worries from the game's lists, and not the last one's
  dream. The tests try a sample. By hand, there was an Ordinary night for all 1,136 words that have a
  category, and for every other known word in every category. 72 of the 1,136 had no Long night. No
  test times the answer. The slowest of ten in Chromium took 0.4 s.
- That a link stays readable. Three are written out in tests, one of which needs a bounce, and the
  compiler checks a link's type as it does a saved one. A link that's cut off anywhere after its "#" is
  refused.
- All that the page shows. One test plays 12 nights at random, and two play own nights. After every
  move they compare the page with a plain model: the chain, each link's name, the worries, each
  connection of a jolt, the words that it shook off, the links still to go, the clock, whether it says
  that going straight back is allowed, and whether the night is lost or won. The first fails unless it
  has met a win, a loss, a dead end and several kinds of jolt. The dream's picture and story, and the
  clock of a night that's lost after 6:00, are read back for a few fixed chains.
- The words in which a typed word is refused. They're compared with the model's for every known word,
  and for a slip of each, at four places in a chain.
- That a button's text has a contrast of at least 4.5 to 1, also when it's hovered over or has the focus.
  test/contrast.mjs measures the built site in Chromium, since a page test can't read colors. It goes
  round the main screens, four dialogs and the notice that a move couldn't be saved.
- Saving. A night is stored as its moves and replayed through the rules. Tests cover a reload, two
  tabs, full storage, and saved text that's damaged or forged. If that text can't be read at all, the
  page says so before the player goes on without it. The text is kept, but the page can't restore it.
- That a dream which bounced stays in the journal, and which unfinished nights take the new rule.
- That a tab which is behind can't throw away a later night by leaving its own.
- That the diary is kept where it outlasts a crash, and that an earlier release's diary is carried over
  and left as it was. No test kills a browser. That was tried by hand, in Chromium.
- That nights take at least four links, for the first 52, and that the game and the dream fit a phone,
  even with a worry of 12 letters.

## Changing the words

An edit to rhymes.txt or categories.txt could turn a step of someone's saved dream into a jolt. So it
has to be a new edition, and the tests fail until it is. site/src/editions.stet says how to make one.
There's only one edition so far. The page reads them all as it opens, so gather edits into few.
Links name their edition, so none can ever be dropped.

## Where things are

| In site/src/ | What it has |
|-|-|
| lexicon, editions, words/ | The words and their links, as they are and as they were |
| routes, night, search | The rules, and the search for a route |
| promises | The main rules again, as claims in the brief's own terms |
| stories, dealing | How a night is made |
| own, making, maze, sending | An own night's rules, the quick search that finds one, and its link |
| game, entry, thoughts | Replaying a night, reading a typed word, and choosing words to offer |
| clock | What the bedside clock shows, in a lost night too |
| wording, telling, pictures, layout | What's said and drawn, as plain functions |
| diary, state, saving | The saved value, what follows from it, and what's said if it can't be used |
| model.tests, wandering.tests | A plain model of a night, and the random play that's compared with it |
| app, and the rest | The views, each beside its style sheet |

The page uses Stet's look, icons, dialogs and toasts. It leaves out widgets/combobox, since completing a
word as it's typed would give the answer away and a plain select does for the 59 categories, and
extra/zoomable, since a dream is laid out again to fit a phone and has no fine detail.
