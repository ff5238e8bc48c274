# Jellyfish at the Intake

This is a word game for the browser. Lettered jellyfish are piling against a power station's water
screens. You spell words to lift them away, and try to keep the town across the bay lit through 24
waves, until dawn.

It's written in Stet, and needs Node 22.15 or later. The tests need Chromium too.

    stet run --watch       # serves the game at http://127.0.0.1:8080
    stet test --scripts    # runs the tests
    stet prove             # proves the claims

## How to play

There are nine screens, each with a pile of jellyfish in front and a pump behind.

- **Spell a word** of three letters or more through touching jellyfish, using each once. You can
  drag through them and let go, or tap or type them and press "Lift". A word of *n* letters scores
  10 × *n* × (*n* − 2), or double if any of its jellyfish is golden.
- **Each word lets a wave in,** and so does "Let it in", which is called waiting. The water rushes
  to the clearest screens, so the gap that you open is where the next pile grows. Outlines show
  which pile each letter will join, and they move as you trace.
- **Tap a pump** to shut it for one wave, and steer letters elsewhere. A shut screen draws no water,
  and nor does one that's blocked by six jellyfish.
- **Keep the town's patience,** which starts at its limit of 12. Each shut or blocked screen darkens
  a district and costs one patience a wave, and each letter after a word's fourth wins one back. The
  gauge shows what your next move will leave. At none the night ends in a blackout, and what's left
  at dawn scores 25 apiece.
- **Answer the town's calls.** Every fourth wave, a district may call for a word that's one shut
  pump and one wait away. Lifting it scores 500 more, and lets no wave in. An unanswered call lapses
  as the third wave after it lands, which costs 2 patience.
- **Ask for a hint** up to three times a night. It traces the best word for you.

A night's deal of jellyfish is its *swarm*. "New night" offers the day's swarm, which is the same
for everyone, or a random one, on any of three tides: a gentle neap, a hard spring, and a storm
whose waves come every 15 seconds. "How to play" lists the keys.

### An example

To open a given swarm, run this in the browser's console on the game's page. It replaces the night
that you were playing. The tide can be `neap`, `spring` or `storm`, and the seed is the swarm's
number.

```js
localStorage.setItem("shift", '{"tide":"neap","seed":20270301,"has_calls":true}'); location.reload();
```

1. Close the console, and type FACE. It shows as FACE +80. Press Enter to lift it.
2. Lift INSIDES, LEANED and MOTHS in the same way, which makes your score 970. Four waves have now
   come in, and the Fish Market calls for GROUND.
3. GROUND can't be spelled yet, so press 2 to shut the second pump. The gauge reads 12 → 11. Click
   "Let it in", and the wave brings what was missing.
4. Type GROUND, which shows +740, and press Enter. The call is answered, your score is 1,710, and
   the town's patience is back at 12, with 19 waves left.

## The fine points

### Words and waves

The same word may be spelled again with other jellyfish. When a word is lifted, what's left of each
pile settles against its screen, in order. A night may open with a screen blocked, as about one in a
hundred does.

A screen draws by the cube of the room that it has left. It takes its water from that share of the
bay's width, in order from left to right, and the shares are worked out again after each landing. So
a word's gaps compete, and about one word in a hundred turns a letter from one of its own screens to
one that it didn't touch. If no screen draws, the jellyfish go on drifting.

A wave's gains, dark districts and lapse are added up before the limits of 0 and 12 apply, so a
lapse can cause a blackout. A blocked screen that the word clears costs nothing.

### Calls

The Fish Market, the Lighthouse, Mill Lane, the Hospital and the Funfair call in turn, just after
waves 4, 8, 12, 16 and 20, even if they're dark.

- **The word** has four letters or more. It can't be lifted now, or after a plain wait, but it can
  after one wait with one pump shut, which the night would survive. The longest such word is called,
  and of equals the first alphabetically. If there's none, that district doesn't call.
- **An answer** is just that word, by any chain, while the call is open. Gold doesn't double its
  500, which counts in the report too. Its letters win patience back as usual, but since no wave
  comes, shut pumps stay shut and dark districts cost nothing.
- **The night's first call has a tip** about shutting a pump, while it lapses in two or three waves
  and its word can't be lifted. The tip shows even when no pump would bring the word.
- **An answer or a lapse stays on show** until the next wave. A call that's still open at a blackout
  costs nothing, and is reported as unanswered.

### The best word, and hints

Hints and typed words are judged by one rule. The *best* chain is the one that scores most, with
gold and an answer's 500, of those that keep the lights on. If none does, it's the one that scores
most of all. A chain keeps the lights on if the gauge doesn't read 0 while it's traced, so the rule
counts the pumps as they're set and a call that's about to lapse, and looks no further than that
move. You may still lift any word.

A hint is charged for even if it would end in a blackout. Waiting would then lose the night too,
though starting a shut pump may still save it. A hint costs nothing if there's no word to find.

Once it's paid for, a hint is free to see again until a word is lifted or a wave comes in, even a
wave that leaves the piles as they were. Switching a pump leaves a traced hint as it is, even if
that makes it fatal, but asking again works it out afresh.

### Typing

A letter is added if any chain spells the longer word, and is refused otherwise. When a letter or
Backspace changes the traced letters and leaves a word, that word moves to its best chain, unless
it's already on one as good. The right arrow goes through all the chains that spell the letters,
golden ones first. A refused letter, taking that back and switching a pump move no chain.

Backspace takes back the last letter from A to Z that was typed, whether it was accepted or refused.
While a refused one remains, the first Enter only says so, and the second lifts what's left of the
word. Enter points out each refused letter just once, however the word is edited afterward. Escape,
a hint and a press on a jellyfish forget the refused letters.

### Tapping and dragging

A chain of your own is cut back by a press on it, and continued by one beside its end. A tap on its
last jellyfish lifts it, or takes that letter back if there are fewer than three.

While a hint is as it was given, pressing any jellyfish begins a new chain there. The exception is a
tap on its last jellyfish, which lifts it, and that press is a tap until the pointer leaves the
jellyfish. A hint that you change is your own chain, even if you change it back.

A drag is over, and lifts nothing, if a hint replaces its chain. So is one that began on a hint, if
a key changes its chain.

If a word is traced, "Let it in" first lets it go, so that you see what waiting will do. A click or
tap on that button does nothing within half a second of the last one that counted, so a double click
is a single one. Keys always count.

### Storms

The clock starts with the first wave, and starts again after each wave, answer or reload. A dialog
pauses it.

When it runs out, it lifts the traced word, however that was traced, and even if a typed letter was
refused. It may be a fatal hint, or the start of a longer word, whose remaining letters then begin
another. A drag that's still held is over. With no word traced, the wave comes in as a wait, and the
chain and its drag carry on.

### The report

At the night's end, the report lists the calls, with the lowest-numbered pump that would have
brought each unanswered word. If the night had none, neither the report nor the copied result
mentions them. "The one that got away" is the best word that was on the screens and never lifted, if
it beats all that were. So a called word that's lifted after its call has lapsed didn't get away.

### Saving

Your night and your best scores are kept in the browser. A first visit opens on the day's swarm, and
a later one on the last night that was saved, even a finished one. A night that was saved before
there were calls plays on to its end without them.

If the browser can't save, the night plays on. A warning hangs over the town until it's dismissed,
and leaves the piles, the pumps and the bar clear.

All your tabs play the same night. One that has missed another's moves catches up at its next move,
which is dropped. If that move was the storm's, the clock starts again.

## Known limits

- The word list was written by hand, and has over 20,000 forms. It has few long words and no Q,
  lacks some real ones such as ELECTION and ACCIDENT, and has STANDBIES for STANDBYS. To add a word,
  see site/src/words/words.stet.
- A save holds only the tide, the seed, the moves and whether the night has calls, and is replayed
  through the rules. So a change to the rules or the deal changes a night that's in progress,
  without warning. So can a new word, since it may be the one that's called.
- Each window that's on show runs its own storm clock, even behind another's dialog, and knows only
  its own chain. The first to run out makes the move, and the other lets its chain go.
- A browser has no lock on its storage, so if two tabs move within a few milliseconds, one move may
  be lost.
- If a tab that's still running the page from before calls makes a move, it saves the night without
  them, and that night is then replayed without any.
- A drifting jellyfish may, rarely, hide an outline.
- Stet's pages are experimental, and this one has only been tried in Chromium.

## What is proved

The page makes every move through `Night.play`, including those of a saved night, whose types are
checked as it's read. These are proved for every night and every move, and so is that a move always
ends, without a panic.

- **A word is an unbroken chain.** Until the night ends, jellyfish can be lifted exactly when three
  or more stuck ones, each touching the last and none used twice, spell a listed word. None is
  rescued in any other way, the rest keep their piles and their order, and a refused move changes
  nothing.
- **A fully blocked or closed screen draws no water,** and every other screen does. No jellyfish
  lands on a closed screen, or on a blocked one that the move's word didn't clear.
- **Every jellyfish that has arrived is in exactly one place:** drifting, stuck or rescued. The next
  wave of the deal arrives after each but the night's last, and no move brings any other jellyfish.
- **Gaps draw the swarm.** A wave lands by the shares under "Words and waves". Of two running
  screens with room, the clearer takes from more of the bay. A word makes each running screen that
  it's lifted from draw harder, and no other, and clearing just one screen never turns the next
  jellyfish away from it.
- **Patience and the score change just as described.** The night ends exactly when patience or the
  waves run out.
- **A switch works its pump and does nothing else,** and every pump restarts after a wave. Paying
  for a hint takes one of those left, and does nothing else.
- **The right word is called,** with the right pump recorded, and a district passes its turn only if
  no word fits. Shutting that pump and waiting at once always brings the word, with the call still
  open and the night still going.
- **A call pays once or costs once, never both,** and never changes once it's over. Only an answer
  lifts a word without letting a wave in, and it leaves the drifting jellyfish and the pumps alone.

These are proved of the functions that work out what the page shows. So is that the forecast and the
search for words always end, without a panic.

- **The forecast behind the outlines and the gauge is right** about lifting the traced word, or
  about waiting if there isn't one. It gives each drifting jellyfish's pile, or none if it will stay
  adrift, how hard each screen will draw, and the patience that will be left.
- **The search misses nothing.** There's no hint only when no word can be lifted, and typed letters
  find just the chains that spell them.
- **A hint is the best word, and typing puts a word on its best chain.** So a hint never ends in a
  blackout that another word or waiting would have avoided, and that chain never ends in one that
  another would. This holds for one move, with the pumps as they were when you asked or typed.
- **A letter is refused just as described, and taking any letter back restores the spelling** and
  the refused letters. Backspace and a refused letter move a chain only as "Typing" says.
- **The first call's tip** is due exactly when "Calls" says.
- **A best score never goes down** when a night's score is recorded, and rises only to that score.
- **A pump is marked as shut exactly when it's shut,** and as running exactly when it draws water.

## What is only tested

- **What goes in** is only tested. That's the deal, the grid's size, how hard each tide is, who
  calls after which wave, and the word list and its spellings, which are tried against 960 everyday
  words.
- **So is everything that makes a move:** taps, drags, double clicks, the keys, the storm's clock,
  and saving and replaying in one tab or two. Tests check that each wave and answer does what the
  outlines and the gauge showed just before, and that a traced chain is never left on an empty
  place.
- **So are the smaller choices in typing and hints.** They are which of equal words or chains is
  traced, where letters go that aren't a word, the right arrow, how many Enters lift a word, going
  back past more than one letter, when a hint is charged for, and that asking makes no other move.
- **So is what's on the screen,** including the figures, a call's notice, the outlines, that cells
  which touch are drawn touching, and the place and contrast of the warning about saving. The
  report, the word that got away, and which scores are recorded and saved are only tested too.

The scenery has only been looked at, and nobody has listened to the sounds or to a screen reader.

## The code

| In site/src/ | |
|-|-|
| rules/ | The game as plain values, with its claims. Start at bay.stet and night.stet. search.stet finds chains, judging.stet picks the best, and steering.stet chooses a call's word. wave.stet says where a wave should land, for the claims alone. |
| rules/night/ | A night's scoring and calls, and the proof that a call can be answered. |
| rules/lemmas/ | The longer steps of the proofs. |
| words/ | The word lists, and the spelling rules that expand them when the page is built. |
| state/ | The saved night, the chain that's being traced, the pointer, the keys and the sound. |
| picture/ | Everything on the canvas. It reads the game, and never changes it. |
| views/ | The canvas's element, the figures, the call, the buttons and the dialogs. |

The page tests share the helpers in playing.tests, and begin from the nights in
rules/sample_nights.tests. A spec function or a test's plain model may look like a copy of the code
that it checks. Keep them apart, so that one slip can't change both.

The page uses Stet's look, icons, dialogs, tooltips and shortcuts. On a phone, it keeps a call's
room above the picture all night, so that the piles don't move when one comes. It leaves out toasts,
since its messages belong beside the word and a toast would cover the pumps on a phone. It also
leaves out extra/data_table, since the words lifted and the calls are short lists with nothing to
sort or filter.
