# Jellyfish at the Intake

A word game on a canvas. Lettered jellyfish are piling against a power station's water screens.
Spell words to lift them away, and keep the town across the bay lit through 24 waves, until dawn.

    stet run --watch       # serves it at http://127.0.0.1:8080, with Node 22.15 or later
    stet test --scripts    # the page tests and test/contrast.mjs need Chromium
    stet prove

It's written in Stet, whose pages are experimental. This one has only been tried in Chromium.

## How to play

- **Drag, tap or type** a word of three letters or more through touching jellyfish. A word of *n*
  letters scores 10 × *n* × (*n* − 2), or double if any of its jellyfish is golden.
- **Each word lets a wave in,** unless it answers a call, and so does "Let it in". The water rushes
  to the clearest screens, so the gap that you open is where the next pile grows. Outlines show which
  pile each letter will join, and they move as you trace. A drifting jellyfish may, rarely, hide one.
- **"Let it in" first lets a traced word go,** so that you see what waiting will do. A click or tap on
  it does nothing within half a second of the last one that counted, so a double click is a single
  one. Keys always count.
- **Tap a pump** to shut it for one wave, and steer a letter elsewhere. Six jellyfish block a screen.
- **Each shut or blocked screen darkens a district,** and costs one of the town's 12 patience a wave.
  At none, the night ends in a blackout. Each letter after a word's fourth wins one back, and what's
  left at dawn scores 25 apiece.
- **A storm lifts a traced word** when its clock runs out, however it was traced, and even if a typed
  letter was refused. That may be the start of a longer word, or a hint that a pump has since made
  fatal. A drag that's still held is then over. With no word traced, the wave comes in as a wait, and
  the chain and its drag carry on.

There are three hints a night, and three tides: a gentle neap, a hard spring, and a storm whose waves
come every 15 seconds. A dialog pauses a storm's clock, and a reload winds it back. But a second
window on show keeps a storm going, even behind the other's dialog.

A first visit opens on the day's swarm, which is the same for everyone. Your night and your best
scores are kept in the browser. So a later visit opens on the last night that was saved, even a
finished one, and the day's swarm is under "New night".

"How to play" lists the keys. Backspace takes back the last letter from A to Z that was typed,
whether it was accepted or refused. While a refused one remains, the first Enter only says so, and
the second lifts what's left of the word. Escape, a hint and a press on a jellyfish forget the
refused letters.

When a typed letter or Backspace changes the traced letters and leaves a word, that word goes on its
best chain, judged as a hint is: the best-scoring that keeps the lights on, or the best-scoring of all
if none does. It stays where that key left it if no chain is better. A refused letter, taking that
back and switching a pump move no chain, and the right arrow goes through them all.

### Hints

A hint traces the best-scoring word that keeps the lights on, with gold and an answer's 500 counted.

- **It passes over any chain that would end in a blackout,** which is one for which the gauge reads 0.
  So letters after the fourth, cleared screens, the pumps as they're set and a call that's about to
  lapse all count. It looks no further ahead than that move, and you may still lift any word.
- **If every word would end in a blackout,** it traces the best-scoring of them, and is charged for as
  usual. Waiting would lose the night too, though starting a shut pump may still save it.
- **Once it's paid for,** it's free to see again until a word is lifted or a wave comes in. Any wave
  ends it, even one that leaves the piles as they were. It's worked out afresh each time, so it may be
  another word once a pump has been switched.
- **Pressing any jellyfish begins a new chain there,** while the hint is as it was given. Only a tap
  on its last jellyfish lifts it. A chain that you've made or changed yourself is cut back by a press
  on it, and continued by one beside its end.

### The town's calls

Just after waves 4, 8, 12, 16 and 20, the Fish Market, the Lighthouse, Mill Lane, the Hospital and
the Funfair call in turn for a word, even if they're dark. Shutting a pump can steer its missing
letters in. The night's first call says so, while it lapses in two or three waves and its word can't
be lifted.

- **The word** has four letters or more. It can't be lifted now, or after a plain wait, but it can
  after one wait with one pump shut, which the night would survive. The longest such word is called,
  and of equals the first alphabetically. If there's none, that district doesn't call.
- **Lifting just that word answers the call,** by any chain. It scores 500 more, which gold doesn't
  double, and which counts in a hint and in the report.
- **An answer lets no wave in.** The piles settle, shut pumps stay shut, and dark districts cost
  nothing. Its letters win patience back as usual, and a storm's clock starts again.
- **An unanswered call lapses** as the third wave after it lands. That costs 2 patience, which is
  added up with that wave's gains and dark districts before the limits of 0 and 12 apply. It can
  cause a blackout, and the gauge shows it beforehand. Once a call is over, its word is ordinary.
- **The report** lists the calls, and the lowest-numbered pump that would have brought each word that
  went unanswered.

A night that was saved before there were calls plays on to its end without them.

## The rules that it keeps

The page makes every move through `Night.play`. These are proved for every night and every move, and
so is that a move always ends, without a panic.

- **A word is an unbroken chain.** Until the night ends, jellyfish can be lifted exactly when there
  are three or more, all stuck, each touching the one before, none used twice, and their letters
  spell a word in the list. Those jellyfish are rescued, and none is rescued in any other way. The
  rest stay in their own piles, in order, and a refused move changes nothing.
- **A fully blocked or closed screen draws no water.** No jellyfish lands on a closed screen, or on a
  blocked one that the move's word didn't clear. Every other screen does draw, and a wave leaves
  jellyfish behind in the bay only if no screen does.
- **Every jellyfish that has arrived is in exactly one place:** drifting, stuck or rescued. The
  three counts add up to the arrivals. After each wave but the night's last, the next in the deal
  arrives, and no move brings any other jellyfish.
- **Gaps draw the swarm.** When a wave comes in, each jellyfish lands on the screen in whose share
  of the bay it's drifting, by the rule under "Choices" below. Of two running screens with room, the
  clearer takes from more of the bay. A word makes each running screen that it's lifted from draw
  harder, and no other. Clearing just one screen never turns the next jellyfish away from it, but a
  word that clears several may.
- **A pump is shut only briefly, and at a price.** A switch works that pump and does nothing else.
  Every pump restarts after a wave, and patience changes just as it says above. The night ends
  exactly when patience or the waves run out.
- **The score is as it says above,** and only words and the patience left at dawn add to it.
- **Every call can be answered, if you steer for it at once.** Shutting the right pump and waiting
  then brings its word, with the call still open and the night still going. Waiting alone doesn't.
- **The right word is called,** by the rule under "The town's calls". A district passes its turn only
  if no word fits that rule, and a call records the lowest-numbered pump that brings its word.
- **A call pays once or costs once, never both.** Its 500 is paid only by the word that closes it as
  answered, and its 2 patience is taken only by the third wave, which closes it as lapsed. A call
  that's over never changes.
- **Only an answer lifts a word without letting a wave in,** and it leaves the drifting jellyfish and
  the pumps as they were.
- **Paying for a hint** takes one of those left, moves no jellyfish and switches no pump.

These are proved of the functions that work out what the page shows. So is that the forecast and the
search for words always end, without a panic.

- **The forecast behind the outlines and the gauge is right** about lifting the traced word, or about
  waiting if there isn't one. It gives the pile that each drifting jellyfish will join, how hard each
  screen will draw, and the patience that will be left, counting a lapse. A jellyfish gets no pile if
  it will stay adrift, as they all do after an answer.
- **The search misses nothing.** A hint is a word that can be lifted, and there's none only when no
  word can be. Typed letters find just the chains that spell them.
- **A hint keeps the lights on if any word does,** and no word that keeps them on scores more, with an
  answer's 500 counted. If none does, no word at all scores more. Lifting the hint never ends in a
  blackout that another word, or waiting, would have avoided. All this is for that one move, with the
  pumps as they were when you asked.
- **Taking back a letter restores the spelling.** A typed letter is added exactly when some chain
  spells the longer word, and is otherwise remembered as refused. Taking it back leaves the same
  letters traced as before, and the same refused ones. If it was accepted, they may now be on other
  jellyfish. A refused letter, and taking it back, move no chain.
- **A typed word is on its best chain.** When a letter or Backspace changes the letters and leaves a
  word, its chain keeps the lights on if any of that word's does, and none that keeps them on scores
  more. If none does, none at all scores more. So lifting it never ends in a blackout that another of
  its chains would have avoided, with the pumps as they were at that key. Backspace moves the letters
  that are left only if they're a word with a better chain.
- **Steering is advised** exactly while the night's first call lapses in two or three waves, and its
  word can't be lifted. That doesn't say that a pump can still bring it.
- **A best score never goes down** when a night's score is recorded, and rises only to that score.
- **A pump is marked as shut exactly when it's shut,** and as running exactly when it draws water.

### Where the proofs stop

These are only tested:

- **What goes in:** which words the list holds and how their forms are spelled, the deal and the
  piles that it opens with, the grid's size, and which district calls after which wave.
- **What passes the rules a move:** the pointer, the keys, the storm's clock, and saving and replaying
  a night, in one tab or two, with calls or from before them. So is that every wave and every answer,
  whether it's the player's or the clock's, does what the outlines and the gauge showed in that tab
  just before, and that a traced chain is never left on an empty place. So is that a double click on
  "Let it in" does what a single one does, and that a drag from a hint lifts only what it passed.
- **Typing:** which chain a letter gives when the letters aren't a word, or several chains are equally
  good, how many Enters lift a word, where the right arrow goes, and going back past more than one
  letter.
- **Putting it on the screen:** the figures, a call's notice and its place in the report, the
  outlines and the drawing, including that cells which touch are drawn touching. So are the place of
  the warning about saving, and its contrast.
- **The rest of the game:** when a hint is charged for, that asking for one makes no other move, which
  of two equal words it traces, which scores are entered and their saving, the word that got away, and
  how hard each tide is.

The scenery has only been looked at, and nobody has listened to the sounds or to a screen reader. A
saved night isn't trusted: its types are checked as it's read, and its moves go through `Night.play`
again.

## Choices that the brief left open

- "Each is used once" is read as each jellyfish. The same word may be spelled again with others.
- A screen draws by the cube of the room that it has left. It takes its water from that share of the
  bay's width, in order from left to right, and the shares are worked out again after each landing.
  So a word's gaps compete, and about one word in a hundred turns a letter from one of its own
  screens to one that it didn't touch. The outlines show it.
- A night may open with a screen blocked. About one in a hundred does, and costs a patience unless
  the first word clears it.
- The word list was written by hand for this game, and has over 20,000 forms. It's tested against 960
  everyday words, but has few long ones, and will refuse some real ones. To add one, see
  site/src/words/words.stet. There is no Q.
- A save holds only the tide, the seed, the moves and whether the night has calls, and is replayed
  through the rules. So a change to the rules or the deal changes a night that's in progress, and so
  can a new word, since it may be the one that's called.
- A tab that's still running the page from before calls saves a night without them. If it moves in a
  night that has calls, that night is replayed without any.
- If the browser can't save, the night plays on, and a warning hangs over the town until it's
  dismissed. The piles, the pumps and the bar stay clear.
- An answer or a lapse stays on show until the next wave. On a phone, a call's room above the picture
  is kept all night, so that the piles don't move when one comes.
- A call that's still open at a blackout costs nothing, and is reported as unanswered. The report and
  the copied result don't mention calls if the night had none.
- The one that got away is still a word that was never lifted. So a called word that's lifted after
  its call has lapsed didn't get away.
- A hint that's already traced stays as it is when a pump is switched, like any other chain. The gauge
  shows if it would now end in a blackout, and asking again is free.
- A hint that's changed and then changed back is your own chain. A refused letter or a pump's switch
  doesn't change it. A press on its last jellyfish is a tap until the pointer leaves that jellyfish.
- A drag is over, and lifts nothing, if a hint replaces its chain. So is one that began on a hint, if
  a key changes its chain.
- A tab that has missed another's moves catches up at its next move, which is dropped. If that move
  was the storm's, the clock starts again. A browser has no lock on its storage, so of two moves
  within a few milliseconds, one may still be lost.
- Each tab that's on show runs its own clock, and knows only its own chain. So in a storm, the first
  to run out makes the move, and the other lets its chain go.
- Enter points out each refused letter once. Backspace can still take that letter back, but editing
  the word afterward costs no further Enter unless another letter is refused.

## The code

| In site/src/ | |
|-|-|
| rules/ | The game as plain values, with its claims. Start at bay.stet and night.stet. steering.stet chooses a call's word. wave.stet says where a wave should land, for the claims alone. |
| rules/lemmas/ | The longer steps of the proofs. |
| words/ | The word lists, and the spelling rules that expand them when the page is built. |
| state/ | The saved night, the chain that's being traced, the pointer, the keys and the sound. |
| picture/ | Everything on the canvas. It reads the game, and never changes it. |
| views/ | The canvas's element, the figures, the call, the buttons and the dialogs. |

The page uses Stet's look, icons, dialogs, tooltips and shortcuts. It leaves out toasts, since its
messages belong beside the word and a toast would cover the pumps on a phone. It also leaves out
extra/data_table, since the words lifted and the calls are short lists with nothing to sort or filter.
