# Reviews

## 2027-01-09, at b37b1fb

One small bug was found. To open a given swarm, set `shift` in the page's local storage to, say,
`{"tide":"storm","seed":12,"has_calls":true}`, and reload. A wait is "Let it in".

### What was tried

The built page was played in Chromium, by keys, mouse and touch, on screens from 320 to 1920 wide.

- 64 whole nights on all three tides (1,398 moves, 60 hints, 16 answers), with pumps and reloads.
  The gauge, the score, the hints and the one that got away agreed with a separate model. Every wave
  landed as it was forecast, and the three counts added up.
- The hints in the ticket's cases 1 to 6, a held Enter, keys under a dialog, a drag that ends off the
  canvas or under the report, a second finger, and whether a double click on "New night" can pick a
  tide.
- Saves that were cut short, tampered with or 5,000 moves long, and full storage, which is warned of.
- A tab that was still running the page from before calls. It left the saved night alone.

### Bug: a paid hint is charged for again though the piles haven't changed

- **Input:** on a neap tide on swarm 20270301, ask for a hint, which is TANSIES +700 with two left.
  Press Escape, shut all nine pumps, and wait. No screen draws, so every pile stays just as it was.
  Ask again.
- **Right answer:** TANSIES, with two hints still left. README.md and the ticket both say that a paid
  hint is free to see again "until the piles change".
- **What it did:** it traced TANSIES, and left one hint. If the paid hint was the night's last, it
  says "There are no hints left tonight." instead.

Few players will meet this, since such a wave costs 9 patience.

### For the owner to decide

README.md or a claim allows each of these, but each was seen to cost a player something.

1. **A second window can lose a storm.** On a storm on swarm 57, wait six times, open a second
   window beside the first, and ask for a hint there. It shows REEDS +650, and the gauge reads 3 → 4.
   The first window's clock runs out sooner, and the night ends in a blackout with no points. With
   two windows on show, "How to play" doesn't pause the storm either, and the night ended behind it.
2. **Adding a word can wreck a saved night, without warning.** In a build without the word GROUND,
   on a neap tide on swarm 20270301, lift FACE, INSIDES, LEANED and MOTHS. Answer the call for
   INDOOR by pump 2, and lift eight more words. That night had 2,960 points and 11 waves left. Opened
   in today's build, it has 1,850 and 16 left, and six of its words are gone.
3. **A storm lifts a hint that a pump has made fatal.** On a storm on swarm 52, wait six times and
   ask for a hint: GUSTIEST +480, 2 → 1. Shut pump 5. Only the gauge changes to warn of it, to 2 → 0,
   and the clock lifts the word into a blackout. Asking again gives RUSTIEST +480, 2 → 1.
4. **Backspace can halve a word's score.** On a storm on swarm 12, type TILE, which shows +160. Type
   S, and press Backspace. It's now TILE +80, on a chain without the gold, and Enter lifts that.
5. **Some everyday words are refused.** You chose to keep the hand-made list, so these are only words
   to add, with item 2 in mind. On a storm on swarm 49, after six waits, ELECTION can be traced but
   "isn't in the word list". ACCIDENT, DECISION, DISSENT, LOCATION and NONSENSE are missing too.

## 2027-01-09, at 0172284

This second review looked where the first didn't. It found two small bugs in what's shown, and none
in the rules or the score. Swarms are opened as above.

### What was tried

All of it was in Chromium, on the built page. Phones were emulated.

- 24 whole nights on all three tides, by unsteady mouse and touch drags, steering for calls (653
  moves, 117 calls, 77 answers). Each call's word, the report's pumps, the best scores and the copied
  score agreed with a separate model.
- Storage that's blocked, or fills and is freed during a night. Going Back to a storm that another
  tab had moved on, and a first visit on a later date.
- Double clicks in the dialogs and on "Let it in", Enter held on that button, a pump's tooltip, large
  text, forced colors and a phone held sideways.
- 1,900 random touches, clicks, keys and resizes in storms with the clock sped up. Nothing panicked.
- The word lists were read for misspelled forms. The built list has STANDBIES in place of STANDBYS.
- A tap just after a very fast swipe can be lost, but Chromium does that on a bare page too.

### Bug 1: the warning about saving covers the controls, and its button can hardly be read

- **Input:** block sites from saving data in the browser's settings, open the page at 390 × 664 with
  touch, and tap "Let it in".
- **Right answer:** a warning with a button that can be read, since it lies over the controls.
- **What it did:** "Your changes couldn't be saved on this device." covered Hint, "Let it in", the
  traced word and most of Lift, and stayed there. Its "Dismiss" is #0b1424 on #1b2c47, a contrast of
  1.3 to 1, and looks like a dark blob. The colors are the same in light and dark mode, and at
  1280 × 800. Tapping it does work.

### Bug 2: a drifting jellyfish can hide an outline, so that the forecast reads wrongly

- **Input:** at 390 × 664, on a spring tide on swarm 56, wait six times and ask for a hint, which is
  TINKLED. This is the start of the ticket's case 5.
- **Right answer:** the outlines over pile 8 read E, U, I, O, since those land there. README.md says
  that "outlines show which pile each letter will join".
- **What it did:** the column read E, X, I, O. The drifting X, which is bound for pile 9, sat on the
  U's outline and hid its letter. Only the dotted lines tell otherwise.

It's rare. In the model, at that size, it came up for 4 of 1,402 words.

### For the owner to decide

These go on from the five above. Each was seen, and nothing rules it out.

6. **The first call's tip is still given when it can't work.** On a spring tide on swarm 20270118,
   lift GLOOM, MITES and NINTH, and wait three times. The call for ETUDES says "Lapses in 1 wave!
   Shutting a pump can steer the missing letters in." Shut pump 1 and wait. The word does come, but
   the call lapses with that wave, so the advice only costs one more patience. No pump can save a call
   on its last wave. A test expects the tip there.
7. **A double click on "Let it in" can lose the night.** On a neap tide on swarm 105, wait five times.
   The gauge reads 8 → 2, and a double click lets in two waves and ends in a blackout. After six waits
   and a hint, the gauge reads 2 → 1, and a double click drops the hint and ends the same way.
8. **A storm can cut a typed word in two, and lift both halves.** On a storm on swarm 20270109, wait
   once. Type RATION and Enter, with the clock running out after the T. RAT and ION are lifted for 60
   each, and two waves come in. A drag is stopped when the clock lifts its word, but typing isn't.
9. **A drag that starts on a hint keeps the hint's first letters.** On a neap tide on swarm 20270109,
   ask for a hint, which is STEALER. Drag T, I, L, E, from its T. STILE is shown and lifted, though the
   S was never touched. Without the hint, that drag lifts TILE.
10. **Typing can miss the gold without any Backspace.** On a storm on swarm 20270111, SNEER is typed
    as +150, and the right arrow makes it +300. In the model's 180 openings, typing missed the gold for
    76 of the 940 words that had both a golden chain and a plain one.
