# Reviews

## 2027-01-09, at b37b1fb

One small bug was found. To open a given swarm, set `shift` in the page's local storage to, say,
`{"tide":"storm","seed":12,"has_calls":true}`, and reload. A wait is "Let it in".

### What was tried

The built page was played in Chromium, by keys, mouse and touch, on screens from 320 to 1920 wide.

- 64 whole nights on all three tides (1,398 moves, 60 hints, 16 answers), with pumps and reloads.
  The gauge, the score, the hints and the one that got away agreed with a separate model. Every wave
  landed as it was forecast, and the three counts added up.
- The hints in the ticket's cases 1 to 6, a held Enter, keys under a dialog, a drag that ends off the
  canvas or under the report, a second finger, and whether a double click on "New night" can pick a
  tide.
- Saves that were cut short, tampered with or 5,000 moves long, and full storage, which is warned of.
- A tab that was still running the page from before calls. It left the saved night alone.

### Bug: a paid hint is charged for again though the piles haven't changed

- **Input:** on a neap tide on swarm 20270301, ask for a hint, which is TANSIES +700 with two left.
  Press Escape, shut all nine pumps, and wait. No screen draws, so every pile stays just as it was.
  Ask again.
- **Right answer:** TANSIES, with two hints still left. README.md and the ticket both say that a paid
  hint is free to see again "until the piles change".
- **What it did:** it traced TANSIES, and left one hint. If the paid hint was the night's last, it
  says "There are no hints left tonight." instead.

Few players will meet this, since such a wave costs 9 patience.

### For the owner to decide

README.md or a claim allows each of these, but each was seen to cost a player something.

1. **A second window can lose a storm.** On a storm on swarm 57, wait six times, open a second
   window beside the first, and ask for a hint there. It shows REEDS +650, and the gauge reads 3 → 4.
   The first window's clock runs out sooner, and the night ends in a blackout with no points. With
   two windows on show, "How to play" doesn't pause the storm either, and the night ended behind it.
2. **Adding a word can wreck a saved night, without warning.** In a build without the word GROUND,
   on a neap tide on swarm 20270301, lift FACE, INSIDES, LEANED and MOTHS. Answer the call for
   INDOOR by pump 2, and lift eight more words. That night had 2,960 points and 11 waves left. Opened
   in today's build, it has 1,850 and 16 left, and six of its words are gone.
3. **A storm lifts a hint that a pump has made fatal.** On a storm on swarm 52, wait six times and
   ask for a hint: GUSTIEST +480, 2 → 1. Shut pump 5. Only the gauge changes to warn of it, to 2 → 0,
   and the clock lifts the word into a blackout. Asking again gives RUSTIEST +480, 2 → 1.
4. **Backspace can halve a word's score.** On a storm on swarm 12, type TILE, which shows +160. Type
   S, and press Backspace. It's now TILE +80, on a chain without the gold, and Enter lifts that.
5. **Some everyday words are refused.** You chose to keep the hand-made list, so these are only words
   to add, with item 2 in mind. On a storm on swarm 49, after six waits, ELECTION can be traced but
   "isn't in the word list". ACCIDENT, DECISION, DISSENT, LOCATION and NONSENSE are missing too.
