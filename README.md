# Jellyfish at the Intake

A word game on a canvas. Lettered jellyfish are piling against a power station's water screens.
Spell words to lift them away, and keep the town across the bay lit through 24 waves, until dawn.

    stet run --watch    # serves it at http://127.0.0.1:8080, with Node 22.15 or later
    stet test           # the page tests need Chromium
    stet prove

It's written in Stet, whose pages are experimental. This one has only been tried in Chromium.

## How to play

- **Drag, tap or type** a word of three letters or more through touching jellyfish. A word of *n*
  letters scores 10 × *n* × (*n* − 2), or double if any of its jellyfish is golden.
- **Each word lets a wave in,** and so does "Let it in". The water rushes to the clearest screens,
  so the gap that you open is where the next pile grows. Outlines show which pile each letter will
  join, and they move as you trace.
- **Tap a pump** to shut it for one wave, and steer a letter elsewhere. Six jellyfish block a screen.
- **Each shut or blocked screen darkens a district,** and costs one of the town's 12 patience a wave.
  At none, the night ends in a blackout. Each letter after a word's fourth wins one back, and what's
  left at dawn scores 25 apiece.

There are three hints a night, and three tides: a gentle neap, a hard spring, and a storm whose waves
come every 15 seconds. The page opens on the day's swarm, which is the same for everyone. The night in
progress and your best scores are kept in the browser. "How to play" lists the keys.

## The rules that it keeps

These are proved for every bay and every move, of any call that returns:

- **A word is an unbroken chain.** Jellyfish can be lifted exactly when there are three or more, all
  stuck, each touching the one before, none used twice, and the word list accepts them. Those
  jellyfish are rescued, none is rescued in any other way, and a refused move changes nothing.
  Reading their letters, looking those up in the list, and that cells which touch are drawn
  touching are only tested.
- **A fully blocked or closed screen draws no water,** and no jellyfish lands on it. Every other
  screen does draw, and a wave leaves jellyfish behind in the bay only if no screen does.
- **Every jellyfish that has arrived is in exactly one place:** drifting, stuck or rescued. The
  three counts add up to the arrivals.
- **Gaps draw the swarm.** Of two running screens, the clearer draws more. A word raises the draw of
  each running screen that it's lifted from, and changes no other's. That a wave is shared among
  the screens by those draws is only tested, though the function that picks a screen is proved.
- **A pump is shut only briefly, and at a price.** Every pump restarts after a wave. Patience changes
  just as it says above, and switching a pump costs nothing until a wave lands.

These are only tested: the spelling of words' forms, the deal, the score, the forecast, hints, how hard
each tide is, the storm's clock, saving, the pointer and the keys, and the figures and drawings that
show the game. The scenery has only been looked at, and nobody has listened to the sounds.

## Choices that the brief left open

- "Each is used once" is read as each jellyfish. The same word may be spelled again with others.
- A screen draws by the cube of the room that it has left. It takes its water from that share of the
  bay's width, in order from left to right, and the shares are worked out again after each landing.
- The word list was written for this game, and has over 20,000 forms. It's fullest for short words,
  and will refuse some real ones. To add one, see site/src/words/words.stet. There is no Q.
- A save holds only the tide, the seed and the moves, and is replayed through the rules. So a change
  to the rules or the deal changes a night that's in progress.

## The code

| In site/src/ | |
|-|-|
| rules/ | The game as plain values, with its claims. Start at bay.stet and night.stet. |
| words/ | The word lists, and the spelling rules that expand them when the page is built. |
| state/ | The saved night, the chain that's being traced, the pointer, the keys and the sound. |
| picture/ | Everything on the canvas. It reads the game, and never changes it. |
| views/ | The canvas's element, the figures, the buttons and the dialogs. |

The page uses Stet's look, icons, dialogs, tooltips and shortcuts. It leaves out toasts, since its
messages belong beside the word and a toast would cover the pumps on a phone. It also leaves out
extra/data_table, since the words lifted are a short list with nothing to sort or filter.
