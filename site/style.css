@import "stet/look";

@palette { color: #3fc3e8 }

/* The page is always dark, by the class on its <main>. */
:root {
  --background: light-dark(white, #0b1424);
  --card: light-dark(white, #111d33);
  --popover: light-dark(white, #111d33);
  --border: #263955;
  --dim: #9db1cc;
  --lamp: #ffd77a;
  --mint: #8cf5c8;
  --alarm: #ff9d8a;
  --radius: 12px;
  --font-sans: ui-rounded, "Avenir Next", "Segoe UI", system-ui, sans-serif;
  --font-heading: "Iowan Old Style", "Palatino Linotype", Georgia, serif;
}

/* Stet's notices have their own colors. */
button:not(.primary, .plain, .ghost, :where(#notices *)) {
  background: #1b2c47;
}

button:not(.primary, .plain, .ghost, :where(#notices *)):hover:enabled {
  background: #263d61;
}

/* The game's own layout does all the spacing. */
.dashboard :is(h1, h2, p),
.readout p {
  margin: 0;
}

h1 {
  font-size: 1.15rem;
  font-weight: 700;
  line-height: 1.05;
}

h1 span {
  color: var(--dim);
  font-style: italic;
  font-weight: 400;
}

dialog {
  --ledger-figure: block;
  --ledger-size: 1.7em;
}

dialog::backdrop {
  background: rgb(4 10 22 / 0.3);
}

dialog h2 {
  font: 700 1.75rem/1.1 var(--font-heading);
}

/* On a phone, the figures are in a strip above the picture. */
.game {
  --bar-height: 73px;
  --figure-size: 1.05rem;
  --meter-height: 4px;
  position: relative;
  display: grid;
  grid-template: "dashboard" auto "stage" minmax(0, 1fr) "bar" var(--bar-height) / minmax(0, 1fr);
  height: 100dvh;
  min-height: 300px;
}

.dashboard {
  grid-area: dashboard;
  display: grid;
  grid-template:
    "title title tools tools" 38px
    "night patience patience score"
    "ledger ledger ledger ledger" / auto 1fr auto auto;
  gap: 4px min(4vw, 20px);
  padding: 2px 12px 5px;
}

.quay { display: contents }
.dashboard h1 { grid-area: title; align-self: center }
.dashboard .tools { grid-area: tools; display: flex; gap: 2px; justify-self: end }
.tools button { padding-inline: 8px; font-size: 0.8rem }
.tools span { display: none }
.dashboard .night { grid-area: night }
.dashboard .patience { grid-area: patience }
.dashboard .score { grid-area: score; text-align: right }
.dashboard .ledger { grid-area: ledger }
.game .dashboard .hauls { display: none }

/* A call's room is always kept, so that the piles never move under a finger. */
.dashboard .call-board { grid-area: 4 / 1 / auto / -1; height: 36px }

.stage {
  grid-area: stage;
  position: relative;
  overflow: clip;
  anchor-name: --stage;
}

/* A notice, such as that the night couldn't be saved, hangs in the sky. It's below a call's third
   line, whose letters grow with the window's height. A browser that has no anchors puts it at the
   top of the window, and it goes there over a dialog too. */
#notices {
  inset: 4px 4px auto;
  padding-inline: 10px;
  font-size: 0.8rem;
  line-height: 1.15;
}

body > #notices {
  top: calc(anchor(--stage top) + max(4px, 6dvh - 20px));
  right: calc(anchor(--stage right) + 4px);
}

#notices p {
  margin-block: 4px;
}

/* The look makes room for a notice at the foot of the page, which would only make it scroll. */
body {
  padding-bottom: 0;
}

.stage canvas {
  position: absolute;
  inset: 0;
  width: 100%;
  height: 100%;
  touch-action: none;
  user-select: none;
  cursor: pointer;
  outline: none;
}

/* On a wide screen, they stand on the quays. The picture is then scaled by its height, so the
   quays' edges are fixed fractions of that. */
@media (min-width: 860px) and (min-height: 540px) and (min-aspect-ratio: 13 / 10) {
  .game {
    --stage-height: calc(100dvh - var(--bar-height));
    --figure-size: clamp(1.2rem, 3.4dvh, 2.2rem);
    --meter-height: 8px;
    --ledger-figure: block;
    --ledger-size: 1.7em;
  }

  .dashboard { display: contents }

  .quay {
    --from-middle: calc(50% + 0.385 * var(--stage-height));
    position: absolute;
    z-index: 1;
    top: calc(0.395 * var(--stage-height));
    display: flex;
    flex-direction: column;
    gap: 2.6dvh;
    width: min(max(17rem, 34dvh), 50% - 0.385 * var(--stage-height) - 14px);
    height: calc(0.46 * var(--stage-height));
  }

  .quay.left { right: var(--from-middle) }
  .quay.right { left: var(--from-middle) }
  .dashboard h1 { align-self: auto; font-size: clamp(1.5rem, 5.6dvh, 3.6rem) }
  .dashboard h1 span { display: block; font-size: 0.62em }
  .dashboard .score { --figure-size: clamp(1.5rem, 5.6dvh, 3.6rem); text-align: left }
  .dashboard .tools { margin: auto 0 -1dvh -8px }
  .tools span { display: inline }
  .dashboard .call-board { flex: none; height: auto }
  .game .call-board .quiet { display: none }

  .game .dashboard .hauls {
    display: flex;
    padding-bottom: 14px;
    mask: linear-gradient(to top, transparent, black 16px);
  }
}

/* On a phone that's held sideways, the picture gets the whole height. */
@media (min-width: 560px) and (max-height: 539px) {
  .game {
    grid-template: "stage dashboard" 1fr "stage bar" var(--bar-height) / minmax(0, 1fr) 24rem;
  }

  .dashboard {
    align-content: start;
    row-gap: 16px;
  }
}
