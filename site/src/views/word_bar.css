.word-bar {
  display: grid;
  grid-template: ". wait readout lift ." 56px / 1fr auto minmax(0, 30rem) auto 1fr;
  gap: 8px 12px;
  align-items: center;
  padding: 8px 12px;
  border-top: 1px solid var(--line);
}

.wait { grid-area: wait }
.lift { grid-area: lift; min-width: 7rem }

button {
  min-height: 44px;
}

.readout {
  grid-area: readout;
  display: grid;
  place-items: center;
  height: 100%;
  padding-inline: 12px;
  border-radius: var(--radius);
  background: #050d1a;
  text-align: center;
  line-height: 1.25;
  overflow: hidden;
}

.complaint {
  color: var(--alarm);
}

.word strong {
  font-size: 1.75rem;
  letter-spacing: 0.12em;
}

.word.is-word {
  color: var(--mint);
  font-weight: 700;
}

.golden {
  color: var(--lamp);
}
