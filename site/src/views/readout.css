.readout {
  flex: 0 1 30rem;
  display: grid;
  place-content: center;
  min-width: 0;
  padding-inline: 10px;
  border-radius: var(--radius);
  background: #050d1a;
  text-align: center;
  line-height: 1.25;
  overflow: hidden;
}

.tip {
  color: var(--dim);
}

.complaint {
  color: var(--alarm);
}

.word strong {
  font-size: 1.75rem;
  letter-spacing: 0.12em;
  overflow-wrap: anywhere;
}

.word.is-word {
  color: var(--mint);
  font-weight: 700;
}

.golden,
.power-cut {
  color: var(--lamp);
}

@media (max-width: 700px), (max-height: 539px) {
  .readout {
    padding-inline: 5px;
    font-size: 0.72rem;
    line-height: 1.15;
  }

  .word strong {
    font-size: 1.3rem;
    letter-spacing: 0.06em;
  }
}
