/* On a narrow phone, a third line hangs over the sky, above the town. */
.notice {
  --tone: #ff9ad5;
  position: relative;
  z-index: 1;
  padding: 1px 8px 3px;
  border: 1px solid var(--tone);
  border-radius: 8px;
  background: color-mix(in srgb, var(--tone) 14%, #0b1424);
  font-size: 0.75rem;
  line-height: 1.2;
  text-align: center;
}

.notice strong {
  color: var(--tone);
  font-size: 1.2em;
  letter-spacing: 0.05em;
}

b {
  color: var(--mint);
}

.detail {
  color: var(--dim);
  font-size: 0.9em;
  line-height: 1.15;
}

.deadline {
  color: var(--foreground);
  font-weight: 600;
}

.answered { --tone: var(--mint) }
.lapsed { --tone: var(--dim) }

.urgent {
  --tone: #ff6b5e;
  box-shadow: 0 0 10px var(--tone);
}

.urgent .deadline {
  padding-inline: 4px;
  border-radius: 4px;
  background: var(--tone);
  color: #0b1424;
  font-weight: 700;
}

.quiet {
  color: var(--dim);
  font-size: 0.75rem;
  font-style: italic;
  line-height: 36px;
  text-align: center;
}

@media (min-width: 560px) {
  .notice {
    padding: 6px 10px;
    font-size: clamp(0.75rem, 1.9dvh, 1.1rem);
  }
}
