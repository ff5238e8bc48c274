h2 {
  outline: none;
}

ul {
  display: grid;
  gap: 12px;
  padding: 0;
  list-style: none;
}

li {
  display: grid;
  grid-template-columns: auto 1fr;
  gap: 12px;
  margin: 0;
}

li :global(svg) {
  width: 22px;
  height: 22px;
  color: #6fe3ff;
}

li p {
  margin: 0;
}

strong {
  color: var(--lamp);
}

/* The points are taller than most windows, and mustn't push the way back out of sight. */
footer {
  position: sticky;
  bottom: 0;
  background: var(--popover);
  box-shadow: 0 16px 0 24px var(--popover);
}
