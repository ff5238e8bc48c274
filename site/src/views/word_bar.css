.word-bar {
  grid-area: bar;
  position: relative;
  display: flex;
  justify-content: center;
  gap: 12px;
  padding: 8px 12px;
  border-top: 1px solid var(--border);
}

button {
  flex: none;
  height: auto;
}

.fuse {
  position: absolute;
  top: -3px;
  height: 5px;
  border-radius: 9px;
  background: var(--lamp);
}

.wait,
.lift {
  min-width: 7rem;
}

/* A double tap mustn't zoom the page. */
.wait {
  touch-action: manipulation;
}

@media (max-width: 700px), (max-height: 539px) {
  .word-bar {
    gap: 5px;
    padding-inline: 6px;
  }

  button,
  .wait,
  .lift {
    flex-direction: column;
    gap: 2px;
    min-width: 54px;
    padding: 0 5px;
    font-size: 0.7rem;
  }
}
