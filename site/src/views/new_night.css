.tides {
  display: grid;
  gap: 8px;
}

.tides button {
  display: grid;
  grid-template-columns: 1fr auto;
  gap: 2px 12px;
  height: auto;
  padding: 12px 16px;
  text-align: left;
  white-space: normal;
}

strong {
  font-size: 1.1rem;
}

b {
  color: var(--lamp);
}

span {
  grid-column: 1 / -1;
  color: var(--dim);
  font-weight: 400;
}
