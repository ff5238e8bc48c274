.total {
  color: var(--dim);
}

.total strong {
  display: block;
  color: var(--lamp);
  font-size: 3rem;
  line-height: 1;
}

dl {
  display: grid;
  gap: 0;
  margin-top: 16px;
}

dl div {
  display: flex;
  justify-content: space-between;
  align-items: baseline;
  gap: 12px;
  padding-block: 7px;
  border-top: 1px solid var(--border);
}

dt,
dd {
  margin: 0;
}

dt {
  color: var(--dim);
  font-weight: 400;
}

dd {
  font-weight: 600;
  text-align: right;
}

h3 {
  margin: 16px 0 0;
  font-size: 1rem;
}

.calls {
  margin-top: 6px;
  font-size: 0.85rem;
  line-height: 1.25;
}

.calls div {
  padding-block: 4px;
}

.calls b {
  display: block;
  color: var(--foreground);
}

.calls small {
  display: block;
  color: var(--dim);
  font-weight: 400;
}

.answered dd {
  color: var(--mint);
}

/* The focus starts on a button here, and mustn't scroll the score away to reach it. */
footer {
  position: sticky;
  bottom: 0;
  background: var(--popover);
  box-shadow: 0 16px 0 24px var(--popover);
  margin-top: 20px;
}
