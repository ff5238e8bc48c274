h2 {
  color: var(--dim);
  font: 600 0.68rem/1.3 var(--font-sans);
  letter-spacing: 0.08em;
  text-transform: uppercase;
  white-space: nowrap;
}

.gauge p {
  color: var(--dim);
  font-size: 0.8rem;
  line-height: 1.25;
  white-space: nowrap;
}

.gauge strong {
  color: var(--foreground);
  font-size: var(--figure-size);
  font-variant-numeric: tabular-nums;
}

.track,
.lamps {
  height: var(--meter-height);
  margin-top: 3px;
}

.track,
.track div,
.lamps i {
  border-radius: 9px;
  background: var(--border);
}

.track div {
  height: 100%;
  background: linear-gradient(90deg, #7a6bd8, #6fe3ff);
  transition: width 0.6s;
}

.lamps {
  display: flex;
  gap: 3px;
}

.lamps i {
  flex: 1;
  transition: background 0.3s;
}

.lamps .lit {
  background: var(--lamp);
  box-shadow: 0 0 6px rgb(255 215 122 / 0.5);
}

.lamps .losing { background: #ff6b5e }
.lamps .gaining { background: var(--mint) }
.gauge.low strong { color: var(--alarm) }

.ledger,
.hauls {
  display: flex;
  margin: 0;
  padding: 0;
  list-style: none;
}

.ledger {
  justify-content: space-between;
  gap: 6px;
  color: var(--dim);
  font-size: 0.75rem;
}

.ledger b {
  display: var(--ledger-figure, inline);
  color: var(--foreground);
  font-size: var(--ledger-size, 1em);
  line-height: 1.2;
}

.drifting b { color: #c4b5ff }
.stuck b { color: #6fcdf2 }
.rescued b { color: var(--mint) }

.hauls {
  flex-wrap: wrap;
  align-content: start;
  gap: 5px;
  min-height: 0;
  overflow-y: auto;
}

.hauls li {
  margin: 0;
  padding: 2px 9px;
  border-radius: 99px;
  background: rgb(111 205 242 / 0.13);
  font-size: 0.8rem;
  font-weight: 600;
}

.hauls small {
  color: var(--dim);
}

.hauls .golden {
  background: rgb(255 215 122 / 0.14);
  color: var(--lamp);
}
