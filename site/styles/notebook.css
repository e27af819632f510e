.panel {
  display: flex;
  flex-direction: column;
  gap: 10px;
  /* It's as tall as the arena beside it, and scrolls if it holds more. */
  contain: size;
  overflow-y: auto;
  padding: 18px;
  border-radius: 18px;
  background: var(--paper);
}

.panel > * {
  flex: none;
}

.panel h2 {
  margin: 0;
  font: 700 1.6rem / 1.2 var(--font-heading);
}

.how {
  display: grid;
  gap: 14px;
  margin: 4px 0 0;
  padding: 0;
  list-style: none;
  counter-reset: step;
}

.how li {
  position: relative;
  margin: 0;
  padding-left: 38px;
  counter-increment: step;
}

.how li::before {
  content: counter(step);
  position: absolute;
  left: 0;
  width: 26px;
  border-radius: 50%;
  background: var(--gold);
  font-weight: 700;
  line-height: 26px;
  text-align: center;
}

.entries {
  display: grid;
  gap: 6px;
  margin: 0 -8px;
  padding: 0;
  list-style: none;
}

.entry {
  --tile: 30px;
  display: grid;
  grid-template-columns: minmax(0, 1fr) auto;
  align-items: center;
  gap: 8px 4px;
  margin: 0;
  padding: 6px 4px 10px 10px;
  border-radius: 12px;
  background: #f5f0e6;
}

.entry.rewarded {
  background: #ffefc2;
}

.entry p {
  margin: 0;
  font-size: 0.8rem;
}

.entry .tiles {
  grid-column: 1;
}

.entry button {
  grid-area: 1 / 2 / 3;
}
