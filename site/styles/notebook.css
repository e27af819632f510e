.panel {
  display: flex;
  flex-direction: column;
  gap: 10px;
  /* It's as tall as the arena beside it, and scrolls if it holds more. */
  contain: size;
  overflow-y: auto;
  padding: 18px;
  border-radius: 18px;
  background: var(--paper);
}

.panel > * {
  flex: none;
}

.panel h2 {
  margin: 0;
  font: 700 1.6rem / 1.2 var(--font-heading);
}

.entries {
  display: grid;
  gap: 6px;
  margin: 0 -8px;
  padding: 0;
  list-style: none;
}

.entry {
  --tile: 30px;
  position: relative;
  display: grid;
  grid-template-columns: minmax(0, 1fr) auto;
  align-items: center;
  gap: 8px 4px;
  margin: 0;
  padding: 6px 4px 10px 10px;
  border-radius: 12px;
  background: var(--pale-sand);
}

.entry.rewarded {
  background: var(--pale-gold);
}

.entry p {
  margin: 0;
  font-size: 0.8rem;
}

.entry .tiles {
  grid-area: 2 / 1 / 3 / 3;
}

.entry:has(.repeat) .tiles {
  margin-right: 30px;
}

.entry .copy {
  grid-area: 1 / 2;
  margin-block: -4px;
  padding-inline: 6px;
  color: var(--primary);
  font-size: 0.8rem;
}

.entry .repeat {
  grid-area: 2 / 2;
  justify-self: end;
}

.clash {
  grid-area: 3 / 1 / 4 / 3;
  margin: 2px 6px 0 0;
  padding: 2px 10px;
  border-radius: 6px;
  color: white;
  background: var(--coral);
  font-size: 0.8rem;
  font-weight: 700;
}

/* The words below have a tail, which points up at their move. */
.tile.clashing::before {
  content: "";
  position: absolute;
  top: calc(100% + 1px);
  width: 16px;
  height: 12px;
  background: var(--coral);
  clip-path: polygon(50% 0, 100% 100%, 0 100%);
}

.tile.clashing {
  box-shadow: 0 0 0 2.5px var(--coral);
}
