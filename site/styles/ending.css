.comparison {
  --tile: 52px;
  display: grid;
  grid-template-columns: auto minmax(0, 560px);
  align-content: center;
  justify-content: center;
  gap: 6px 24px;
  min-height: var(--controls-height);
  padding: 14px 18px;
}

/* Three rows take little more room than two. */
.comparison:has(.yours):has(.last-slate) {
  --tile: 34px;
  padding-block: 10px 4px;
}

.comparison h2 {
  grid-row: span 2;
  margin: 0;
  font: 700 1.4rem / var(--tile) var(--font-heading);
  text-align: right;
}

.comparison p {
  margin: 0 0 4px;
}

/* A fish stands above its tile, and the tile rises while it's played. */
.yours,
.comparison h2:has(+ .yours) {
  margin-top: calc(var(--tile) / 4);
}

.comparison h2:focus {
  outline: none;
}

.panel > footer {
  position: sticky;
  bottom: -18px;
  z-index: 2;
  display: flex;
  flex-wrap: wrap;
  gap: 8px;
  margin: auto -18px -18px;
  padding: 12px 18px 16px;
  border-top: 1px solid var(--sand);
  background: var(--paper);
}

.panel > footer button {
  flex: 1;
  white-space: nowrap;
}

.summary {
  margin: 0 0 12px;
}

.belief {
  --tile: 34px;
  display: grid;
  grid-template-columns: 72px 1fr;
  align-items: center;
  gap: 2px 12px;
  margin: 0;
  padding: 10px;
  border-radius: 12px;
  background: var(--pale-sand);
}

.belief .tiles {
  grid-row: span 2;
}

.belief h3 {
  margin: 0;
  font: italic 700 1.15rem / 1.2 var(--font-heading);
}

.belief p {
  margin: 0;
  font-size: 0.8rem;
}

.belief .kept {
  color: var(--coral);
}
