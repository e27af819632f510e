.controls {
  --side: 18px;
  --foot: 20px;
  display: grid;
  grid-template-columns: minmax(0, 1fr);
  gap: 14px;
  padding: 14px var(--side) var(--foot);
}

.controls:focus {
  outline: none;
}

.narration {
  margin: 0;
  /* The longest line just fits, so the buttons below stay put. */
  font: italic min(1.2rem, 2.5cqw) / 1.3 var(--font-heading);
  text-align: center;
}

.current {
  --tile: 44px;
  display: flex;
  align-items: center;
  justify-content: center;
  gap: 14px;
}

.current h2 {
  margin: 0;
  font-size: 1.25rem;
  white-space: nowrap;
}

.current .tiles {
  min-width: 0;
}

.current li {
  width: var(--tile);
}

.pad {
  display: grid;
  grid-template-columns: repeat(2, 1.15fr) repeat(4, 1fr) 1.1fr 0.75fr;
  gap: min(10px, 1cqw);
}

.pad button {
  position: relative;
  display: grid;
  place-content: center;
  place-items: center;
  gap: 2px;
  height: 70px;
  padding: 0;
  border: 1.5px solid var(--edge);
  color: var(--ink);
  background: var(--fill);
  box-shadow: 0 4px 0 var(--edge);
  font-size: min(1em, 1.8cqw);
  font-weight: 700;
  touch-action: manipulation;
}

.pad button > svg {
  width: 28px;
  height: 28px;
}

.pad .shortcut {
  position: absolute;
  inset: 2px 2px auto auto;
}

.pad kbd kbd {
  border: 0;
  color: var(--ink);
  background: rgb(255 255 255 / 0.45);
  box-shadow: none;
}

.pad button:hover {
  filter: brightness(1.04);
}

.pad button:active {
  translate: 0 3px;
  box-shadow: 0 1px 0 var(--edge);
}

.pad .ta-da {
  --fill: var(--gold);
  --edge: #b98700;
}

.pad .easier {
  --fill: white;
  --edge: var(--coral);
}
