.move-left { --fill: #bfe3f7; --edge: #4a94c4 }
.move-right { --fill: #c6ebc9; --edge: #4c9e62 }
.move-spin { --fill: #ddd0f7; --edge: #8868cc }
.move-bow { --fill: #fbcfd9; --edge: #d1607f }
.move-header { --fill: #ffd9ae; --edge: #d98529 }

.tiles {
  display: flex;
  gap: calc(var(--tile) / 9);
  margin: 0;
  padding: 0;
  list-style: none;
}

.tile,
.slot {
  position: relative;
  display: grid;
  flex: 0 1 var(--tile);
  place-items: center;
  min-width: 0;
  margin: 0;
  aspect-ratio: 1;
  border-radius: 26%;
}

.tile {
  background: var(--fill);
  box-shadow: inset 0 0 0 1.5px var(--edge);
}

.tile > svg {
  width: 60%;
  height: 60%;
}

.slot {
  border: 1.5px dashed #cdbb9c;
}

.tile.playing {
  outline: 3px solid var(--gold);
  translate: 0 -5px;
  transition: translate 150ms;
}

.tile.ahead {
  opacity: 0.4;
}

.tile.barked {
  box-shadow: 0 0 0 2px var(--ink);
}

.tile.flourish {
  border: 1.5px dashed var(--edge);
  color: #76828c;
  background: white;
  box-shadow: none;
}

.tile.flourish::after {
  content: "?" / "";
  position: absolute;
  inset: auto -10% -16% auto;
  z-index: 1;
  width: 1.4em;
  border-radius: 50%;
  color: white;
  background: var(--coral);
  font: 700 calc(var(--tile) / 3) / 1.4 var(--font-sans);
  text-align: center;
}

.bark-badge {
  position: absolute;
  inset: -24% -16% auto auto;
  z-index: 1;
  display: grid;
  place-items: center;
  width: 54%;
  aspect-ratio: 1;
  border-radius: 50%;
  color: var(--gold);
  background: var(--ink);
}

.bark-badge svg {
  width: 72%;
  height: 72%;
  fill: currentColor;
}
