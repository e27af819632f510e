@import "stet/look";

@palette { color: #12708c; gray: warm }

:root {
  --radius: 12px;
  --font-sans: ui-rounded, "Trebuchet MS", system-ui, sans-serif;
  --font-heading: "Iowan Old Style", Georgia, "Liberation Serif", serif;
  --ink: #1d3345;
  --paper: #fffaf0;
  --sand: #f3e6cf;
  --coral: #c93f2a;
  --gold: #ffc83d;
}

html {
  background: #12384a;
}

.page {
  /* The picture shrinks on a short screen, so that the buttons under it stay in view. */
  max-width: max(1040px, (100dvh - 292px) * 960 / 560 + 426px);
  margin-inline: auto;
  padding: 0 20px 20px;
  color: var(--ink);
  background: none;
}

.masthead {
  display: flex;
  align-items: center;
  gap: 8px;
  min-height: 64px;
  color: var(--paper);
}

.masthead h1 {
  margin: 0 auto 0 0;
  font-size: clamp(1.25rem, 4vw, 2rem);
  white-space: nowrap;
}

.masthead em {
  color: var(--gold);
}

.masthead button {
  border-color: rgb(255 255 255 / 0.3);
  color: var(--paper);
  background: none;
  white-space: nowrap;
}

.masthead button:hover {
  background: rgb(255 255 255 / 0.12);
}

.fish {
  display: flex;
  align-items: center;
  gap: 6px;
  margin: 0 8px;
  color: var(--gold);
  font-weight: 700;
  white-space: nowrap;
}

.page > main {
  display: grid;
  grid-template-columns: minmax(0, 1fr) 370px;
  gap: 16px;
}

.arena {
  container-type: inline-size;
  overflow: hidden;
  border-radius: 18px;
  background: var(--paper);
}

.arena canvas {
  display: block;
  width: 100%;
  aspect-ratio: 960 / 560;
}

/* Moves */

.move-left { --fill: #bfe3f7; --edge: #4a94c4 }
.move-right { --fill: #c6ebc9; --edge: #4c9e62 }
.move-spin { --fill: #ddd0f7; --edge: #8868cc }
.move-bow { --fill: #fbcfd9; --edge: #d1607f }
.move-header { --fill: #ffd9ae; --edge: #d98529 }

.tiles {
  display: flex;
  gap: calc(var(--tile) / 9);
  margin: 0;
  padding: 0;
  list-style: none;
}

.tile,
.slot {
  position: relative;
  display: grid;
  flex: 0 1 var(--tile);
  place-items: center;
  min-width: 0;
  margin: 0;
  aspect-ratio: 1;
  border-radius: 26%;
}

.tile {
  background: var(--fill);
  box-shadow: inset 0 0 0 1.5px var(--edge);
}

.tile > svg {
  width: 60%;
  height: 60%;
}

.slot {
  border: 1.5px dashed #cdbb9c;
}

.tile.playing {
  outline: 3px solid var(--gold);
  translate: 0 -5px;
  transition: translate 150ms;
}

.tile.ahead {
  opacity: 0.4;
}

.tile.barked {
  box-shadow: 0 0 0 2px var(--ink);
}

.tile.flourish {
  border: 1.5px dashed var(--edge);
  color: #76828c;
  background: white;
  box-shadow: none;
}

.tile.flourish::after {
  content: "?" / "";
  position: absolute;
  inset: auto -10% -16% auto;
  z-index: 1;
  width: 1.4em;
  border-radius: 50%;
  color: white;
  background: var(--coral);
  font: 700 calc(var(--tile) / 3) / 1.4 var(--font-sans);
  text-align: center;
}

.bark-badge {
  position: absolute;
  inset: -24% -16% auto auto;
  z-index: 1;
  display: grid;
  place-items: center;
  width: 54%;
  aspect-ratio: 1;
  border-radius: 50%;
  color: var(--gold);
  background: var(--ink);
}

.bark-badge svg {
  width: 72%;
  height: 72%;
  fill: currentColor;
}

/* Controls */

.controls {
  display: grid;
  grid-template-columns: minmax(0, 1fr);
  gap: 14px;
  padding: 14px 18px 20px;
}

.narration {
  margin: 0;
  /* The longest line just fits, so the buttons below stay put. */
  font: italic min(1.2rem, 2.5cqw) / 1.3 var(--font-heading);
  text-align: center;
}

.current {
  --tile: 44px;
  display: flex;
  align-items: center;
  justify-content: center;
  gap: 14px;
}

.current h2 {
  margin: 0;
  font-size: 1.25rem;
  white-space: nowrap;
}

.current .tiles {
  min-width: 0;
}

.current li {
  width: var(--tile);
}

.pad {
  display: grid;
  grid-template-columns: repeat(6, 1fr);
  gap: 10px;
}

.pad button {
  position: relative;
  display: grid;
  place-content: center;
  place-items: center;
  gap: 2px;
  height: 70px;
  padding: 0;
  border: 1.5px solid var(--edge);
  color: var(--ink);
  background: var(--fill);
  box-shadow: 0 4px 0 var(--edge);
  font-weight: 700;
  touch-action: manipulation;
}

.pad button > svg {
  width: 28px;
  height: 28px;
}

.pad .shortcut {
  position: absolute;
  inset: 4px 4px auto auto;
}

.pad kbd kbd {
  border: 0;
  color: var(--ink);
  background: rgb(255 255 255 / 0.45);
  box-shadow: none;
}

.pad button:hover {
  filter: brightness(1.04);
}

.pad button:active {
  translate: 0 3px;
  box-shadow: 0 1px 0 var(--edge);
}

.pad .ta-da {
  --fill: var(--gold);
  --edge: #b98700;
}

/* The notebook */

.panel {
  display: flex;
  flex-direction: column;
  gap: 10px;
  /* It's as tall as the arena beside it, and scrolls if it holds more. */
  contain: size;
  overflow-y: auto;
  padding: 18px;
  border-radius: 18px;
  background: var(--paper);
}

.panel > * {
  flex: none;
}

.panel h2 {
  margin: 0;
  font: 700 1.6rem / 1.2 var(--font-heading);
}

.how {
  display: grid;
  gap: 14px;
  margin: 4px 0 0;
  padding: 0;
  list-style: none;
  counter-reset: step;
}

.how li {
  position: relative;
  margin: 0;
  padding-left: 38px;
  counter-increment: step;
}

.how li::before {
  content: counter(step);
  position: absolute;
  left: 0;
  width: 26px;
  border-radius: 50%;
  background: var(--gold);
  font-weight: 700;
  line-height: 26px;
  text-align: center;
}

.entries {
  display: grid;
  gap: 6px;
  margin: 0 -8px;
  padding: 0;
  list-style: none;
}

.entry {
  --tile: 30px;
  display: grid;
  grid-template-columns: minmax(0, 1fr) auto;
  align-items: center;
  gap: 8px 4px;
  margin: 0;
  padding: 6px 4px 10px 10px;
  border-radius: 12px;
  background: #f5f0e6;
}

.entry.rewarded {
  background: #ffefc2;
}

.entry p {
  margin: 0;
  font-size: 0.8rem;
}

.entry .tiles {
  grid-column: 1;
}

.entry button {
  grid-area: 1 / 2 / 3;
}

/* The ending */

.comparison {
  --tile: 52px;
  display: grid;
  grid-template-columns: auto minmax(0, 560px);
  align-content: center;
  justify-content: center;
  gap: 6px 24px;
  min-height: 201px;
  padding: 14px 18px;
}

.comparison h2 {
  grid-row: span 2;
  margin: 0;
  font: 700 1.4rem / var(--tile) var(--font-heading);
  text-align: right;
}

.comparison p {
  margin: 0 0 4px;
}

.comparison h2:focus {
  outline: none;
}

.panel > footer {
  position: sticky;
  bottom: -18px;
  z-index: 2;
  display: flex;
  flex-wrap: wrap;
  gap: 8px;
  margin: auto -18px -18px;
  padding: 12px 18px 16px;
  border-top: 1px solid var(--sand);
  background: var(--paper);
}

.panel > footer button {
  flex: 1;
  white-space: nowrap;
}

.summary {
  margin: 0 0 12px;
}

.belief {
  --tile: 34px;
  display: grid;
  grid-template-columns: 72px 1fr;
  align-items: center;
  gap: 2px 12px;
  margin: 0;
  padding: 10px;
  border-radius: 12px;
  background: #f5f0e6;
}

.belief .tiles {
  grid-row: span 2;
}

.belief h3 {
  margin: 0;
  font: italic 700 1.15rem / 1.2 var(--font-heading);
}

.belief p {
  margin: 0;
  font-size: 0.8rem;
}

.belief .kept {
  color: var(--coral);
}

/* Dialogs */

dialog h2 {
  font: 700 1.5rem / 1.2 var(--font-heading);
}

dialog .how {
  margin-block: 14px 20px;
}

.toasts {
  --toasts-inset: 76px auto auto 50%;
  translate: -50% 0;
}

.levels[open] {
  display: grid;
  gap: 10px;
}

.levels > * {
  margin: 0;
}

.level {
  display: grid;
  justify-content: start;
  gap: 2px;
  height: auto;
  padding: 12px 16px;
  border: 1.5px solid #e0c371;
  background: #ffefc2;
  font-weight: 400;
  text-align: left;
  white-space: normal;
}

.level:hover {
  background: var(--gold);
}

.level b {
  font: 700 1.25rem var(--font-heading);
}

/* Narrow screens */

@media (max-width: 960px) {
  .page > main {
    grid-template-columns: minmax(0, 1fr);
  }

  .panel {
    contain: none;
    overflow: clip;
  }

  .panel > footer {
    position: static;
  }
}

@media (max-width: 640px), (max-width: 960px) and (max-height: 500px) {
  .page {
    padding: 0 8px 8px;
  }

  .page > main {
    gap: 8px;
  }

  .masthead {
    position: relative;
    gap: 4px;
    min-height: 52px;
  }

  .masthead h1 {
    font-size: min(5.2vw, 1.4rem);
  }

  .masthead button {
    width: 36px;
    min-width: 0;
    padding: 0;
  }

  /* There's no room in the bar, so the count sits on the corner of the picture. */
  .fish {
    position: absolute;
    inset: 60px auto auto 0;
    padding: 2px 10px;
    border-radius: 99px;
    background: var(--ink);
    font-size: 0.8rem;
  }

  .arena canvas {
    aspect-ratio: 4 / 3;
  }

  .controls {
    gap: 10px;
    padding: 10px 10px 16px;
  }

  /* Two lines are kept for it, so that the buttons don't move under a finger. */
  .narration {
    align-content: center;
    min-height: 2.6em;
    font-size: 1rem;
  }

  .current {
    --tile: 34px;
    gap: 8px;
  }

  .current h2 {
    font-size: 0.9rem;
  }

  .pad {
    grid-template-columns: repeat(3, 1fr);
  }

  .pad .shortcut {
    display: none;
  }

  .pad button {
    height: 64px;
  }

  .comparison {
    --tile: 38px;
    grid-template-columns: minmax(0, 1fr);
  }

  .comparison h2 {
    grid-row: auto;
    text-align: left;
  }
}

/* A phone on its side has the buttons beside the picture. */
@media (min-width: 641px) and (max-width: 960px) and (max-height: 500px) {
  .arena {
    display: grid;
    grid-template-columns: repeat(2, minmax(0, 1fr));
    align-items: center;
  }
}
