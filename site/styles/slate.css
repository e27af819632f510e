/* The desk is the box around the buttons and the open slate. The move buttons are then drawn in
   chalk, since they only write. */
.desk {
  display: grid;
  grid-template-columns: minmax(0, 1fr);
  gap: 8px;
  scroll-margin: 8px;
}

.desk.open {
  margin: 0 calc(-1 * var(--side)) calc(-1 * var(--foot));
  padding: 8px var(--side) var(--foot);
  color: var(--paper);
  background: var(--slate);
}

.desk.open :focus-visible {
  outline-color: var(--gold);
}

.desk.open .pad .move {
  border: 2px dashed var(--fill);
  color: var(--fill);
  background: none;
  box-shadow: none;
}

.pad .move > .chalk {
  position: absolute;
  inset: 3px auto auto 3px;
  width: 12px;
  height: 12px;
}

.desk.open .pad .move kbd kbd {
  color: var(--paper);
  background: rgb(255 255 255 / 0.15);
}

.pad .slate-button {
  --fill: var(--slate);
  --edge: #14211f;
  color: var(--paper);
}

.desk.open .slate-button {
  --fill: var(--paper);
  --edge: #a99c82;
  color: var(--ink);
}

.slate {
  display: grid;
  grid-template: "hint finding finding" "row row tools" / minmax(0, 1fr) auto auto;
  align-items: center;
  gap: 2px 10px;
}

.slate:focus {
  outline: none;
}

.slate p {
  margin: 0;
}

.slate .hint {
  grid-area: hint;
  font-size: 0.8rem;
  line-height: 22px;
}

.slate .refusing {
  color: var(--gold);
  font-weight: 700;
}

.finding {
  grid-area: finding;
  justify-self: end;
  font: italic 700 1.1rem / 1 var(--font-heading);
}

.tools {
  grid-area: tools;
  display: flex;
  gap: 4px;
}

.tools button {
  border: 1px solid rgb(255 255 255 / 0.4);
  color: var(--paper);
  background: none;
}

.tools button:hover {
  background: var(--hover-on-dark);
}

/* A step is a tile and its gap. Half of one is left at each end, for the first and last places. */
.slate-row {
  --step: calc(100% / (var(--limit) + 1));
  position: relative;
  grid-area: row;
  max-width: calc(42px * (var(--limit) + 1));
  color: var(--ink);
}

.slate-row .tiles {
  align-items: center;
  justify-content: center;
  gap: 0;
  height: 46px;
}

.slate-row li {
  flex: 0 0 calc(var(--step) - 5px);
  margin-inline: 2.5px;
}

.slate-row .slot {
  border-color: var(--edge-on-dark);
}

.places {
  position: absolute;
  inset: 0;
  display: flex;
}

.places button {
  --steps: 1;
  position: relative;
  flex: 0 0 calc(var(--step) * var(--steps));
  min-width: 0;
  height: 100%;
  padding: 0;
  background: none;
  touch-action: manipulation;
}

/* The empty slots all lead to the end. */
.places button:last-child {
  --steps: calc(var(--limit) + 1 - var(--size));
}

.desk.open .places button:focus-visible {
  outline: none;
}

.places [aria-current="true"]::before {
  content: "";
  position: absolute;
  inset: 1px auto 1px calc(50% / var(--steps) - 1.5px);
  width: 3px;
  border-radius: 2px;
  background: var(--gold);
}
