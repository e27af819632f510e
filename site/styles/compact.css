/* A narrow or short screen has smaller parts, and two rows of buttons. picture.css has the same
   condition, and sideways.css builds on this. */
@media (max-width: 640px), (max-height: 500px) {
  .page {
    --bar-height: 52px;
    --page-margin: 8px;
    --panel-gap: 8px;
  }

  .masthead {
    position: relative;
    gap: 4px;
  }

  .masthead h1 {
    font-size: min(5.2vw, 1.4rem);
  }

  .masthead button {
    width: 36px;
    min-width: 0;
    padding: 0;
  }

  .masthead button span {
    display: none;
  }

  /* There's no room in the bar, so the count sits on the corner of the picture. */
  .fish {
    position: absolute;
    inset: calc(var(--bar-height) + 8px) auto auto 0;
    padding: 2px 10px;
    border-radius: 99px;
    background: var(--ink);
    font-size: 0.8rem;
  }

  .controls {
    --side: 10px;
    --foot: 16px;
    gap: 10px;
    padding-top: 10px;
  }

  /* Two lines are kept for it, so that the buttons don't move under a finger. */
  .narration {
    align-content: center;
    min-height: 2.6em;
    font-size: 1rem;
  }

  .current {
    --tile: 34px;
    gap: 8px;
  }

  .current h2 {
    font-size: 0.9rem;
  }

  .pad {
    grid-template-columns: repeat(3, 1fr) 56px;
    gap: 10px 6px;
  }

  .pad .shortcut {
    display: none;
  }

  .pad button {
    height: 64px;
    font-size: min(1em, 3.7vw);
  }

  .pad .easier {
    grid-area: 1 / 4;
    line-height: 1;
    white-space: normal;
  }

  .pad .easier > svg {
    width: 20px;
    height: 20px;
  }

  .slate {
    grid-template: "hint hint" "row row" "finding tools" / minmax(0, 1fr) auto;
  }

  .finding {
    justify-self: start;
    font-size: 1rem;
  }

  .comparison {
    --tile: 38px;
    grid-template-columns: minmax(0, 1fr);
  }

  .comparison h2 {
    grid-row: auto;
    text-align: left;
  }

  .comparison h2:has(+ .yours) {
    margin-top: 0;
  }

  /* These tiles have to shrink, and their question marks would then hide them. */
  .last-slate:has(> :nth-child(9)) {
    --tile: 30px;
  }
}
