@media (max-width: 960px) {
  .page > main {
    grid-template-columns: minmax(0, 1fr);
  }

  .panel {
    contain: none;
    overflow: clip;
  }

  .panel > footer {
    position: static;
  }
}

/* A touch screen's larger text would run off the end of the bar. */
@media (max-width: 739px) and (pointer: coarse) {
  .masthead button span {
    display: none;
  }
}

@media (max-width: 640px), (max-height: 500px) {
  .page {
    padding: 0 8px 8px;
  }

  .page > main {
    gap: 8px;
  }

  .masthead {
    position: relative;
    gap: 4px;
    min-height: 52px;
  }

  .masthead h1 {
    font-size: min(5.2vw, 1.4rem);
  }

  .masthead button {
    width: 36px;
    min-width: 0;
    padding: 0;
  }

  .masthead button span {
    display: none;
  }

  /* There's no room in the bar, so the count sits on the corner of the picture. */
  .fish {
    position: absolute;
    inset: 60px auto auto 0;
    padding: 2px 10px;
    border-radius: 99px;
    background: var(--ink);
    font-size: 0.8rem;
  }

  .arena canvas {
    --full-height: 75cqw;
    --room: calc(100svh - 316px);
    --sky: min(72px, 20cqw);
  }

  .controls {
    --side: 10px;
    --foot: 16px;
    gap: 10px;
    padding-top: 10px;
  }

  /* Two lines are kept for it, so that the buttons don't move under a finger. */
  .narration {
    align-content: center;
    min-height: 2.6em;
    font-size: 1rem;
  }

  .current {
    --tile: 34px;
    gap: 8px;
  }

  .current h2 {
    font-size: 0.9rem;
  }

  .pad {
    grid-template-columns: repeat(3, 1fr) 56px;
    gap: 10px 6px;
  }

  .pad .shortcut {
    display: none;
  }

  .pad button {
    height: 64px;
    font-size: min(1em, 3.7vw);
  }

  .pad .easier {
    grid-area: 1 / 4;
    line-height: 1;
    white-space: normal;
  }

  .pad .easier > svg {
    width: 20px;
    height: 20px;
  }

  .slate {
    grid-template: "hint hint" "row row" "finding tools" / minmax(0, 1fr) auto;
  }

  .finding {
    justify-self: start;
    font-size: 1rem;
  }

  .comparison {
    --tile: 38px;
    grid-template-columns: minmax(0, 1fr);
  }

  .comparison h2 {
    grid-row: auto;
    text-align: left;
  }

  .comparison h2:has(+ .yours) {
    margin-top: 0;
  }

  /* These tiles have to shrink, and their question marks would then hide them. */
  .last-slate:has(> :nth-child(9)) {
    --tile: 30px;
  }
}

/* A phone on its side, or any screen as short, has the buttons beside the picture. */
@media (orientation: landscape) and ((max-width: 640px) or (max-height: 500px)) {
  .page {
    max-width: 1400px;
  }

  .masthead {
    min-height: 44px;
  }

  .fish {
    top: 52px;
  }

  .arena {
    display: grid;
    grid-template-columns: minmax(0, 1fr) max(300px, 50%);
    align-items: center;
  }

  .arena canvas {
    --full-height: calc(min(100cqw - 300px, 50cqw) * 3 / 4);
    --room: calc(100svh - 56px);
    --sky: 0px;
    /* The ending's rows can be taller than the screen. */
    align-self: start;
  }

  .controls {
    --side: 8px;
    --foot: 10px;
    gap: 6px;
    padding-top: 8px;
  }

  .narration {
    font-size: clamp(0.8rem, 2cqw, 1rem);
  }

  .desk {
    gap: 6px;
  }

  .desk.open {
    padding-top: 2px;
  }

  .pad {
    grid-template-columns: 1.5fr 1.5fr 1.3fr 1.1fr;
    gap: 8px 5px;
  }

  .pad button {
    height: clamp(50px, 50svh - 116px, 64px);
    padding-inline: 3px;
    font-size: clamp(11px, 1.85cqw, min(1em, 3.7svh));
    line-height: 1.1;
    white-space: normal;
  }

  .pad button > svg {
    width: clamp(20px, 6.5svh, 28px);
    height: auto;
  }

  .pad .easier > svg {
    width: clamp(12px, 20svh - 52px, 20px);
    height: auto;
  }

  .slate {
    gap: 0 6px;
  }

  .slate .hint {
    line-height: 18px;
  }

  .finding {
    font-size: clamp(0.8rem, 2cqw, 1rem);
  }
}

/* The focus starts at one of the levels, so all three have to fit without scrolling. */
@media (max-height: 400px) {
  .levels[open] {
    gap: 6px;
    padding-block: 12px;
  }

  .level {
    padding-block: 4px;
  }
}
