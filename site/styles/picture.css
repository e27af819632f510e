/* The picture's size, on every screen. It's drawn 960 by 560, and stage.stet crops that to fit the
   canvas. It's as large as it can be while the top bar and the buttons stay in view.

   The heights of the controls are the sums of their rows, rounded up. They have to follow
   controls.css and compact.css. */
.page {
  /* The line is 25px, the try 44px and the buttons 70px, with 14px above each and 20px below. */
  --controls-height: 201px;
  --under-picture: var(--controls-height);
  /* A few pixels are left over, in case the fonts are taller. */
  --spare: 7px;
  --taken-height: calc(var(--bar-height) + var(--under-picture) + var(--spare));
  --taken-width: calc(var(--panel-width) + var(--panel-gap) + 2 * var(--page-margin));
  /* A short screen narrows the page to suit the picture, until the buttons would be cramped. */
  max-width: max(
    1040px,
    (100dvh - var(--taken-height) - var(--page-margin)) * 960 / 560 + var(--taken-width)
  );
}

.arena canvas {
  /* Its height if it fills the arena's width. */
  --full-height: calc(100cqw * 560 / 960);
  /* With less room than that it gets narrower too, but it's never too small to watch. */
  --room: max(100svh - var(--taken-height), 190px);
  --picture: min(var(--full-height), var(--room));
  /* About how much taller the controls are with the slate open. */
  --sky: min(48px, 8cqw);
  display: block;
  width: min(100%, var(--picture) * 960 / 560);
  height: var(--picture);
  margin-inline: auto;
}

/* The picture gives up that much sky, so that the buttons stay about where they were. At twice as
   wide as it's high, it has lost 80 of its 560, and nothing happens in those. */
.arena:has(.slate) canvas {
  height: calc(var(--picture) - var(--sky));
  max-width: calc((var(--picture) - var(--sky)) * 2);
}

/* On the screens of compact.css, it loses its sides to be 4 by 3. */
@media (max-width: 640px), (max-height: 500px) {
  .page {
    /* The line is 42px, the try 34px and the buttons 138px, with 10px above each and 16px below. */
    --under-picture: 260px;
    --spare: 4px;
  }

  .arena canvas {
    --full-height: calc(100cqw * 3 / 4);
    --sky: min(72px, 20cqw);
  }
}

/* Those of sideways.css get the block above too, and have the controls beside the picture. */
@media (orientation: landscape) and ((max-width: 640px) or (max-height: 500px)) {
  .page {
    /* The controls take half of the width, or this if it's more. */
    --controls-width: 300px;
    --under-picture: var(--page-margin);
    max-width: 1400px;
  }

  .arena {
    display: grid;
    grid-template-columns: minmax(0, 1fr) max(var(--controls-width), 50%);
    align-items: center;
  }

  .arena canvas {
    --full-height: calc(min(100cqw - var(--controls-width), 50cqw) * 3 / 4);
    --sky: 0px;
    /* The ending's rows can be taller than the screen. */
    align-self: start;
  }
}
