html {
  background: #12384a;
}

.page {
  /* The picture shrinks on a short screen, so that the buttons under it stay in view. */
  max-width: max(1040px, (100dvh - 292px) * 960 / 560 + 426px);
  margin-inline: auto;
  padding: 0 20px 20px;
  color: var(--ink);
  background: none;
}

.masthead {
  display: flex;
  align-items: center;
  gap: 8px;
  min-height: 64px;
  color: var(--paper);
}

.masthead h1 {
  margin: 0 auto 0 0;
  font-size: clamp(1.25rem, 4vw, 2rem);
  white-space: nowrap;
}

.masthead em {
  color: var(--gold);
}

.masthead button {
  border-color: rgb(255 255 255 / 0.3);
  color: var(--paper);
  background: none;
  white-space: nowrap;
}

.masthead button:hover {
  background: rgb(255 255 255 / 0.12);
}

.fish {
  display: flex;
  align-items: center;
  gap: 6px;
  margin: 0 8px;
  color: var(--gold);
  font-weight: 700;
  white-space: nowrap;
}

.page > main {
  display: grid;
  grid-template-columns: minmax(0, 1fr) 370px;
  gap: 16px;
}

.arena {
  container-type: inline-size;
  overflow: hidden;
  border-radius: 18px;
  background: var(--paper);
}

.arena canvas {
  --full-height: calc(100cqw * 560 / 960);
  --sky: min(48px, 8cqw);
  /* What the bar and the buttons leave. If that's less, the picture gets narrower too. */
  --room: calc(100svh - 272px);
  --picture: min(var(--full-height), max(var(--room), 190px));
  display: block;
  width: min(100%, var(--picture) * 960 / 560);
  height: var(--picture);
  margin-inline: auto;
}
