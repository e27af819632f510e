html {
  /* index.html gives the browser's own bars this color too. */
  background: #12384a;
}

.page {
  /* picture.css works out the sizes of the page and the picture from these. */
  --bar-height: 64px;
  --page-margin: 20px;
  --panel-width: 370px;
  --panel-gap: 16px;
  margin-inline: auto;
  padding: 0 var(--page-margin) var(--page-margin);
  color: var(--ink);
  background: none;
}

.masthead {
  display: flex;
  align-items: center;
  gap: 8px;
  min-height: var(--bar-height);
  color: var(--paper);
}

.masthead h1 {
  margin: 0 auto 0 0;
  font-size: clamp(1.25rem, 4vw, 2rem);
  white-space: nowrap;
}

.masthead em {
  color: var(--gold);
}

.masthead button {
  border-color: var(--edge-on-dark);
  color: var(--paper);
  background: none;
  white-space: nowrap;
}

.masthead button:hover {
  background: var(--hover-on-dark);
}

/* A touch screen's larger text would run off the end of the bar. */
@media (max-width: 739px) and (pointer: coarse) {
  .masthead button span {
    display: none;
  }
}

.fish {
  display: flex;
  align-items: center;
  gap: 6px;
  margin: 0 8px;
  color: var(--gold);
  font-weight: 700;
  white-space: nowrap;
}

.page > main {
  display: grid;
  grid-template-columns: minmax(0, 1fr) var(--panel-width);
  gap: var(--panel-gap);
}

.arena {
  container-type: inline-size;
  overflow: hidden;
  border-radius: 18px;
  background: var(--paper);
}
