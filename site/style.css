@import "stet/look";

@palette { color: #12708c; gray: warm }

:root {
  --radius: 12px;
  --font-sans: ui-rounded, "Trebuchet MS", system-ui, sans-serif;
  --font-heading: "Iowan Old Style", Georgia, "Liberation Serif", serif;
  --ink: #1d3345;
  --paper: #fffaf0;
  --sand: #f3e6cf;
  --coral: #c93f2a;
  --gold: #ffc83d;
}

html {
  background: #12384a;
}

.page {
  max-width: 1400px;
  margin-inline: auto;
  padding: 0 20px 20px;
  color: var(--ink);
  background: none;
}

.masthead {
  display: flex;
  align-items: center;
  gap: 8px;
  min-height: 64px;
  color: var(--paper);
}

.masthead h1 {
  margin: 0 auto 0 0;
  font-size: clamp(1.25rem, 4vw, 2rem);
  white-space: nowrap;
}

.masthead em {
  color: var(--gold);
}

.page > main {
  display: grid;
  grid-template-columns: minmax(0, 1fr) 370px;
  gap: 16px;
}

.arena {
  overflow: hidden;
  border-radius: 18px;
  background: var(--paper);
}

.arena canvas {
  display: block;
  width: 100%;
  aspect-ratio: 960 / 560;
}
