@import "stet/look";

@palette { color: #0b7a6b; gray: warm }

/* A color means one thing everywhere: green is the call, amber a gap, and red a conflict or a mistake. */
:root {
  --paper: light-dark(#f8f6f1, #171615);
  --live: light-dark(#087262, #4fd6bd);
  --live-wash: light-dark(#dcf3ec, #123a34);
  --unhandled: light-dark(#8a5200, #f3bd5e);
  --unhandled-wash: light-dark(#fdf0d2, #3a2c10);
  --fault: light-dark(#b92626, #ff9189);
  --fault-wash: light-dark(#fde5e2, #451c1a);
}

.app {
  display: flex;
  flex-direction: column;
  height: 100dvh;
}

h1, h2, h3, p {
  margin: 0;
}

.app > main {
  flex: 1;
  min-height: 0;
}

.one-column {
  display: grid;
  grid-template: min(90vw, 30rem) 29rem 24rem 80svh / 100%;
  gap: 1px;
  overflow: auto;
  background: var(--border);
}

.panel {
  display: flex;
  flex-direction: column;
  height: 100%;
  min-width: 0;
  background: var(--background);
}

.panel > header {
  display: flex;
  flex: none;
  flex-wrap: wrap;
  gap: 0.25rem 0.5rem;
  align-items: center;
  min-height: 2.5rem;
  padding: 0.25rem 0.875rem;
  border-bottom: 1px solid var(--border);
}

.panel > header h2 {
  font-size: 0.875rem;
}

/* A tip lies over the next cell, which still has to take a click. */
.cell-tip {
  pointer-events: none;
}
