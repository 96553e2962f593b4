@import "stet/look";

@palette { color: #a52a2f; gray: warm }

:root {
  --font-sans: "Iowan Old Style", "Palatino Linotype", Palatino, Georgia, "Liberation Serif", serif;
  --font-heading: var(--font-sans);
  --font-size: 16px;
  --radius: 6px;

  --felt: #263d38;
  /* It's fixed to the window, so the guide can have it too with no seam. */
  --lit-felt: radial-gradient(ellipse at 35% 40%, #31504a, var(--felt) 75%) fixed var(--felt);
  --on-felt: #f4ead3;
  --paper: #faf4e6;
  --linen: #dccaa6;
  --rule: #d8c8a6;
  --ink: #38291c;
  --soft-ink: #6e5b45;
  --good: #2f6b32;
  --bad: #a52a2f;
}

html,
body {
  margin: 0;
  background: var(--felt);
}

.app {
  display: grid;
  grid-template: "masthead masthead" auto "worktable sidebar" minmax(0, 1fr) / minmax(0, 1fr) 21.5rem;
  gap: 0.6rem 1.25rem;
  height: 100dvh;
  min-height: 37rem;
  padding: 0.6rem 1.25rem 1rem;
  background: var(--lit-felt);
  color: var(--ink);
}

:where(.app) p {
  margin: 0;
}

.worktable {
  grid-area: worktable;
  display: grid;
  grid-template-columns: minmax(0, 1fr);
  gap: 0.6rem;
  align-content: safe center;
}

.sidebar {
  grid-area: sidebar;
  display: flex;
  flex-direction: column;
  gap: 0.6rem;
  min-height: 0;
  overflow-y: auto;
}

.panel {
  padding: 0.55rem 0.7rem 0.7rem;
  border-radius: var(--radius);
  background: var(--paper);
}

.panel > header {
  display: flex;
  align-items: baseline;
  justify-content: space-between;
  margin-bottom: 0.45rem;
}

.panel h2 {
  font-size: 1.1rem;
  font-style: italic;
  font-weight: 600;
}

.thumbnail {
  width: 100%;
  height: 100%;
  shape-rendering: crispEdges;
}

.coin {
  display: inline-block;
  width: 0.85em;
  height: 0.85em;
  border-radius: 50%;
  background: radial-gradient(circle at 35% 30%, #f0b27a, #b5651d);
  box-shadow: inset 0 0 0 1px #85450f;
}

.swatch {
  display: inline-block;
  flex: none;
  width: 0.75em;
  height: 0.75em;
  border-radius: 50%;
  box-shadow: inset 0 0 0 1px #0005;
}

/* A laptop's window is wide but not tall, so the pattern book takes three rows in place of four. */
@media (width >= 78rem) and (height < 50rem) {
  .app {
    grid-template-columns: minmax(0, 1fr) 31rem;
  }
}

/* On a narrow screen everything is in one column, with the patterns just under the cloth. */
@media (width < 62rem) {
  .app {
    grid-template: "masthead" / minmax(0, 1fr);
    gap: 0.5rem;
    height: auto;
    padding: 0.4rem 0.5rem 1rem;
  }

  .worktable,
  .sidebar {
    display: contents;
  }
}
