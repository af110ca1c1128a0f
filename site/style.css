@import "stet/look";

@palette { color: #9b6cf0 }

:root {
  --font-heading: "Iowan Old Style", "Palatino Linotype", Palatino, Georgia, serif;
  --ink: #e9e2fa;
  --faint-ink: #a9a5c4;
  --glass: rgb(10 10 24 / 0.72);
  --edge: 1.5rem;
}

html, body { margin: 0; height: 100%; overflow: hidden; color: var(--ink); background: #05060f; }
canvas { position: fixed; inset: 0; width: 100%; height: 100%; touch-action: none; cursor: crosshair; }

.scent-violet { --scent: #c9a4ff; }
.scent-honeysuckle { --scent: #ffa583; }
.scent-jasmine { --scent: #7fe3d0; }

/* The pointer goes through the words to the street. */
main > header, .tally, .notice {
  position: fixed;
  pointer-events: none;
  user-select: none;
  text-shadow: 0 0 6px #05060f;
}

main > header { top: var(--edge); left: var(--edge); max-width: 17rem; }
h1 { margin: 0; font-size: 1.9rem; font-style: italic; font-weight: 400; color: var(--ink); }
header p { margin: 0.3rem 0 0; font-size: 0.85rem; color: var(--faint-ink); }
.notice { inset: 45% 0 auto; text-align: center; }

.tally { right: var(--edge); bottom: var(--edge); width: 10.5rem; font-size: 0.78rem; }
.tally dl { display: block; margin: 0.5rem 0 0; }
.tally div { display: flex; justify-content: space-between; gap: 0.5rem; white-space: nowrap; }
.tally dt, .tally dd { margin: 0; font: inherit; color: var(--scent, var(--faint-ink)); }
.tally dd { font-variant-numeric: tabular-nums; }

.toolbar {
  position: fixed;
  left: 50%;
  bottom: 1rem;
  translate: -50%;
  display: flex;
  align-items: center;
  gap: 0.15rem;
  padding: 0.3rem;
  border: 1px solid rgb(201 164 255 / 0.16);
  border-radius: 2rem;
  background: var(--glass);
}

.toolbar button { border-radius: 2rem; color: var(--ink); }
.toolbar .rival svg { color: var(--scent); }
.toolbar [aria-pressed="true"] { background: color-mix(in srgb, var(--scent, white) 24%, transparent); }
.breeze { display: flex; align-items: center; gap: 0.4rem; margin: 0; padding: 0 0.6rem; }
.breeze input { width: 6rem; }

/* The figures move up out of the toolbar's way. */
@media (max-width: 1040px) {
  .tally { top: var(--edge); bottom: auto; }
}

@media (max-width: 640px) {
  :root { --edge: 0.9rem; }
  main > header { max-width: calc(100vw - 13.5rem); }
  h1 { font-size: 1.4rem; }
  header p, .tally { font-size: 0.72rem; }
  .tally dl:first-child { margin: 0; }
  .toolbar { bottom: 0.5rem; gap: 0; }
  .toolbar .rival { padding-inline: 0.6rem; }
  .rival span { position: absolute; width: 1px; height: 1px; overflow: hidden; clip-path: inset(50%); }
  .breeze { padding: 0 0.2rem; }
  .breeze input { width: 4rem; }
}
