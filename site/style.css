@import "stet/look";

@palette { color: #9b6cf0 }

:root {
  --font-heading: "Iowan Old Style", "Palatino Linotype", Palatino, Georgia, serif;
  --ink: #e9e2fa;
  --faint-ink: #a9a5c4;
  --glass: rgb(10 10 24 / 0.72);
  --edge: 1.5rem;
}

html, body { margin: 0; height: 100%; overflow: hidden; color: var(--ink); background: #05060f; }
canvas { position: fixed; inset: 0; width: 100%; height: 100%; touch-action: none; cursor: crosshair; }

.scent-violet { --scent: #c9a4ff; }
.scent-honeysuckle { --scent: #ffa583; }
.scent-jasmine { --scent: #7fe3d0; }

/* The pointer goes through the words to the street. */
main > header, aside, .notice {
  position: fixed;
  pointer-events: none;
  user-select: none;
  text-shadow: 0 0 6px #05060f;
}

main > header { top: var(--edge); left: var(--edge); max-width: 17rem; }
h1 { margin: 0; font-size: 1.9rem; font-style: italic; font-weight: 400; color: var(--ink); }
header p { margin: 0.3rem 0 0; font-size: 0.85rem; color: var(--faint-ink); }
.notice { inset: 45% 0 auto; text-align: center; }

aside { bottom: 1rem; width: 12rem; padding: 0.6rem 0.8rem; border-radius: 0.7rem; font-size: 0.78rem; background: var(--glass); }
aside dl { display: block; margin: 0; }
aside dl + dl { margin-top: 0.4rem; }
aside div { display: flex; justify-content: space-between; gap: 0.5rem; white-space: nowrap; }
aside dt, aside dd { margin: 0; font: inherit; color: var(--scent, var(--faint-ink)); }
aside dd { font-variant-numeric: tabular-nums; }

.tally { right: 1rem; }
.moth { left: var(--edge); top: 8.5rem; bottom: auto; }
.moth h2 { margin: 0; font-size: 1rem; font-style: italic; font-weight: 400; }
.moth p { margin: 0; }
.moth svg { display: block; width: 100%; margin: 0.4rem 0; border-radius: 2px; background: rgb(255 255 255 / 0.07); }
.moth rect { fill: var(--scent); }
.moth h3 { margin: 0; font: inherit; color: var(--faint-ink); }
.moth .memories { display: flex; margin-inline: -0.35rem; font-size: 0.72rem; }
.memories div { display: block; flex: auto; padding: 0.1rem 0; border-radius: 0.35rem; text-align: center; line-height: 1.25; }
.memories [aria-current="true"] { background: color-mix(in srgb, var(--scent) 20%, transparent); box-shadow: inset 0 0 0 1px var(--scent); }
.moth dl + dl { margin-top: 0.15rem; }

.toolbar {
  position: fixed;
  left: 50%;
  bottom: 1rem;
  translate: -50%;
  display: flex;
  align-items: center;
  gap: 0.15rem;
  padding: 0.3rem;
  border: 1px solid rgb(201 164 255 / 0.16);
  border-radius: 2rem;
  background: var(--glass);
}

.toolbar button { border-radius: 2rem; color: var(--ink); }
.toolbar .rival svg { color: var(--scent); }
.toolbar [aria-pressed="true"] { background: color-mix(in srgb, var(--scent, white) 24%, transparent); }
.breeze { display: flex; align-items: center; gap: 0.4rem; margin: 0; padding: 0 0.6rem; }
.breeze input { width: 6rem; }

dialog { font-size: 0.9rem; color: var(--ink); background: #121024; }
dialog p { color: inherit; }
dialog h2 { font-style: italic; font-weight: 400; outline: none; }

/* The figures move up out of the toolbar's way. */
@media (max-width: 1000px), (max-height: 480px) {
  .tally { top: 1rem; bottom: auto; }
}

@media (max-width: 640px) {
  :root { --edge: 0.9rem; }
  main > header { max-width: calc(100vw - 13.5rem); }
  h1 { font-size: 1.4rem; }
  header p, aside { font-size: 0.72rem; }
  .tally { width: 10.5rem; padding: 0; background: none; }
  .moth { top: 7.5rem; }
}

@media (max-width: 400px) {
  .moth { top: 10rem; }
}

@media (max-width: 640px), (max-height: 480px) {
  .toolbar { bottom: 0.5rem; gap: 0; }
  .toolbar .rival { padding-inline: 0.6rem; }
  .rival span { position: absolute; width: 1px; height: 1px; overflow: hidden; clip-path: inset(50%); }
  .breeze { padding: 0 0.2rem; }
  .breeze input { width: 4rem; }
}

/* In a short window the toolbar fills most of the road, so it leaves the grate's side free. */
@media (max-height: 480px) {
  .toolbar { left: auto; right: 0.5rem; translate: none; }
}

/* In the shortest, a moth's card moves up to clear the grate. */
@media (max-height: 360px) {
  .moth { top: 6.5rem; padding-block: 0.4rem; }
}
