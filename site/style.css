@import "stet/look";

@palette { color: #9b6cf0 }

:root {
  --font-heading: "Iowan Old Style", "Palatino Linotype", Palatino, Georgia, serif;
  --ink: #e9e2fa;
  --faint-ink: #a9a5c4;
  --glass: rgb(10 10 24 / 0.72);

  /* What the words take up, as measured. test/layout.py fails if one is too small. */
  --tally-height: 8.5rem; /* Six lines, for three scents and the fuel, with their padding. */
  --charts-height: calc(2.25rem + 3 * 4.75rem); /* The heading and padding, and three sources. */
  --unfold-height: 2.75rem; /* The Rhythms button, on a touch screen. */
  --card-height: 10rem; /* A moth's name and button, activity, whiffs, gaps and fuel, with padding. */
}

/* Everything is measured in rems, the breaks too, so larger text is laid out as a smaller window
   would be. It stops growing where that window would be under 320 by 568, either way up. */
html { font-size: min(1rem, max(16px, min(100svmin / 20, 100svmax / 35.5))); }
body { container-type: size; }

html, body { margin: 0; height: 100%; overflow: hidden; color: var(--ink); background: #05060f; }
canvas { position: fixed; inset: 0; width: 100%; height: 100%; touch-action: none; cursor: crosshair; }

.scent-violet { --scent: #c9a4ff; }
.scent-honeysuckle { --scent: #ffa583; }
.scent-jasmine { --scent: #7fe3d0; }

/* The pointer goes through the words to the street. */
main > header, .figures, .card-room, .notice {
  position: fixed;
  pointer-events: none;
  user-select: none;
  text-shadow: 0 0 6px #05060f;
}

main > header { top: var(--edge); left: var(--edge); max-width: var(--header-width); }
h1 { margin: 0; font-size: 1.9rem; font-style: italic; font-weight: 400; color: var(--ink); }
header p { margin: 0.3rem 0 0; font-size: 0.85rem; color: var(--faint-ink); }
.notice { inset: 45% 0 auto; text-align: center; }

aside, .card-room { width: 12rem; }
aside, .rhythms { padding: 0.6rem 0.8rem; border-radius: 0.7rem; font-size: 0.78rem; background: var(--glass); }
aside dl { display: block; margin: 0; }
aside dl + dl { margin-top: 0.4rem; }
aside div { display: flex; justify-content: space-between; gap: 0.5rem; white-space: nowrap; }
aside dt, aside dd { margin: 0; font: inherit; color: var(--scent, var(--faint-ink)); }
aside dd { font-variant-numeric: tabular-nums; }

/* These two rooms are always as large as all that they may come to hold, and no basket is hung
   behind them. The figures are the tally, a gap, and the charts or else the button that unfolds them. */
.figures {
  --figures-gap: 0.5rem;
  inset: var(--figures-inset);
  display: flex;
  flex-direction: var(--figures-direction);
  align-items: end;
  gap: var(--figures-gap);
  width: var(--figures-width);
  min-height: calc(var(--tally-height) + var(--figures-gap) + var(--rhythms-height));
}

.card-room { top: var(--card-top); left: var(--edge); min-height: var(--card-height); }

.moth h2 { margin: 0; font-size: 1rem; font-style: italic; font-weight: 400; }
.moth button { min-height: 2rem; margin: -0.25rem -0.45rem -0.1rem 0; padding: 0 0.6rem; border: 1px solid rgb(201 164 255 / 0.4); border-radius: 2rem; font-size: 0.72rem; color: var(--ink); pointer-events: auto; }
.moth p { margin: 0; }
.moth svg { display: block; width: 100%; margin: 0.4rem 0; border-radius: 2px; background: rgb(255 255 255 / 0.07); }
.moth rect { fill: var(--scent); }
.moth h3 { margin: 0; font: inherit; color: var(--faint-ink); }
.moth .memories { display: flex; margin-inline: -0.35rem; font-size: 0.72rem; }
.memories div { display: block; flex: auto; padding: 0.1rem 0; border-radius: 0.35rem; text-align: center; line-height: 1.25; }
.memories [aria-current="true"] { background: color-mix(in srgb, var(--scent) 20%, transparent); box-shadow: inset 0 0 0 1px var(--scent); }
.moth dl + dl { margin-top: 0.15rem; }

.rhythms { width: 15.5rem; }
.figures > .rhythms { display: var(--charts-display); }
.rhythms h2 { margin: 0; font: inherit; font-size: 0.72rem; color: var(--faint-ink); }
.source { display: grid; grid-template-columns: 1fr 7.5rem; margin-top: 0.5rem; color: var(--scent); }
.source h3, .source p, .source figure { margin: 0; font: inherit; color: inherit; }
.source p { color: var(--faint-ink); }
.source b { font-weight: 400; font-variant-numeric: tabular-nums; color: var(--scent); }
.source svg { display: block; width: 100%; height: 1.75rem; border-bottom: 1px solid rgb(255 255 255 / 0.25); fill: var(--scent); }
.source figcaption { display: flex; justify-content: space-between; margin: 0; font-size: 0.62rem; line-height: 1.3; color: var(--faint-ink); }
.source figcaption span { display: flex; justify-content: center; width: 0; white-space: nowrap; }
.choices { grid-column: span 2; display: flex; margin: 0.1rem -0.3rem 0; pointer-events: auto; }
.choices button { flex: 1; min-height: 1.6rem; padding: 0; border-radius: 2rem; font-size: 0.72rem; color: var(--faint-ink); }
.choices [aria-pressed="true"] { color: var(--ink); background: color-mix(in srgb, var(--scent) 24%, transparent); }
.unfold { display: var(--unfold-display); border: 1px solid rgb(201 164 255 / 0.16); border-radius: 2rem; font-size: 0.78rem; color: var(--ink); background: var(--glass); pointer-events: auto; }

/* It opens over the words at the top, since under its button it would hide the street, or scroll. */
.unfolded { display: var(--unfolded-display); inset: 0.5rem 0.5rem auto auto !important; max-height: none !important; pointer-events: auto; }
.unfolded > * { width: auto; max-height: calc(100dvh - 1rem); padding: 0; border-radius: 0.7rem; background: #121024; }
.unfolded .rhythms { width: 16.5rem; background: none; }
.unfolded .fold { position: absolute; top: 0; right: 0; color: var(--ink); }
.unfolded .choices button { min-height: 2rem; }

.toolbar {
  position: fixed;
  inset-inline: var(--toolbar-sides);
  bottom: var(--toolbar-bottom);
  translate: var(--toolbar-shift);
  display: flex;
  align-items: center;
  gap: var(--toolbar-gap);
  width: max-content;
  max-width: var(--toolbar-width);
  padding: var(--toolbar-padding);
  border: 1px solid rgb(201 164 255 / 0.16);
  border-radius: 2rem;
  background: var(--glass);
}

.toolbar button { border-radius: 2rem; color: var(--ink); }
.toolbar .rival svg { color: var(--scent); }
.toolbar [aria-pressed="true"] { background: color-mix(in srgb, var(--scent, white) 24%, transparent); }
.breeze { display: flex; align-items: center; gap: 0.4rem; min-width: 0; margin: 0; padding: 0 0.6rem; }
.breeze input { width: 6rem; }

dialog { font-size: 0.9rem; color: var(--ink); background: #121024; }
dialog p { color: inherit; }
dialog h2 { font-style: italic; font-weight: 400; outline: none; }

/* ---- The three layouts ----
   A window gets just one of them. Each gives every value that places the parts above, so it can be
   read alone. What's nested in one refines it for part of its range. */

/* A laptop has the charts open in the bottom corner, and the toolbar keeps clear of them. */
@container (width > 62.5rem) and (height > 30rem) {
  main {
    --edge: 1.5rem; --header-width: 17rem; --card-top: 8.5rem;
    --figures-inset: auto 1rem 1rem auto; --figures-direction: column-reverse;
    --figures-width: 15.5rem; --rhythms-height: var(--charts-height);
    --charts-display: block; --unfold-display: none; --unfolded-display: none;
    --toolbar-sides: 50% auto; --toolbar-shift: -50%; --toolbar-bottom: 1rem;
    --toolbar-width: calc(100% - 27rem); --toolbar-gap: 0.15rem; --toolbar-padding: 0.3rem;
  }
}

/* A tablet has the figures at the top, out of the toolbar's way. */
@container (40rem < width <= 62.5rem) and (height > 30rem) {
  main {
    --edge: 1.5rem; --header-width: 17rem; --card-top: 8.5rem;
    --figures-inset: 1rem 1rem auto auto; --figures-direction: column;
    --figures-width: 15.5rem; --rhythms-height: var(--charts-height);
    --charts-display: block; --unfold-display: none; --unfolded-display: none;
    --toolbar-sides: 50% auto; --toolbar-shift: -50%; --toolbar-bottom: 1rem;
    --toolbar-width: calc(100% - 0.5rem); --toolbar-gap: 0.15rem; --toolbar-padding: 0.3rem;
  }

  /* A low one folds the charts away, as a phone does. */
  @container (height <= 35rem) {
    main {
      --figures-width: 12rem; --rhythms-height: var(--unfold-height);
      --charts-display: none; --unfold-display: inline-flex; --unfolded-display: block;
    }
  }
}

/* A phone, either way up, has the charts behind their button, and a toolbar of icons. */
@container (width <= 40rem) or (height <= 30rem) {
  main {
    --edge: 1.5rem; --header-width: 17rem; --card-top: 8.5rem;
    --figures-inset: 1rem 1rem auto auto; --figures-direction: column;
    --figures-width: 12rem; --rhythms-height: var(--unfold-height);
    --charts-display: none; --unfold-display: inline-flex; --unfolded-display: block;
    --toolbar-sides: 50% auto; --toolbar-shift: -50%; --toolbar-bottom: 0.5rem;
    --toolbar-width: calc(100% - 0.5rem); --toolbar-gap: 0; --toolbar-padding: 0.3rem;
  }

  button.rival { padding-inline: 0.6rem; }
  .rival span { position: absolute; width: 1px; height: 1px; overflow: hidden; clip-path: inset(50%); }
  .breeze { padding: 0 0.2rem; }
  .breeze input { width: 4rem; }

  /* A narrow one has smaller words, nearer the edges. */
  @container (width <= 40rem) {
    main {
      --edge: 0.9rem; --header-width: calc(100vw - 13.5rem); --card-top: 7.5rem;
      --figures-inset: 0.5rem 0.5rem auto auto;
    }

    h1 { font-size: 1.4rem; }
    header p, aside { font-size: 0.72rem; }
    .tally { width: 11.5rem; padding: 0.5rem; }
  }

  /* In the narrowest, the instructions wrap further down, and the panel fills the width. */
  @container (width <= 25rem) {
    main { --card-top: 10rem; }
    .unfolded .rhythms { width: calc(100vw - 1rem - 2px); }
  }

  /* In a short one the toolbar fills most of the road, so it leaves the grate's side free. */
  @container (height <= 30rem) {
    main { --toolbar-sides: auto 0.5rem; --toolbar-shift: none; }
  }

  /* In the shortest, a moth's card moves up to clear the grate. */
  @container (height <= 22.5rem) {
    main { --card-top: 6.5rem; }
    .moth { padding-block: 0.4rem; }
  }
}

/* In any layout where the road is shallow, a touch screen's larger buttons have to squeeze in below
   the grate. */
@media (pointer: coarse) {
  @container (width <= 23.5rem) or (30rem < height <= 35rem) {
    main { --toolbar-bottom: 0.25rem; --toolbar-padding: 0.1rem; }
    .toolbar > * { --control-height: 2.5rem; }
    .toolbar .icon { flex-shrink: 1; }
    .breeze { flex-shrink: 0; }
  }
}
