# Violet Plume

Violet Plume is a night street to watch and play with in a browser. It shows how a moth finds the source of a smell that it can't see.

Violet steam rises from a grate, and 3,000 moths search for it with only their antennae and a sense of the wind. A moth surges upwind at a whiff, and sweeps from side to side when it loses the scent. Each one learns how long the gaps between whiffs tend to be, and times its sweeps to match. Their tracks build a long exposure of zigzags that narrow toward the source.

## Running it

It's written in Stet, and needs a browser that has WebGPU.

    stet run             # serves it at http://127.0.0.1:8080
    stet prove           # proves the claims
    stet test            # runs the tests, some in Chromium, in about ten minutes
    stet test --scripts  # also checks the layout, which needs Python

## Your first few minutes

Open it in a laptop's window. A track is gold where a moth surged, and violet where it swept.

1. Press **F** to follow a moth. Its track becomes a white thread, and its card tells what it's doing, starting with "Surging upwind".
2. Press **A** to send it to hunt again. It's put down far from the grate, and its card shows that it still expects the same gaps. Press **F** to let it go.
3. Press **R** three times, which puts the grate on Slow. Wait a minute, and the median beside the violet chart rises to 0.8 s or more, as the moths learn the longer gaps.
4. Press **J** to hang a basket of jasmine, and **Shift+R** to make it Steady. Within ten seconds, "After jasmine" counts some followers.
5. Drag the grate along the road. Press **G** to send a gust through its steam, and the Breeze slider moves.
6. Press **P** to pause. "Fuel drunk" is exactly the sum of the two lines below it.

Press **?** to list all the keys. A test in site/src/app.tests takes these same steps.

## How the street behaves

### The moths

- A moth follows whichever scent it smelled last, so a rival can steal it from the violet. After seven empty sweeps it gives up, and roams across the wind.
- It expects a separate gap of each scent, and all three start alike. A gap counts toward the scent that it was following when the gap began. Its surges and sweeps are timed by the scent that it's following now.
- It drinks at a source until it's full, and then ignores every smell and drifts downwind until it's hungry. It creeps upwind as it drinks, so in about one meal in twenty it slips off and has to search again.
- The fuel that it starts with counts as drunk. If it runs dry it falls to the wet street, and sips dew until it can fly. No moth dies.
- If it leaves by one edge it comes back by the opposite one, without its trail. It may fly, or be put down, behind the words and controls.
- About fifty moths leave bright tracks, since the picture would be a fog if they all did.
- It's enough that the band of tracks narrows toward a source, under every rhythm. A single leg of a zigzag is at best a quarter narrower near the grate, and may be wider near a rival, or on Steady or Slow.

### The sources and the breeze

- Drag a source to move it, or tap the road to call the grate. The arrows move the grate, and with Shift the newest basket. The Breeze slider keeps the arrows while it has the focus.
- A tap in the air hangs the honeysuckle, then the jasmine, and after that calls the nearer one.
- A button or a key hangs a basket in its usual place on the upwind side, or else the nearest that's clear of the words, the controls and the other basket. It leaves room for a moth's card and three scents' figures, so only the Rhythms panel of a small window can cover it.
- No basket is hung on top of another, but the viewer may move one there. A moth that touches both tastes the one that was hung first, which may cut short a meal at the other.
- A sweep through the air stirs up eddies, and turns the breeze a little. So does the gust key, which aims at the grate's steam, and so makes the wind depend on where the grate is.
- The first finger on the screen carries or stirs, and others do nothing. The letter keys need a Latin keyboard. A held key counts once if it switches something, chooses a rhythm or starts a hunt.

### Rhythms

| Rhythm | Its steam |
|-|-|
| Natural | An uneven breath |
| Steady | Unbroken |
| Pulsing | Half a second of steam, then one second of none |
| Slow | Half a second of steam, then two seconds of none |

- A source starts on Natural, and so does a basket that's hung again. R gives the grate its next rhythm, and Shift+R the newest basket.
- Pulsing and Slow begin with their steam as soon as they're chosen, and keep the street's time through any move or change of window. Choosing the rhythm that a source already has doesn't start it again.
- Between breaths a source gives off nothing to see or smell, but a moth that touches it still smells it and drinks. Steam that's already in the air drifts on. A source glows as it breathes out, which is evenly on Natural and Steady.
- Each source has a chart of the gaps that its followers expect, in fifteen bars of 0.2 s, scaled to the tallest. A gap on a boundary goes in the lower bar. Their median is the lower middle of an even count, or a dash if there are none.
- In a small window the choices and charts are behind the Rhythms button. A tap outside that panel closes it, and also reaches the street.

### Following a moth

- The spotlight picks a moth that's in the window, and a surging one if any there is. Its card marks the gap of the scent that it's following, if there is one.
- Hunt again puts that moth down at once where the breeze, as it blows then and without its eddies, would carry the grate's steam in six seconds. If need be, it takes the nearest place that's five units inside the window. A landscape window is 100 units high.
- The moth arrives searching, with no trail, even if it was drinking or drifting away. It sheds whatever it carries over 1,500 drops, which counts as burned. A gap that it was in the middle of teaches it nothing. Its thread and its strip of whiffs start afresh, and no track joins the two places.
- The spotlight then stays on it until three seconds after it's full or runs dry. Turning the spotlight off and on picks afresh, even in the middle of such a hunt.
- While the moth is falling or sipping dew, the button is disabled. Then, or with no moth followed, A does nothing.

### Pausing

- A viewer who asks for reduced motion starts with a paused picture.
- A touch of the street, or any order to the sources, the breeze or the spotlight, ends a pause and keeps the exposure. It does so even if it changes nothing, like Shift+R with no basket, or choosing a source's own rhythm.
- An A that does nothing leaves the street paused. So does E, which wipes the tracks to start a new exposure.

### The window

- A source that a smaller window pushes in goes back when there's room, paused or playing, unless it has been moved since. A key or a drag that gets it nowhere, as against the window's edge, isn't a move.
- Meanwhile it stays in the window. If two baskets are pushed together, the one that's further from its place steps aside. Room is up to the window alone, so a basket goes back even if the viewer has put the other one there.
- A basket that the viewer places goes where they put it, and a change of window doesn't steer any basket clear of the words.
- A paused picture comes back exactly after any changes of window, unless the GPU was lost. While the street is playing, each change softens the old tracks a little, and crops those that no longer fit.
- A browser may take the GPU away, as after a long sleep. The tracks are then lost, even in a pause, and orders given meanwhile may be dropped. The street comes back with the same swarm, in the window's shape, even if that has changed.
- The words and controls are inside the window, clear of each other and of the place where the grate starts, with a mouse or a touch screen. That, and hanging a basket in the clear, hold in windows of at least 320x568 or 568x320, with the browser's text from 16 to 20 px. Text grows less than the browser asks where there's no room: to 18 px at 360x640, and not at all at 320x568.
- Below about eight frames a second the whole street slows down, rhythms and all.

## The rules that always hold

A proof here covers every input and every rhythm, but says nothing about a call that panics. No rule is checked at run time. A proof about a move or a choice covers that step alone, and it's only tested that a drag, a tap, a button or a key takes the right step and no other.

### A moth never steers by a source that it hasn't smelled

It's proved that all that reaches a moth in a tick is what it senses, the wind where it is, and the edges of the street. It only smells a source that it's touching, or steam in its own square of the air, and it's told only which scent and whether it can drink. It starts with no trail, and only follows or lands on what it has smelled. The wind's next tick doesn't depend on the sources. Moving, hanging or taking down a source leaves the wind, the steam and the moths as they were, and Hunt again gives a moth no trail or heading.

It's only tested how near a touch is, that a square is one unit wide, that steam comes from its own source, and that thick steam is smelled while its gaps aren't. The proofs leave out where the viewer stirs the wind, and so where a gust aims.

### Its sweeps widen only while the scent is missing, and a fresh whiff ends the sweep

This is proved with a sweep's width measured by how long it lasts. A whiff makes a searching moth surge, unless its fuel runs out in that tick. Without one, each sweep is longer than the last and goes the other way. Sweep for sweep, a moth that expects longer gaps of the scent it's following never sweeps narrower.

It's also proved that the wind a moth feels keeps closing on the real one, that a surge aims into it, and that every sweep aims across it at the same speed. Those need a wind of at most 1,000 units a second, and the aims one of at least 0.1. The breeze is about 10.

It's only tested how sharply a moth turns, that longer sweeps come out wider in its track, and that the tracks narrow toward a source. The narrowing is tested on Natural alone.

### Fuel drunk always equals fuel carried plus fuel burned, in whole drops

This is proved for every moth, and for the swarm's totals, which leave no moth out. Every tick of searching or drifting burns fuel, and nothing else does but Hunt again. Only a source or the dew gives any. A searching moth lands on any source that it smells and tastes, and drinks until it's full, loses the taste or is sent to hunt again. No order, window or frame loses a moth, or lowers what it has drunk or burned.

It's only tested that most meals end with a full moth, which of two baskets it tastes, that the page prints the totals correctly, and that the page keeps its swarm when the GPU is lost.

### What a moth expects of a scent changes only through a gap that it flew while following that scent

This is proved. When a gap ends in a whiff or in giving up, what the moth expects moves a quarter of the way toward it, and a gap of over three seconds counts as three. Choosing a rhythm changes only that source, so a moth can only hear of it through what it senses later.

It's only tested that the swarm learns a Slow or a Steady source within a minute, and that zigzags after a Slow jasmine are over half as wide again as those after a Steady grate.

### A chart's bars add up to the number of that scent's followers

This is proved, and so is that each bar counts the right followers, and that a chart's median is its lower middle gap.

It's only tested that every source has a chart, that its median is taken from its own followers, and that the page draws the chart and a moth's card correctly.

### A source keeps to its rhythm

It's proved that Pulsing breathes for 15 ticks and rests for 30, that Slow breathes for 15 and rests for 60, and that the others never rest. Every source goes one tick further through its rhythm in each of the street's ticks, and a move, a new window or choosing the same rhythm doesn't change how far it has got. A resting source gives off only clean air, which is never smelled.

It's only tested that there are 30 ticks to a second, that each source's steam and glow follow its own rhythm, and that hanging or taking down a basket leaves the others' rhythms alone.

### Hunt again changes no other moth, and nothing that this one expects

This is proved, and no other order changes a moth at all. It's also proved that the moth is left searching with no trail and a new track, that it burns just what it had over 1,500 drops, that a falling or sipping moth is left alone, and that the spotlight doesn't leave it by itself until it's full or runs dry.

It's only tested where the moth is put down, and that the spotlight moves on three seconds after the hunt.

### The sources, the followed moth and the controls stay in sight

It's proved that a new window changes nothing of a source but where it is, so it still knows where the viewer put it. It's also proved that the spotlight picks a moth in the window if there is one, and a surging one if any there is.

The rest is only tested, including where the window's edges are, what counts as surging, that a source stays in the window and goes back, and that a paused picture comes back exactly. Hanging a basket in the clear is tested with 16 px text. test/layout.py checks the words and controls in about 70 windows at each text size, and more at 16 px, but only with Chromium's fonts on Linux.

### Everything else

It's proved that the grate is always there, that no scent has two sources, and that the street's pace depends only on the time between frames. The breeze is proved never to be set more than 72° from straight up, though it wavers by up to 11° about its setting.

Nothing else is proved about the wind, the steam or the drawing, or about how a moth roams, drifts and falls. The page's tests look for each part of the street in its picture. That the figures can be read over steam has only been seen in pictures. The page has only been run on Chromium's software GPU, so its frame rate on a real one hasn't been measured.

## The code

It's all in site/src. The world moves on the CPU, and the GPU draws it.

| Files | What's in them |
|-|-|
| search, mind, fuel, moth | A moth's rules and its flight. It can't see anything but its senses and the wind |
| wind, plume, air, source, rhythm, world | The street, and what there is to smell in it |
| arrangement | Where the sources are put |
| hand, spotlight, census, chart, portrait | What the viewer does, and what they're told |
| draw/ | The shaders, starting from picture.stet |
| app, stage, show, keyboard, toolbar, readouts, rhythm_panel, overlay, help | The page |
| The .tests files, and browser_tests/ | The tests of the rules and of the page, a subject to a file |

The page uses Stet's look, icons, tooltips, dialog, popover, shortcuts and gestures. Its few figures are labeled values, so there's no data table, and Stet has no part for charts. The rhythms are plain buttons, since a select would hide the choices, and it or tabs would take the arrow keys from the grate.
