# Violet Plume

Violet steam rises from a grate in a night street, and 3,000 moths search for it with only their antennae and a sense of the wind. A moth surges upwind at a whiff, and sweeps from side to side when it loses the scent. Each one learns how long the gaps between whiffs tend to be, and times its sweeps to match. Their tracks build a long exposure, gold where they surged, of zigzags that narrow toward the source.

- **Drag the grate,** or tap the road to call it there.
- **Tap the air** to hang a basket of honeysuckle, and then one of jasmine. You can drag those too.
- **Sweep through the air** to stir up eddies. Keep sweeping one way, and the whole breeze turns.
- **Choose a rhythm** for a source, and watch its chart and the zigzags answer. In a small window the choices and charts are behind the Rhythms button.
- **Follow a moth** to see its track, its whiffs and the gap that it has learned for each scent.
- **Send it to hunt again,** with the button on its card or with A, and watch it use what it has learned.

The toolbar also pauses the street and starts a new exposure, and `?` lists the keys. The arrows move the grate, and with Shift they move the newest basket. It's written in Stet, and needs a browser that has WebGPU.

    stet run      # serves it at http://127.0.0.1:8080
    stet prove    # proves the claims
    stet test     # runs the tests, some of them in Chromium
    stet test --scripts  # also checks the layout with larger text, which needs Python

## What the owner has settled

- **A narrowing band of tracks is enough, under every rhythm.** A single leg of a zigzag is at best a quarter narrower near the grate. Near a rival, or on Steady or Slow, it may be wider.
- **The gust key aims at the grate's steam.** That makes the wind depend on where the grate is, as it does when a hand sweeps through the steam.
- **A moth may slip off its meal.** About one in twenty does.
- **The tracks may be lost with the GPU.** They're kept only there, so if the browser takes it away, as it can after a long sleep, even a paused picture starts a new exposure.
- **Choosing the rhythm that a source already has ends a pause.** The source goes on as it was.
- **Fuel that a heavy moth sheds counts as burned.**
- **An overlapping basket may cut a meal short.**
- **A moth may be put down, or fly, behind the words and controls.**
- **A tap that closes the Rhythms panel also reaches the street.**
- **A gust turns the breeze,** as a sweep does.
- **Orders given while the GPU is away may be dropped.**
- **The letter keys need a Latin keyboard.**

## Rhythms, and what the moths learn of them

Each source has a rhythm. It starts on Natural, and so does a basket that's hung again.

| Rhythm | Its steam |
|-|-|
| Natural | An uneven breath |
| Steady | Unbroken |
| Pulsing | Half a second of steam, then one second of none |
| Slow | Half a second of steam, then two seconds of none |

- Pulsing and Slow begin with their steam as soon as they're chosen, and keep the street's time. Choosing the rhythm that a source already has doesn't start it again. Moving the source or resizing the window keeps it.
- Between breaths there's nothing to see or smell, but a moth that touches the source still smells it and drinks. Steam that's already in the air drifts on as it was. A source glows as it breathes out.
- R gives the grate its next rhythm, and Shift+R the newest basket. A held key counts once. Any choice ends a pause, and keeps the exposure.
- A moth expects a separate gap of each scent, and all three start alike. A gap counts toward the scent that it was following when the gap began, whichever scent ends it. Its surges and sweeps are timed by the scent that it's following now.
- Each scent that has a source has a chart of what its followers expect, in fifteen bars of 0.2 s. A gap on a boundary goes in the lower bar. Beside it is their median, which is the lower middle of an even count, or a dash if there are none.

## Hunt again

The button on the followed moth's card sends it back for another try, and so does A. A held key counts once. It ends a pause, and keeps the exposure.

- The moth is put down at once, where the breeze would carry the grate's steam in six seconds, or else at the nearest place that's five units inside the window.
- It arrives searching, with no trail, even if it was drinking or drifting away. It burns whatever it carries over 1,500 drops.
- No other moth changes, and nor does anything that this one expects. A gap that it was in the middle of teaches it nothing.
- Its white thread and its strip of whiffs start afresh, and no track joins the two places.
- The spotlight stays on it until it's full or runs dry, and moves on three seconds later.
- While it's falling or sipping dew, the button is disabled. Then, or with no moth followed, A does nothing, and a pause goes on.

## The window

- A source that a smaller window pushes in goes back when there's room, paused or playing, unless it has been moved since. A key or a drag that gets it nowhere, as against the window's edge, isn't a move.
- Meanwhile it stays in the window. If two baskets are pushed together, the one that's further from its place steps aside. Room is up to the window alone, so a basket goes back even if the viewer has put the other one there.
- A paused picture comes back exactly after any changes of window, unless the GPU was lost. While the street is playing, each change softens the old tracks a little, and crops those that no longer fit.
- The street is drawn to the window's shape, even if that changed while the GPU was away.
- Follow a moth picks one that's in the window, and a surging one if any there is surging.

These two hold in windows of at least 320x568 or 568x320, with the browser's text from 16 to 20 px:

- The words and controls are inside the window, clear of each other and of the place where the grate starts, with a mouse or a touch screen. Text grows less than the browser asks where there's no room: to 18 px at 360x640, and not at all at 320x568.
- A button or a key hangs a basket clear of the words and controls, and of the other basket. It also leaves room for a moth's card and for the figures of all three scents, so only the panel that the Rhythms button opens can cover it. It takes its usual place on the upwind side if that's clear, or else the nearest that is. A basket that the viewer places goes where they put it, and a later change of window doesn't steer one clear of the words.

## The rules

A proof here covers every input, but says nothing about a call that panics. No rule is checked at run time. The proofs hold under every rhythm.

Where a rule is about moving a source, choosing a rhythm or holding the spotlight, the proof covers that step alone. It's only tested that a drag, a tap, a button or a key takes the right step, and does nothing else to the sources, the wind or the spotlight.

### A moth never steers by a source that it hasn't smelled

Proved:
- In each tick, all that reaches a moth is what it senses, the wind where it is, and the edges of the street. That holds whatever it's doing, and however old it is.
- If it smells nothing, its senses are the same wherever the sources are. If it does smell something, it's told only which scent, and whether it can drink.
- It only smells a scent whose source it's touching, or whose steam is in its own square of the air.
- The wind's next tick doesn't depend on the sources. Moving, hanging or taking down a source leaves the wind, the steam and the moths as they were.
- A moth starts with no trail. After each tick it's following no scent, the one it was following, or the one it has just smelled. It only lands on a source that it smells.

Only tested: how near a moth has to be to touch a source, that a square is one unit wide, that steam comes from its own source, and that thick steam is smelled while the gaps in it aren't. Twin worlds, with a source moved or added, test the whole rule from end to end.

The proofs leave out where the viewer stirs the wind, and so where the gust key aims. A moth feels that as it does any wind. Hunt again also picks its place by the grate, but it's proved that the moth gets no trail or heading from it.

### Its sweeps widen only while the scent is missing, and a fresh whiff ends the sweep

Proved, with a sweep's width measured by how long it lasts:
- A whiff ends the sweep, and makes a searching moth surge unless its fuel runs out in that tick.
- Without a whiff, each sweep is longer than the last and goes the other way.
- A moth learns from each gap that ends in a whiff, or in giving up. What it expects of the scent that it was following moves a quarter of the way toward that gap. A gap of over three seconds counts as three. What it has learned lasts through meals, falls and the edges of the street.
- Sweep for sweep, a moth that expects longer gaps of the scent it's following never sweeps narrower. What it expects of the others makes no difference.

Proved of its flight, in winds of up to 1,000 units a second, where the breeze is about 10:
- A surge aims into the wind that the moth feels. Every sweep aims across that wind at the same speed, whatever the moth has learned. Both need it to feel a wind of at least 0.1.
- A searching moth is steered by that aim, and only gusts push it off. How sharply it turns is only tested.
- The wind that it feels comes closer to the real one in every tick, by over half the difference in a second, apart from rounding.

Only tested, by measuring the tracks: that longer sweeps come out wider once the turns are counted, that a whiff turns a moth upwind within a sixth of a second, and that old moths find the grate after the breeze is turned.

The narrowing toward a source is only tested too, and only on Natural. Most of it is in the band that the tracks fill, which is about half as wide near the grate as far downwind. A single leg of a zigzag is only a little narrower there, and moths that overshoot sweep wide on the upwind side. For a rival, only the band is tested.

### Fuel drunk always equals fuel carried plus fuel burned, in whole drops

Proved:
- It holds for every moth, and for the swarm's totals, which leave no moth out.
- Every tick of searching or drifting burns fuel, and no other tick does. Between ticks, only Hunt again burns any. A moth only gains fuel while it's drinking at a source, or sipping dew after it has reached the ground.
- A searching moth lands on any source that it smells and tastes. Unless it's sent to hunt again, it drinks until it's full or no longer tastes that source, and once full it drifts until it's hungry.
- A moth tastes only one of the sources that it's touching. So where two baskets overlap, one of them can cut short a meal at the other.
- No order from the viewer but Hunt again changes a moth, and nor does a new shape of window or a new picture. No order or frame loses a moth, or lowers what it has drunk or burned.

Only tested: that a moth usually stays on its source until it's full, that the page prints the totals correctly, and that it keeps the same swarm when the GPU is lost and found.

### What a moth expects of a scent changes only through a gap that it flew while following that scent

Proved:
- A moth starts with the same expected gap for all three scents. In a tick, one of them can only change if the moth was following that scent and had lost it, and then only by the gap that it has just flown.
- A surge is timed by the scent that has just been smelled.
- Choosing a rhythm changes only that source. It leaves the moths, the wind and the steam in the air as they were, so a moth can only hear of it through what it senses later.

Only tested: that the swarm learns a Slow or a Steady source within a minute, that zigzags after a Slow jasmine are over half as wide again as those after a Steady grate, and that with only the grate, on Natural, the moths fly as they did before there were rhythms. Twin worlds with different rhythms test the whole rule from end to end.

### A chart's bars add up to the number of that scent's followers

Proved:
- They add up to the count that "After violet" and the like give, and each bar counts the followers whose expected gap for that scent falls in it.
- The median of a chart's gaps is the lower middle one, and there's none only if there are no gaps.

Only tested: that every source has a chart, that its median is taken from that scent's followers, that the page draws the bars and prints the median, and that a moth's card gives its three gaps and marks the one in use.

### A source keeps to its rhythm

Proved:
- From the moment that it's chosen, Pulsing breathes for 15 ticks and rests for 30, over and over. Slow breathes for 15 and rests for 60. Natural and Steady never rest.
- Every source, a basket as well as the grate, moves on through its rhythm by exactly one in each of the street's ticks, so it never slips.
- A resting source gives off only clean air, and clean air is never smelled.
- A new source is Natural. Choosing the rhythm that it has, moving it and resizing the window all leave it just as far through its rhythm.

It isn't proved that hanging or taking down a basket leaves the other sources' rhythms alone.

Only tested: that each source's steam follows its own rhythm, tick by tick for ten minutes, that the clean air stays clean as it drifts, that there's steam in every tick of a breath and no break in Steady's, that a breath tapers, that a source glows with its breath and shows no steam in between, and all that the buttons and keys do.

### Hunt again changes no other moth, and nothing that this one expects

Proved:
- It changes only the followed moth, and no moth at all if none is followed, or if that one is falling or sipping dew.
- Otherwise the moth is left searching, with no trail, and has burned just what it had over 1,500 drops. What it expects of each scent, its heading and the wind that it feels are as they were.
- Its track starts again with no whiffs. The spotlight doesn't leave it by itself until it's full or runs dry.

Only tested: where it's put down, that the spotlight moves on three seconds after it's full or dry, that no thread joins the two places, that the moths fly as before until Hunt again is used, and all that the button and the key do, including to a pause and the exposure. Twin worlds of 3,000 moths test the whole rule from end to end.

### The sources, the followed moth and the controls stay in sight

Proved:
- A new window changes nothing of a source but where it is, so it still knows where the viewer put it.
- Each moth that the spotlight picks is in the window if any moth is, and is surging if any there is. Where the window's edges are, and what counts as surging, are only tested.

Only tested, on drawn runs of windows and moves: that a source stays in the window and goes back, that baskets stay apart, and that a paused street gets its sources back exactly. It's also only tested that the street has the window's shape after the GPU has been away, that the same moths are picked as before with the grate where it starts, and that a basket is hung in the clear. That last test has 16 px text. test/layout.py checks the words, the controls and the room that's kept for them in about 80 windows, at each text size from 16 to 20 px, with a mouse and a touch screen. It has only been run with Chromium's fonts on Linux, and wider ones may wrap differently.

### The rest

Proved:
- The grate is always there, and no scent has two sources.
- The breeze is never set to lean more than 72° from straight up.
- The street's pace depends only on the time between frames, however long it has run.

Nothing else is proved about the wind, the steam or the drawing. The breeze wavers by up to 11° about its setting, so it can lean further than 72°. Below about eight frames a second the whole street slows down, rhythms and all.

Only tested: how a moth roams, drifts and falls, that there are 30 ticks to a second, and that the steam still comes in breaths after years.

The page's tests open it on a GPU, and look in the picture for the street, the grate, the baskets, the steam, the moths, their tracks and the dust. They also check that a viewer who asks for reduced motion gets a still picture until they touch it, and that the tracks last through a change of window. That the swarm's figures can be read over steam has only been seen in pictures. The page has only been run on Chromium's software GPU, so its frame rate on a real one hasn't been measured.

## What the brief left open

- A moth gives up after seven empty sweeps, and roams across the wind until its next whiff.
- It follows whichever scent it smelled last, so a rival's plume can steal it from the violet.
- It creeps upwind as it drinks, and in about one meal in twenty it slips off and has to search again. Once full, it ignores every smell and drifts downwind until it's hungry.
- If it runs dry it falls to the wet street, and sips dew until it can fly. No moth dies.
- The fuel that it starts with counts as drunk.
- If it leaves by one edge it comes back by the opposite one, without its trail.
- Hunt again goes by the breeze as it blows at that moment, without its eddies. Turning the spotlight off and on picks a moth afresh, even in the middle of such a hunt.
- Shift+R with no basket ends a pause, as Shift and an arrow does.
- Where two baskets overlap, a moth tastes the one that was hung first. A tap never hangs one on top of another.
- The first finger on the screen carries or stirs, and others do nothing.
- A source on Natural or Steady is always breathing out, so it glows evenly.
- A chart is scaled to its tallest bar. A moth that's following no scent has no gap marked on its card.
- About fifty moths catch the light and leave bright tracks. If they all did, the picture would be a fog.

## The code

It's all in site/src. The world moves on the CPU, 30 ticks a second, and the GPU draws it.

| Files | What's in them |
|-|-|
| search, mind, fuel | A moth's rules, in whole numbers, with their claims |
| moth | Its flight, with its claims. It's handed its senses and the wind, and can't see anything else |
| wind, plume, air, source, arrangement, rhythm, world | The street's air, and what there is to smell in it |
| hand, spotlight, census, chart, portrait | What the viewer does, and what they're told |
| draw/ | The shaders, starting from picture.stet. There are no images |
| app, stage, show, toolbar, readouts, rhythm_panel, overlay, help | The page |

The page uses Stet's look, icons, tooltips, dialog, popover, shortcuts and gestures. Its few figures are labeled values, so there's no data table, and Stet has no part for charts. The rhythms are plain buttons, since a select would hide the choices, and it or tabs would take the arrow keys from the grate.
