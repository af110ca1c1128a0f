# Violet Plume

Violet steam rises from a grate in a night street, and 3,000 moths search for it with only their antennae and a sense of the wind. A moth surges upwind at a whiff, and sweeps from side to side when it loses the scent. Each one learns how long the gaps between whiffs tend to be, and times its sweeps to match. Their tracks build a long exposure, gold where they surged, of zigzags that narrow toward the source.

- **Drag the grate,** or tap the road to call it there.
- **Tap the air** to hang a basket of honeysuckle, and then one of jasmine. You can drag those too.
- **Sweep through the air** to stir up eddies. Keep sweeping one way, and the whole breeze turns.
- **Follow a moth** to see its track, its whiffs and the gap that it has learned.

The toolbar also pauses the street and starts a new exposure, and `?` lists the keys. It's written in Stet, and needs a browser that has WebGPU.

    stet run      # serves it at http://127.0.0.1:8080
    stet prove    # proves the claims
    stet test     # runs the tests, some of them in Chromium

## The rules

**A moth never steers by a source that it hasn't smelled.** It's proved that a moth starts with no trail, and that after each tick it's following no scent, the one it was following, or the one it has just smelled. It only lands on a source that it smells. That its flight depends on nothing else about a source is only tested: two worlds run side by side with a source moved or added, and each moth has to be identical in both until it picks up that scent. That a whiff comes only from steam or from touching a source is also only tested.

**Its sweeps widen only while the scent is missing, and a fresh whiff ends the sweep.** This is proved, with a sweep's width measured by how long it lasts. So is the rest of the search:
- A whiff makes a searching moth surge, unless its fuel runs out in that tick.
- Without a whiff, each sweep is longer than the last and goes the other way.
- Each gap moves the moth's expected gap a quarter of the way toward it, and a moth that expects longer gaps never sweeps narrower. A gap of over three seconds counts as three.

Turning those decisions into flight, upwind or across the wind, is only tested. So is the narrowing of the zigzags near the grate.

**Fuel drunk always equals fuel carried plus fuel burned, in whole drops.** This is proved of every moth, and of the totals for the swarm. It's also proved that every tick of powered flight burns fuel, that nothing else does, and that a moth only gains fuel while it's drinking at a source or sipping dew. That the page prints the totals correctly is tested.

Nothing is proved about the wind, the steam or the drawing. The page's tests open it on a GPU, and look in the picture for the street, the grate, the baskets, the steam, the moths, their tracks and the dust. It has only been run on Chromium's software GPU, so its frame rate on a real one hasn't been measured.

## What the brief left open

- A moth gives up after seven empty sweeps, and roams across the wind until its next whiff.
- It follows whichever scent it smelled last, so a rival's plume can steal it from the violet.
- It drinks until it's full, and then ignores every smell and drifts downwind until it's hungry.
- If it runs dry it falls to the wet street, and sips dew until it can fly. No moth dies.
- The fuel that it starts with counts as drunk.
- If it leaves by one edge it comes back by the opposite one, without its trail.
- About fifty moths catch the light and leave bright tracks. If they all did, the picture would be a fog.

## The code

It's all in site/src. The world moves on the CPU, 30 ticks a second, and the GPU draws it.

| Files | What's in them |
|-|-|
| search, mind, fuel | A moth's rules, in whole numbers, with their claims |
| moth | Its flight. It's handed its senses and the wind, and can't see anything else |
| wind, plume, air, source, world | The street's air, and what there is to smell in it |
| hand, spotlight, census, portrait | What the viewer does, and what they're told |
| draw/ | The shaders, starting from picture.stet. There are no images |
| app, stage, show, toolbar, readouts, help | The page |

The page uses Stet's look, icons, tooltips, dialog, shortcuts and gestures. Its few figures are labeled values, so there's no data table.
