# Reviews

The six bugs below have been fixed, and the owner has settled the questions. README.md has the answers, and the smallest window that the layout is for.

## 2027-01-09, at 544d804

I read the rules, the page and its tests, and ran the page in Chromium on the software GPU. I tried turning the window while paused and while the GPU was away, 27 window sizes with a touch screen, keys with the focus on the slider, the Rhythms panel and a disabled Hunt again, and a low frame rate. On the world alone I tried each rhythm, overlapping baskets, the grate at each end of the road with the breeze at its limits, and about 1,700 hunts.

The proved rules that the page shows held through 200 random keys, with resizes and a lost GPU among them: the fuel balanced, each chart added up to its count, and in 11 uses of Hunt again the moth kept its three gaps and at most 1,500 drops. Nothing panicked.

### Bugs, worst first

**1. Turning a paused window and turning it back moves the sources, and can hide one basket behind the other.**
- Input: open at 844x390, and tap the air at (598, 156) and (734, 156) to hang both baskets. Wait four seconds and press P. Resize to 390x844, and then back to 844x390.
- Right answer: the same picture. README.md says "A paused picture comes back exactly after any change of window."
- What it did: the grate went from x = 143 to 297, and both baskets to (547, 156), where only the jasmine can be seen. The steam and the moths stayed, so three plumes rise from nothing. After Play the sources stay in their new places, and the viewer's arrangement is gone. No moth can drink at the jasmine there.
- It needs no baskets: open at 800x500, press P, and resize to 380x760 and back. The grate goes from x = 136 to 240.

**2. If the window changes shape while the GPU is away, the street stays stretched.** A phone that's put to sleep one way up and woken the other could do this.
- Input: open at 800x500. Then `tab.lose_gpu(missing_for: 1s); wait(500ms); tab.resize(380, 760); wait(3s)`.
- Right answer: the street drawn to the new shape, with a round moon, as after any other resize. The owner has only agreed that the tracks may be lost with the GPU.
- What it did: the whole wide street was squeezed into the upright window, so the moon, the houses and the moths were over three times too tall for their width. It was still so 20 seconds later, and came right only when the window was resized again, by one pixel. Going from 380x760 to 760x380 makes everything four times too wide, and a second loss of the GPU doesn't mend it.

**3. On a 320x568 touch screen, the toolbar covers the grate and runs off both sides.**
- Input: `add_touch_screen()`, and open at 320x568, which is one of the ticket's sizes. Put a finger on the grate at (54, 507), and drag it to the right.
- Right answer: the grate is in sight and follows the finger, and the toolbar fits. README.md says that the controls keep clear of the place where the grate starts, and the page's first words are "Drag the grate."
- What it did: the toolbar's top is at y = 504, and the grate's middle is at 505, so half of the grate is under it and the drag did nothing. The toolbar is 353 px wide, so 11 px of the Honeysuckle and Help buttons are cut off. It's also too wide at 344x882.

### For the owner to decide

- **Should the zigzags narrow under every rhythm?** README.md says that's only tested on Natural. These are near the grate compared with far downwind, for 1,000 moths in a 16:9 window after a minute. The band always narrows, which you've said is enough, but on Slow it's by much less, and on Steady a single leg is wider near the grate.

  | Rhythm | The band | A single leg |
  |-|-|-|
  | Natural | 59% narrower | 5% narrower |
  | Steady | 57% narrower | 23% wider |
  | Pulsing | 45% narrower | 13% narrower |
  | Slow | 31% narrower | 4% wider |

- **Should a moth be taken off its meal by an overlapping basket?** A moth tastes the basket that was hung first. With the jasmine three units right of the honeysuckle, 117 of 286 meals at the jasmine ended early while the moth was still touching it. With both in one place, the jasmine had followers but fed none.
- **Should Hunt again keep the moth clear of its card?** At 320x568 it's put down behind the card, where its ring can hardly be seen.
- **Should the card keep clear of the grate in very short windows?** With a touch screen it overlaps the grate's first place at 568x260, 640x280 and 740x300, which a sideways phone can have once the browser's bars are counted. The tests stop at a height of 320.
- **Should a tap that closes the Rhythms panel also reach the street?** A comment in the code says that it does. At 320x568, closing the panel by a tap on the houses hung a basket of honeysuckle.

## 2027-01-09, a second look, at 174c312

The code hasn't changed since the review above, so its bugs and questions still stand. I looked where it didn't: which moth the spotlight picks, where the toolbar hangs a basket, larger text, the gust key, and the built page in Chromium with its own mouse, touch and key events, in real time.

These were all fine: a drag that ends on the toolbar, a right click, a canceled touch, the help opened under a finger, taps that just miss Hunt again, Caps Lock, Enter held on a toolbar button, turning the window with the Rhythms panel open, a 1x1 window, an hour in a hidden tab, leaving and going back, and a real crash of the GPU's process. The page's memory stayed at 17 MB for two and a half minutes.

For two minutes, with Slow, Pulsing and Natural sources and three presses of A, the moth's card matched a twin world outside the browser every second, and the fuel burned matched at the end. So the page runs the rules as they're proved. On the world alone, the followers of each basket, and of the grate in an upright window, swept wider from Steady to Natural to Pulsing to Slow, as the help says. Nothing panicked.

### Bugs, worst first

**1. With the grate at the downwind edge, Follow a moth picks moths that are outside the window.**
- Input: open at 960x540 and press Right 20 times, which puts the grate as far right as it goes, as in the ticket's second case. Wait 20 seconds, and press F.
- Right answer: a moth that can be seen, and a hunting one if there is any. README.md says "Follow a moth to see its track, its whiffs and the gap that it has learned", and the tally showed about 100 moths after violet.
- What it did: the swarm dimmed, and the card went through moths 2,611, 1,271, 2,193, 226 and 720, three seconds each, all "Roaming, with no scent". In the two pictures that I looked at, the ring was cut off in the top left corner, and then all but out of sight. A twin world picks the same moths. In its first minute all 19 picks were outside the window, though some moths were surging in sight each time, and the followed moth was out of sight for 46 seconds and on a trail for under four.
- With the grate a tenth of the way in from that edge, 4 picks of 11 were outside the window.

**2. When the breeze blows to the left, the honeysuckle is hung behind the Rhythms panel, where its buttons can take the drag.**
- Input: open at 1280x600, set Breeze to about -40, and click Honeysuckle and then Jasmine. Drag from the middle of the honeysuckle, at (1152, 264), 300 px to the left.
- Right answer: the basket hangs where it can be seen, and follows the drag. README.md says that every source stays in sight, and that baskets can be dragged. The page chose this place, and the viewer didn't.
- What it did: the basket was a dim smudge under the violet's chart and buttons, and the drag did nothing. A click on the same spot changed the grate's rhythm to Pulsing. At 1366x650 it's hidden too, behind the chart.
- With the breeze as it starts, H, J and F at 667x375 leave the honeysuckle hidden behind the moth's card. That's the ticket's seventh case.

**3. With the browser's font size set to Large, the words and controls cover each other, and two buttons are almost off the screen.**
- Input: set Chromium's default font size to 20 px (I used DevTools' `Page.setFontSizes`). With a touch screen, open at 1024x768 and press H and J, or open at 360x640 and press F.
- Right answer: the words and controls keep clear of each other, as README.md says, and as they do in both windows at 16 px.
- What it did: at 1024x768 the toolbar lay over "Fuel drunk", "= carried" and "+ burned", so the fuel figures had no readable labels. At 360x640 the toolbar was 441 px wide, with only 10 px of Honeysuckle and 21 px of Help on the screen, and the card covered the end of the instructions.
- With a mouse, the toolbar overlaps the tally at 1024x640 and 1100x700, and at 24 px it does at 1366x650 too.

### For the owner to decide

- **Should the gust key turn the breeze for good?** The help says only "Send a gust through the steam", but each press also turns the breeze by up to 12°, and the viewer can't choose which way. Eight presses, two seconds apart, took it from 0° to -70°, which blows the steam out of the window. A test expects G to move the slider, so it may be meant.
- **Should the controls wait for a lost GPU?** For two seconds after the loss they look as usual, but what they're told is dropped. On a paused street, H and a new breeze ended the pause and did nothing else.
- **Should the letter keys work on a keyboard that isn't Latin?** When it sends a Russian letter, the J key does nothing. Gust has no button, so there's no other way to send one.
