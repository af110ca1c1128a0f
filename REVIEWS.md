# Reviews

## 2027-01-09, at 544d804

I read the rules, the page and its tests, and ran the page in Chromium on the software GPU. I tried turning the window while paused and while the GPU was away, 27 window sizes with a touch screen, keys with the focus on the slider, the Rhythms panel and a disabled Hunt again, and a low frame rate. On the world alone I tried each rhythm, overlapping baskets, the grate at each end of the road with the breeze at its limits, and about 1,700 hunts.

The proved rules that the page shows held through 200 random keys, with resizes and a lost GPU among them: the fuel balanced, each chart added up to its count, and in 11 uses of Hunt again the moth kept its three gaps and at most 1,500 drops. Nothing panicked.

### Bugs, worst first

**1. Turning a paused window and turning it back moves the sources, and can hide one basket behind the other.**
- Input: open at 844x390, and tap the air at (598, 156) and (734, 156) to hang both baskets. Wait four seconds and press P. Resize to 390x844, and then back to 844x390.
- Right answer: the same picture. README.md says "A paused picture comes back exactly after any change of window."
- What it did: the grate went from x = 143 to 297, and both baskets to (547, 156), where only the jasmine can be seen. The steam and the moths stayed, so three plumes rise from nothing. After Play the sources stay in their new places, and the viewer's arrangement is gone. No moth can drink at the jasmine there.
- It needs no baskets: open at 800x500, press P, and resize to 380x760 and back. The grate goes from x = 136 to 240.

**2. If the window changes shape while the GPU is away, the street stays stretched.** A phone that's put to sleep one way up and woken the other could do this.
- Input: open at 800x500. Then `tab.lose_gpu(missing_for: 1s); wait(500ms); tab.resize(380, 760); wait(3s)`.
- Right answer: the street drawn to the new shape, with a round moon, as after any other resize. The owner has only agreed that the tracks may be lost with the GPU.
- What it did: the whole wide street was squeezed into the upright window, so the moon, the houses and the moths were over three times too tall for their width. It was still so 20 seconds later, and came right only when the window was resized again, by one pixel. Going from 380x760 to 760x380 makes everything four times too wide, and a second loss of the GPU doesn't mend it.

**3. On a 320x568 touch screen, the toolbar covers the grate and runs off both sides.**
- Input: `add_touch_screen()`, and open at 320x568, which is one of the ticket's sizes. Put a finger on the grate at (54, 507), and drag it to the right.
- Right answer: the grate is in sight and follows the finger, and the toolbar fits. README.md says that the controls keep clear of the place where the grate starts, and the page's first words are "Drag the grate."
- What it did: the toolbar's top is at y = 504, and the grate's middle is at 505, so half of the grate is under it and the drag did nothing. The toolbar is 353 px wide, so 11 px of the Honeysuckle and Help buttons are cut off. It's also too wide at 344x882.

### For the owner to decide

- **Should the zigzags narrow under every rhythm?** README.md says that's only tested on Natural. These are near the grate compared with far downwind, for 1,000 moths in a 16:9 window after a minute. The band always narrows, which you've said is enough, but on Slow it's by much less, and on Steady a single leg is wider near the grate.

  | Rhythm | The band | A single leg |
  |-|-|-|
  | Natural | 59% narrower | 5% narrower |
  | Steady | 57% narrower | 23% wider |
  | Pulsing | 45% narrower | 13% narrower |
  | Slow | 31% narrower | 4% wider |

- **Should a moth be taken off its meal by an overlapping basket?** A moth tastes the basket that was hung first. With the jasmine three units right of the honeysuckle, 117 of 286 meals at the jasmine ended early while the moth was still touching it. With both in one place, the jasmine had followers but fed none.
- **Should Hunt again keep the moth clear of its card?** At 320x568 it's put down behind the card, where its ring can hardly be seen.
- **Should the card keep clear of the grate in very short windows?** With a touch screen it overlaps the grate's first place at 568x260, 640x280 and 740x300, which a sideways phone can have once the browser's bars are counted. The tests stop at a height of 320.
- **Should a tap that closes the Rhythms panel also reach the street?** A comment in the code says that it does. At 320x568, closing the panel by a tap on the houses hung a basket of honeysuckle.
