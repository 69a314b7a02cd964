# Knocking Off the Corners

A puzzle for a lazy mason. Set chisels and ramps along a hillside, tip a square block over the edge, and let the hill carve it into a millstone. Your score is the stone that's left when it reaches the mill. There are six hills, with three stars to earn on each.

    stet run    # serves it at http://127.0.0.1:8080, and needs Node 22.15 or later

It's written in Stet, whose pages are experimental. It has been tried only in Chromium.

## How to play

- Colored arcs show where each corner will swing. **Click under one to set a chisel,** and drag it to change the cut. Deep cuts roll better, and shallow ones leave more stone.
- **Add a ramp** to bridge a ditch or a hollow, and drag it by its middle or its ends.
- **Tip the block.** The sketch foresees all but the last stretch before the mill.
- **The slow replay** closes in on every cut, and compares the stone's spin with what it needs to get over its next corner.

Scroll or pinch to zoom. The **?** button lists the keys, which are enough to play with. The browser keeps each hill's layout, and your best one.

## The rules, and how they're kept

These are proved:

- **A cut only removes stone.** Any point that's in the outline after a cut was in it before, and the corner that was cut is gone.
- **The outline is always convex.**
- **Slicing off a corner adds exactly one side,** and leaves every other corner where it was.
- A stone whose weight is past its pivot is judged to tip, and any other that's standing still is judged to rock back. More spin never turns a tip into a rock back.
- A hill never holds more chisels or ramps than it allows.
- Recording a score keeps the heavier stone, and never lowers any hill's record.

The outline is kept in whole numbers, on a grid so fine that twelve cuts need no rounding, so the first three hold exactly. The physics and the picture use a floating-point copy of it. The proofs say nothing of a call that panics, so tests check that the twelve cuts fit.

These are only tested:

- **Whether the block tips onward or rocks back is decided from its present shape and speed.** One function decides it, from the spin and from a center and an inertia that are measured again after each cut. Tests compare its threshold with the formula for a square, and check on generated layouts that the stone then does what was decided.
- The stone's corners stay out of the ground, it gains no energy as it swings and lands, and each cut starts at its chisel's tip.
- The stone loses just the chip that's shown, and the score is what it weighs on arrival.
- Every hill can be won with three stars, and none with nothing set on it.
- What the page shows and saves, and what a click, a drag, a finger or a key does. Nothing tests how it sounds, or zooming by the wheel or a pinch.

`stet prove --thorough` and `stet test --thorough --scripts` check all of this. The page tests need Chromium.

## Where the brief is silent

- A chisel takes exactly one corner, and is then blunt for the rest of that roll. It takes the nearer corner of the side that meets it, unless the stone is standing on that part.
- The stone never slides, bounces or flies. It loses spin at each landing, as a rigid body would, and a little at each cut. Once it has rocked back, the turf slows it more.
- The block weighs 1000 kg. A stone that doesn't arrive scores nothing, and nor does a roll that you abandon. Skipping to the end counts.
- Every hill is open from the start. If two tabs work on one hill, the last layout to be changed is kept, and so is the better score.

## The code

| In site/src/ | |
|-|-|
| rules/ | The geometry, the physics and the hills, with no vars or views. Start at outline.stet, and then tumble.stet |
| art/ | Functions that draw on the canvas |
| views/ | The cards and the buttons |
| workshop, playback, viewport, saved | The page's state |
| hand, keyboard, commands | What the player does |
| stage, scene, sound, words | What the player sees and hears |

Of Stet's parts, the page uses the look, icons, tabs, dialog, toasts, tooltips, shortcuts, undo, gestures and zoomable's buttons. It leaves out zoomable's frame, which magnifies a finished picture, since this canvas is painted afresh through a camera that follows the stone. The page has no table.
