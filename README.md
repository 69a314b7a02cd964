# Knocking Off the Corners

A puzzle for a lazy mason. Set chisels and ramps along a hillside, tip a square block over the edge, and let the hill carve it into a millstone. Your score is the stone that's left when it reaches the mill. There are six hills, with three stars to earn on each.

    stet run    # serves it at http://127.0.0.1:8080, and needs Node 22.15 or later

It's written in Stet, whose pages are experimental. It has been tried only in Chromium. A phone, here, is a touch screen down to 320×568 or 360×553 upright, and 568×320 on its side.

## How to play

- Colored arcs show where each corner will swing. **Click under one to set a chisel,** and drag it to change the cut. Deep cuts roll better, and shallow ones leave more stone.
- **The "Add a chisel" button aims for you.** It sets one where the mason expects it to get the stone furthest.
- **Add a ramp** to bridge a ditch or a hollow, and drag it by its middle or its ends.
- **Tip the block.** The sketch foresees all but the last stretch before the mill. Each chisel cuts once, and is knocked aside.
- **The slow replay** closes in on every cut, and compares the stone's spin with what it needs to get over its next corner.
- **If it sticks,** the card says why, and "Show where" finds that moment in the replay. **Ask the miller** for a plan that gets the stone there, a step at a time.

Scroll or pinch to zoom. The **?** button lists the keys, which are enough to play with. The browser keeps each hill's layout, and your best one. Changing hill forgets Undo.

## The rules, and how they're kept

The stone's exact outline is kept in whole numbers, on a grid so fine that twelve cuts need no rounding. What rolls, is drawn and is weighed is a floating-point copy of it.

The proofs cover the game's rules, and stop short of the page. That each button and key uses the right rule on the right layout, and that the answer is drawn, shown and saved, are only tested.

These are proved:

- **A cut only removes stone.** No point of the grid is added to the exact outline, and the corner that was cut is gone. The stone's kilograms never go up, because each cut caps them at what they were. That they're what the outline weighs is only tested.
- **The exact outline is always convex.**
- **Slicing off a corner adds exactly one side,** and leaves every other corner where it was, in the copy too.
- Each corner of the copy comes straight from its exact corner, so errors don't build up. How close it comes is only tested.
- Each cut of a roll slices the stone that the last one left, and reports the kilograms that it took. No chisel cuts twice. That a chisel does cut when it's met is only tested.
- **A chisel counts as spent from the moment of its cut, and not before.** Its number says which cut it makes, and it has none if it makes no cut. That each cut is credited to the right chisel is only tested.
- **The stone is judged to tip if its weight is past its pivot, or if its spin has the energy to lift its center over. Otherwise it's judged to rock back.** More spin never turns a tip into a rock back. The part about energy leaves out the very nearest ties, and sizes and speeds far beyond any that the tests have seen. Measuring how the stone stands, and moving it as judged, are only tested.
- **The replay never steps over a cut,** however slow the screen, and cuts come at least a fortieth of a second apart. That the replay moves on at all is only tested.
- The gauge reads "At the mill" at the end of a roll that arrives, and at no other time.
- A hill never holds more chisels or ramps than it allows. Adding, moving or removing a piece leaves the others as they were. Where that piece ends up is only tested.
- Recording a score keeps the heavier stone along with its layout, and changes no other hill's record. Saving a layout changes no record, and no other hill's layout. That it does save the layout is only tested.
- **The miller's plan delivers exactly the weight that he promises,** and ends at the first layout that arrives. Each step adds, moves or removes the one piece that it names, and there are no more steps than the hill allows pieces. That's because his steps are rolled and checked each time that he's asked. That he always finds steps that pass is only tested.
- **His next step can be taken on the layout that it was meant for, and on no other.**
- Asking the miller saves no layout and no score.
- **"Add a chisel", with one to spare, adds exactly one and moves no other piece. The same pieces get the same place, in any order.**
- **The mason accepts a place only if no other tip is there, the new chisel cuts, and every chisel that cut before still cuts.** Of the places that he accepts, he picks the one that he ranks first.
  - Only the cuts that he can see count. So a press can make a chisel in the last stretch miss, or make a winning stone stick.
  - That he tries and accepts every place that will do, that he ranks them by how far the stone gets, and that the chisel is set at his pick are only tested. So is that his trials match the sketch.

The proofs say nothing of a call that stops with an error. These are checked as the game runs: a cut names a real corner, there's no thirteenth cut, no number overflows, every swing finds some ground to land on, and the miller has a plan. Tests check that twelve cuts fit, and that no hill allows more.

These are only tested:

- The copy stays convex and inside the stone that it was cut from, to within rounding, and its new corners are within 1e-12 of the chip's ends. The block is 88 across.
- Two corners of the copy can be equal, after twelve of the finest cuts at one corner. That stone lands and meets chisels just as it would with one of them. Searches of some 500,000 layouts found none that gets there.
- **Whether the block tips onward or rocks back is decided from its present shape and speed.** The verdict is compared with worked figures for a square and a cut block, and with a separate, stepped model for generated shapes and tilts. On generated layouts, the stone does what was decided, never turns back while it has spin left, and stays in the range that the proof covers.
- **Each chisel slices off the corner that meets it.** The stone never passes through a tip that's still sharp, even between two frames or as it rocks back, and each cut starts at its chisel's tip.
- A spent chisel is dull at its cut, with its tip still in place, and then hangs behind the stone. That's checked on a phone too, and with the timeline dragged either way.
- The stone stays out of the ground. It keeps its energy as it swings, and gains none as it lands or is cut. A cut takes as large a share of its spin as of its weight.
- The stone loses just the chip that's shown, and the score is what it weighs on arrival.
- **The slow replay shows every cut** for at least half a second, even with twelve chisels in one place. No card covers the stone, in seven shapes of window.
- **While planning, nothing depends on what the stone does once it's out of sight:** not the sketch, the tags, the numbers, the cards, or where a button puts a new chisel or ramp. The miller's plan is the one exception. Unless the stone rolls back into sight, a chisel that "Misses" doesn't cut, and a stone "as planned" is the one that the roll makes.
- Every hill can be won with three stars, and none with nothing set on it.
- The gauge says "Tips onward" only if that's the stone's next move, and a stuck stone is said to have rocked back only if it did.
- The reason that a stone stuck is about the first swing in which its spin ran out, and has the gauge's figures.
- **The miller takes the shortest nudge if there is one,** which is compared with trying them all. He has a plan for any layout that sticks, and the same one however its pieces are listed. From an empty hill it earns one star.
- **The mason's aim follows the rule below,** which is compared with trying every place in full. To save time he skips places that the stone never gets near, and stops watching a stone that's wedged for good. That changes no choice, on layouts where stones jam too.
- **The miller answers with the same plan when the server stalls, refuses or sends an error.** After five seconds he makes no request, and the page doesn't freeze. site/test/connection.py tries that on the built page, for two layouts.
- What ends a plan and what doesn't, with two tabs too. The hillside shows only its next step, and brings that into view.
- **On a phone, no button is covered or cut off,** by a card, another button or a notice. The miller's need no scrolling, and a swipe reaches the rest of a card's words. That's checked on every hill at the three smallest sizes, and on one hill at five more. It leaves out the help and the replay's row of cuts, which scroll.
- No number hides another, or a chisel, at any zoom. The tests can tell two numbers on the canvas apart, but can't read them.
- A tab doesn't save over a layout that it hasn't shown. The browser can still lose one of two saves that are milliseconds apart.
- A piece that's brought into view is clear of the cards and the zoom buttons, on generated canvases and in six windows.
- On a phone, each hill opens with the block's first swing in clear view. The chosen view comes back after a roll and a replay, and "Show all" lasts through the roll.
- The camera can reach every piece, and zooming in keeps the point under the pointer.
- What the page shows and saves, and what a click, a drag, a finger, a pinch, the wheel or a key does. Which tones are played is tested, but not how they sound.

The miller should answer within three seconds, and the mason within half a second. Apart from that script's two layouts, both were only timed by hand, in Chromium on a four-core machine, and no real phone has been tried. With twelve chisels on the last hill, the miller took about one second and the mason 0.1 s. On the slowest layouts that searches found, the miller took about 3.5 s, which the owner accepts, and the mason about 0.5 s.

`stet prove --thorough` and `stet test --thorough --scripts` check all of this but those times. The page tests need Chromium, and the script needs Python 3 too.

## Where the brief is silent

- A chisel cuts once in a roll, and takes exactly one corner. From that moment it's dull, it swings down on its post, and the stone passes in front of it. While planning, every chisel looks sharp.
- It takes the nearer corner of the side that meets it. But near the stone's foot it takes the far one, since the near one is bearing the weight.
- Every cut adds a side, however small. Twelve chisels in one place make 16 sides, on a stone that looks as if it had five.
- The sketch loses sight of the stone when its middle reaches x = 1260, which is 140 before the mill. A chisel that hasn't cut by then is tagged "Too far to tell" if its tip is at x = 1190 or beyond, whether or not it will cut, and otherwise "Misses". While any is too far to tell, the stone's card says "so far" in place of "as planned". If the sketch shows the stone stopping, every chisel that doesn't cut is tagged "Misses".
- While planning, each chisel that's seen to cut bears the number of its cut. In a crowd the number moves aside, on a thread from the chisel's handle. "It rolls as far as you can see" is green.
- "Misses" has a limit: a stone that rolls back out of the last stretch might still meet that chisel.
- A new ramp is laid where the sketch last shows the stone.
- A roll follows the stone at the zoom that you chose, so after "Show all" the whole hill stays in view. Your view comes back after a roll or a replay, even during one of the miller's plans. A change of hill, or of the window's width, goes back to the opening view.
- A piece that a button or a key adds, selects or nudges is brought into view from end to end, clear of the cards and the zoom buttons. The view stays put if it's clear already, and zooms out only if the piece won't fit.
- Chisels may share a place. If a cut would come within a fortieth of a second of the last, the stone waits out that time and keeps its spin, so that the replay can show both.
- The stone never slides, bounces or flies. It loses spin at each landing, as a rigid body would, and a little at each cut. Once it has rocked back, the turf slows it more.
- The block weighs 1000 kg. A stone that doesn't arrive scores nothing, and nor does a roll that you abandon. Skipping to the end counts.
- In a very short window, such as 740×280, the replay's card has to be scrolled to its gauge.
- At the last moment of a roll that arrives, the gauge says "At the mill", and asks for no spin.
- Every hill is open from the start. It opens on the whole hill if there's room, and otherwise on its top, with the whole block and its first swing in view.
- Tabs share each hill's layout and its best score. A tab takes up another's change once it's back to planning, and forgets its own Undo. If it slept through that change, its first edit is dropped and it shows the newer layout.

## Where "Add a chisel" aims

- The mason tries the miller's places, all along the hill: every 20 from x = 240 to 1380, at 120, 105, 90 and 70 above the bare ground, whose y is rounded down. A place will do if no chisel's tip is exactly there, the new chisel cuts, and every chisel that cut before still cuts.
- He takes the one that leaves the stone least far short, to the card's tenth of a meter, even if that's no further than before. Ties go to the lighter stone in whole kilograms, then the smaller x, and then the smaller y.
- **He goes by the sketch, and can't see the last stretch.** Only the cuts that are in sight count, and the stone weighs what its card says. All stones that roll out of sight get equally far, and further than any that stops in sight. So he may pass over a place that would deliver the stone for one that won't. A press can spoil a winning layout or make a far chisel miss, and presses alone don't win Easy Bank.
- If no place will do, the chisel goes 110 above the ground or ramp, at the first of x = 300, 380, 460 and so on that's at least 40 across from every other chisel.
- A press with a chisel to spare adds exactly one within half a second, and moves no other piece. The same layout always gets the same place, in whatever order its pieces were set, and however quick the presses are. He tries the pieces in one fixed order for that, since their order could sway a roll where two chisels are met at the very same instant.

## When the stone sticks

- A stone that was "too slow" is described by the first swing in which its spin runs out. A swing begins at a landing or a cut, and the figures are the gauge's at that moment, which is where "Show where" pauses the replay. The card names the color of the corner that it was turning on, or says "an edge" if that was the ground's or a ramp's. A stone that "stopped dead" gets neither.
- "Ask the miller" is offered with the result of a roll that stuck, and not during its replay. His plan gets the stone to the mill at exactly the weight that he promises. Each step adds, moves or removes one piece, there are no more steps than the hill allows pieces, and the plan ends at the first layout that arrives. The same layout always gets the same new plan.
- If moving one chisel straight up, down, left or right by 1 to 20 units delivers the stone, the shortest such move is his plan. Ties go to the smaller x, the smaller y, and then up, down, left and right.
- **Otherwise he looks up to three steps ahead,** and takes the first plan that arrives. He tries these changes in order, down to 40 past where the stone stops:
  1. A new ramp of 160, 220 or 280, at every 20 from x = 400. A new chisel at every 20, and at 120, 105, 90 or 70 above the ground. With no chisel to spare, he uses one that cuts nothing.
  2. Each chisel moved by 8 or 24, both across and up or down.
  3. Each ramp moved to any of those places for a ramp.
  4. Each piece removed.

  He tries them all again after the two changes that got the stone furthest, and once more after the best two of those. He stops sooner if the stone has landed 100,000 times in all, which is some 2,000 rolls.
- If that finds nothing, he heads for a one-star layout of his own, and leaves out each step that the stone can do without. He never takes a longer plan than that one, and from an empty hill he goes straight to it.
- Asking changes no layout and no score, and a step is only applied to the layout that it was meant for. "Do it" is saved and undone like any other change, and the stone scores as any other.
- A plan lasts through rolls and replays, and asking again goes on with it. It ends with "No thanks", a change of hill, a reload, or any other change to the layout, including Undo and another tab's. So does his thinking, and if another tab changed the layout during the roll, asking shows that layout and no plan. "That should do it." stays until the plan ends, and has no buttons.
- The piece that a step moves or removes is circled, and a dashed outline shows where a piece goes. At each new step, and when he's asked again, the camera moves only if they're out of view, behind a card or the zoom buttons, or close to being so, or if it's further out than it began.
- **The miller needs no connection once the page has been open for five seconds on a working one.** His search is fetched as the page opens, and a refused request is tried again each second. If it hasn't come when he's asked, he waits up to 1.8 s for it. The page then finds the same plan itself, and pauses for several times as long as he'd have taken. A request that's held is never made again, so that goes on until it's answered or fails, or the page is reloaded.
- A search that's called off still runs to its end, unseen. He can run two at once, so a new question waits only if two are still going.
- The miller can see the last stretch. The sketch, the tags and the stone's card can't.

## The code

| In site/src/ | |
|-|-|
| rules/ | The geometry, the physics and the hills, with no vars or views. Start at outline.stet, and then tumble.stet. miller.stet proposes steps, and plan.stet checks them. aim.stet finds the place for a new chisel |
| art/ | Functions that draw on the canvas |
| views/ | The cards and the buttons |
| workshop, playback, viewport, advice, saved | The page's state |
| quick_miller | The miller's search as Wasm, which the two workers in workers.stet run |
| quick_mason | The mason's aim as Wasm. It comes with the page, which waits for each answer, so the page needs a browser that runs Wasm |
| hand, keyboard, commands | What the player does |
| stage, scene, sound, words | What the player sees and hears |

Of Stet's parts, the page uses the look, icons, tabs, dialog, toasts, tooltips, shortcuts, undo, gestures and zoomable's buttons. It leaves out zoomable's frame, which magnifies a finished picture, since this canvas is painted afresh through a camera that follows the stone. The page has no table.
