# Knocking Off the Corners

This is a puzzle game for a web browser. You play a lazy mason who wants a hill to carve a millstone for him. You set chisels and ramps along the hillside, and tip a square block over the edge. Each chisel slices off a corner as the block tumbles past, and your score is the weight of the stone that reaches the mill. Deep cuts roll better, but shallow ones leave more stone. There are six hills, with three stars to earn on each.

To start the game, run this command in the project's folder, and open http://127.0.0.1:8080.

    stet run

You need Node 22.15 or later, and Stet, the language that the game is written in. Stet's pages are experimental. The game needs a browser that runs Wasm, and has been tried only in Chromium.

## Your first millstone

The game opens on an empty Easy Bank. One card says "1000 kg", and the other says "As things stand, it stops 8.4 m short." Colored arcs show where each corner will swing. The arcs and those figures are the *forecast*. It sees all of the hill but the *last stretch*, just before the mill.

1. Press the **Chisel** button three times. Its full name is "Add a chisel", and the mason aims each one for you. The cards say 982 kg and 6.7 m short, then 989 kg and 4.1 m short, and then 977 kg and 2.3 m short.
2. Press **Tip the block**, and watch it roll. The card says "Stuck, 2.3 m short".
3. Press **Show where**. The slow replay opens at the moment that went wrong. Its *gauge* compares the stone's spin with what it needs to get over its next corner, and reads "Spin 1.2, needs 2.7".
4. Press **Skip to the end**, the icon to the right of the timeline, and then **Ask the miller**. He sees the whole hill, and has a *plan*: "Step 1 of 1", "Add a chisel at the dashed outline." He promises 936 kg.
5. Press **Do it**, and then **Tip the block**. The card says "936 kg delivered", with three stars.

To do the work yourself, press **Adjust**, which leaves a roll or its result. While you're *adjusting*, click just under an arc to set a chisel, and drag it to change the cut. On later hills, add a ramp to bridge a ditch or a hollow, and drag it by its middle or its ends. Chisels and ramps are *pieces*, and a hill's pieces are its *layout*. Scroll or pinch to zoom. The **?** button lists the keys, which are enough to play with.

## What is proved, and what is only tested

Each rule below that's marked **Proved** holds for every input. Those rules cover the shape of a cut, the choice between tipping and rocking back, the limits on pieces, the best scores, the miller's promise and the places that the mason accepts.

Nothing else is proved. The stone's motion, the forecast, the miller's search and the camera are only tested. So is the whole of the page: that each click, drag, touch and key uses the right rule on the right layout, and that the answer is drawn, shown and saved. The tests check which tones are played, but not how they sound.

The proofs say nothing of a call that stops with an error. These are checked as the game runs: a cut names a real corner, there's no thirteenth cut, no number overflows, every swing finds some ground to land on, and the miller has a plan.

These commands run the proofs and the tests. They need Chromium and Python 3.

    stet prove --thorough
    stet test --thorough --scripts

## The rules

Lengths are in the hill's own units, with x to the right and y downward. The block is 88 across, which is a meter, and the mill is at x = 1400.

### The stone

The stone's exact outline is kept in whole numbers, on a grid so fine that twelve cuts need no rounding. No hill allows more. What rolls, is drawn and is weighed is a floating-point copy of it.

- **Proved:** A cut only removes stone. No point of the grid is added to the exact outline, and the corner that was cut is gone. The kilograms never go up, because each cut caps them at what they were.
- **Proved:** The exact outline is always convex.
- **Proved:** Slicing off a corner adds exactly one side, however small, and leaves every other corner where it was, in the copy too.
- **Proved:** Each corner of the copy comes straight from its exact corner, so errors don't build up.
- The block weighs 1000 kg. A stone weighs what its outline does, and loses just the chip that's shown.
- The copy stays convex and inside the stone that it was cut from, to within rounding, and its new corners are within 1e-12 of the chip's ends.
- Twelve of the finest cuts at one corner can make two corners of the copy equal, though no layout is known to. That stone lands and meets chisels just as it would with one of them.

### Chisels and ramps

- **Proved:** A hill never holds more chisels or ramps than it allows. Adding, moving or removing a piece leaves the others as they were. Where that piece ends up is only tested.
- **Proved:** No chisel cuts twice in a roll. Each cut slices the stone that the last one left, and reports the kilograms that it took.
- **Proved:** A chisel counts as spent from the moment of its cut, and not before. That each cut is credited to the right chisel is only tested.
- The stone never passes through a tip that's still sharp, even between two frames or as it rocks back. The cut starts at the tip, and takes one corner: the nearer one of the side that meets it. Near the stone's foot it takes the far one, since the near one is bearing the weight.
- A spent chisel is dull at its cut, with its tip still in place. It then swings down on its post, and the stone passes in front of it. While you're adjusting, every chisel looks sharp.
- Chisels may share a place. Twelve in one place make 16 sides, on a stone that looks as if it had five.
- A new ramp is laid where the forecast last shows the stone.

### Rolling

- **Proved:** The stone is judged to tip onward if its weight is past its pivot, or if its spin has the energy to lift its center over. Otherwise it's judged to rock back. More spin never turns a tip into a rock back. The part about energy leaves out the very nearest ties, and sizes and speeds far beyond any that the tests have seen.
- That verdict goes by the stone's present shape and speed, and the stone moves as it was judged. It never turns back while it has spin left. Tests compare the verdict with worked figures, and with a separate, stepped model.
- The stone never slides, bounces, flies or sinks into the ground, and keeps its energy as it swings. It gains none as it lands or is cut. It loses spin at a landing as a rigid body would, and a cut takes as large a share of its spin as of its weight. Once it has rocked back, the turf slows it more.
- **Proved:** Cuts come at least a fortieth of a second apart. That the stone waits out that time and keeps its spin is only tested.
- A stuck stone is said to have rocked back only if it did. Such a stone was "too slow", and is described by the first swing in which its spin ran out. A swing begins at a landing or a cut, and the figures are the gauge's at that moment, which is where "Show where" pauses. The card names the color of the corner that it was turning on, or says "an edge" if that was the ground's or a ramp's. A stone that "stopped dead" gets neither.

### Scores and saving

- The score is what the stone weighs on arrival. One that doesn't arrive scores nothing, and nor does a roll that you abandon. Skipping to the end counts.
- Every hill is open from the start. Each can be won with three stars, and none with nothing set on it.
- The browser keeps each hill's layout, and your best one. Changing hill forgets Undo.
- **Proved:** Recording a score keeps the heavier stone along with its layout, and changes no other hill's record. Saving a layout changes no record, and no other hill's layout. That it does save the layout is only tested.
- Tabs share layouts and scores. A tab takes up another's change once it's back to adjusting, and forgets its own Undo. It never saves over a layout that it hasn't shown, so if it slept through that change, its first edit is dropped and it shows the newer layout. The browser can still lose one of two saves that are milliseconds apart.

### The forecast

- The last stretch begins where the stone's middle reaches x = 1260. While you're adjusting, nothing but the miller's plan depends on what the stone does beyond that: not the arcs, the tags, the numbers, the cards, or where a button puts a piece. "It rolls as far as you can see" is green.
- A chisel that isn't seen to cut is tagged "Misses". But if the stone rolls out of sight and the tip is at x = 1190 or beyond, it's "Too far to tell", whether or not it will cut. The stone's card then says "so far" in place of "as planned".
- A chisel that "Misses" doesn't cut, and a stone "as planned" is the one that the roll makes, unless the stone rolls back out of the last stretch.
- **Proved:** A chisel's number says which cut it makes, and it has none if it makes no cut. That just the cuts in sight are numbered is only tested.
- No number hides another, or a chisel, at any zoom. In a crowd it moves aside, on a thread from the chisel's handle. The tests can tell two numbers on the canvas apart, but can't read them.

### The slow replay

- **Proved:** The replay never steps over a cut, however slow the screen. That it moves on at all is only tested.
- It closes in on every cut, and shows each for at least half a second, even with twelve chisels in one place. No card covers the stone.
- **Proved:** The gauge reads "At the mill" at the end of a roll that arrives, and at no other time. That it then asks for no spin is only tested.
- The gauge says "Tips onward" only if that's the stone's next move. In a very short window, such as 740×280, the card has to be scrolled to it.

### The mason's aim

- **Proved:** "Add a chisel", with one to spare, adds exactly one and moves no other piece. The same pieces get the same place, in whatever order they were set.
- He tries every 20 from x = 240 to 1380, at 120, 105, 90 and 70 above the bare ground, whose y is rounded down.
- **Proved:** He accepts a place only if no other tip is exactly there, the new chisel cuts, and every chisel that cut before still cuts. Of the places that he accepts, he picks the one that he ranks first. That he accepts every such place, that his trials match the forecast, and that the chisel is set at his pick are only tested.
- He ranks first the place that leaves the stone least far short, to the card's tenth of a meter, even if that's no further than before. Ties go to the lighter stone in whole kilograms, then the smaller x, and then the smaller y.
- He goes by the forecast, so only the cuts that are in sight count, and the stone weighs what its card says. All stones that roll out of sight get equally far, and further than any that stops in sight. So he may pass over a place that would deliver the stone. A press can spoil a winning layout or make a far chisel miss, and presses alone don't win Easy Bank.
- If no place will do, the chisel goes 110 above the ground or ramp, at the first of x = 300, 380, 460 and so on that's at least 40 across from every other chisel.
- He skips places that the stone never gets near, and stops watching a stone that's wedged for good. That changes no choice, which tests check by trying every place in full.
- Quick presses give the same chisels as slow ones. He tries the pieces in one fixed order, since their order could sway a roll where two chisels are met at the very same instant.
- He should answer within half a second. That's only timed by hand, on four cores, where a crowded hill takes 0.1 s and the slowest known layout about 0.5 s.

### The miller

- "Ask the miller" is offered with the result of a roll that stuck, and not during its replay.
- **Proved:** His plan delivers exactly the weight that he promises, and ends at the first layout that arrives. Each step adds, moves or removes the one piece that it names, and there are no more steps than the hill allows pieces. That's because his steps are rolled and checked each time that he's asked. That he always finds steps that pass is only tested.
- **Proved:** His next step can be taken on the layout that it was meant for, and on no other. Asking saves no layout and no score.
- Asking changes nothing until you press "Do it", which is saved and undone like any other change. The stone scores as any other.
- The hillside shows only the next step. The piece that it moves or removes is circled, and a dashed outline shows where a piece goes. After the last step, "That should do it." stays until the plan ends, and has no buttons.
- A plan lasts through rolls and replays, and asking again goes on with it. It ends with "No thanks", a change of hill, a reload, or any other change to the layout, including Undo and another tab's. So does his thinking. If another tab changed the layout during the roll, asking shows that layout and no plan.

The same pieces, in any order, always get the same new plan, which he finds like this:

1. If moving one chisel straight up, down, left or right by 1 to 20 delivers the stone, the shortest such move is his plan. Ties go to the smaller x, the smaller y, and then up, down, left and right.
2. Otherwise he looks up to three steps ahead, and takes the first plan that arrives. He tries the changes below in order, down to 40 past where the stone stops. He tries them all again after the two that got the stone furthest, and once more after the best two of those. He stops sooner if the stone has landed 100,000 times in all, which is some 2,000 rolls.
   - He adds a ramp of 160, 220 or 280 at every 20 from x = 400, or a chisel at each of the mason's places. With no chisel to spare, he uses one that cuts nothing.
   - He moves each chisel by 8 or 24, both across and up or down.
   - He moves each ramp to any of those places for a ramp.
   - He removes each piece.
3. If that finds nothing, he heads for a one-star layout of his own, and leaves out each step that the stone can do without. He never takes a longer plan than that one. From an empty hill he goes straight to it, and earns one star.

His search is fetched as the page opens, and these are its limits:

- He should answer within three seconds. On four cores, a crowded hill takes about one, and the slowest known layout about 3.5. Those were timed by hand.
- Once the page has been open for five seconds on a working connection, he makes no request, and the page doesn't freeze while he thinks.
- If the search hasn't come when he's asked, because the server stalls, refuses or sends an error, he waits up to 1.8 s. The page then finds the same plan itself, and pauses for several times as long as he'd have taken. A refused request is tried again each second. One that's held is never made again, so the pauses go on until it's answered or fails, or the page is reloaded.
- A search that's called off still runs to its end, unseen. He can run two at once, so a new question waits only if two are still going.

### The camera

- A hill opens whole if there's room, and otherwise on its top, with the whole block and its first swing in clear view. A change of hill, or of the window's width, goes back to that opening view.
- The camera can reach every piece, and zooming in keeps the point under the pointer.
- A roll follows the stone at the zoom that you chose, so after "Show all" the whole hill stays in view. Your view comes back after a roll or a replay, even during one of the miller's plans.
- A piece that a button or a key adds, selects or nudges is brought into view from end to end, clear of the cards and the zoom buttons. The view stays put if it's clear already, and zooms out only if the piece won't fit.
- The miller's step is brought into view when it's new, and when he's asked again. The camera moves only if the step's marks are out of view, behind a card or the zoom buttons, or close to being so, or if it's further out than the opening view.

### Phones

- A phone is a touch screen down to 320×568 or 360×553 upright, and 568×320 on its side. Touch is emulated in the tests, and no real phone has been tried.
- No button is covered or cut off, by a card, another button or a notice. The miller's need no scrolling, and a swipe reaches the rest of a card's words. That's tested on every hill at those three sizes, and on one hill at five more. It leaves out the help and the replay's row of cuts, which scroll.

## The code

| In site/src/ | What it holds |
|-|-|
| rules/ | The rules, with no vars or views |
| rules/outline, stone, tumble | The stone and its roll. Start reading here |
| rules/hills, piece, layout, places, grip | The hills, what a piece is, what's set out, where the game puts a piece, and dragging one |
| rules/forecast, badges, replay | The forecast, where its numbers go, and the replay's pace and gauge |
| rules/aim, miller, plan | The mason's aim, the miller's search, and the check of his steps |
| rules/camera, framing | The camera, and bringing something into view |
| workshop, playback, viewport, advice, saved | The page's state: the layout, the roll, the camera, the miller's plan and storage |
| hand, keyboard, commands | What the player does |
| overlay, words, sound | The tags and numbers on the hillside, the cards' words, and the sounds |
| stage, scene, art/ | The canvas, the order that it's painted in, and the drawings |
| app, views/ | The page, with its cards and buttons |
| quick_mason, quick_miller, workers | The aim and the search as Wasm. The page waits for the mason, and two workers run the miller |

A file's tests are beside it, in a .tests file of the same name. forecast.tests has what the page shows of the forecast, and phones/ has every test that opens a touch screen. Tests share helpers.tests for the page, picture.tests for the canvas, and rules/samples.tests for layouts. site/test/connection.py tries the miller on the built page, with two layouts and a failing server, and holds him to his three seconds.

Of Stet's parts, the page uses the look, icons, tabs, dialog, toasts, tooltips, shortcuts, undo, gestures and zoomable's buttons. It leaves out zoomable's frame, which magnifies a finished picture, since this canvas is painted afresh through a camera that follows the stone. The page has no table.
