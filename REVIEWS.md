# Reviews

The ticket at e729958 dealt with all that the first two reviews found or asked.

## 2027-01-08, at bf0374e

I played the built page in Chromium by mouse, keys and emulated touch, in windows from 320×568 to 1280×720. I tried double clicks, a drag off the canvas, keys in the help, Undo, two tabs, full storage, a save with too many pieces, and the replay on a slowed processor. On 40 layouts the page aimed as a native build did with the pieces in another order, and each of the miller's 32 plans delivered what he promised. In that native build I checked some 900,000 rolls, 633 plans and 1,327 aims. I found nothing wrong with the cuts, the tipping, the scores or what's saved. No real phone was tried.

### Bugs, worst first

1. **On a small phone, the miller's "Do it" and "No thanks" can't be seen or reached.**
   - Input: a touch screen of 320×568. On an empty Easy Bank, tap "Tip the block", "Skip to the end" and "Ask the miller". In a test, call `add_touch_screen()` before the page loads, since with a mouse the buttons show at this size.
   - Right: the card's buttons can be tapped. The miller's ticket (d9fdfcd) covers phones, and advice.tests says that they can be reached at this very size.
   - Seen: the card says "Step 1 of 3", but both buttons are wholly behind the toolbar, and no swipe brings them out. A tap where "Do it" lies presses "Chisel", which adds (620, 140) and ends the plan. On The Ditch with a best score, "Do it" is partly hidden at 375×553 and 360×560 too.

2. **On a phone, an aimed chisel can land behind the zoom buttons.**
   - Input: a touch screen of 390×664 or 375×667. On an empty Ditch, tap "Chisel" twice.
   - Right: TICKET.md says that the new chisel is "brought into view".
   - Seen: it's set at (920, 351), and the view doesn't move. The zoom buttons cover all but a sliver of it, and most of its number. The third, at (900, 354), is behind them too.

3. **The miller can take a little over three seconds.**
   - Input: on Miller's Rise, a ramp from 787 to 892, and chisels at (586, 176), (454, 109), (254, -48), (305, -21), (371, 31), (264, -5), (427, 122), (402, 90), (484, 135), (1213, 443), (689, 196) and (1201, 478). Tip the block, which stops dead, and ask him.
   - Right: a plan "within three seconds", as his ticket says.
   - Seen: 3.2 to 3.6 s in seven tries, on an idle four-core machine. The slowest layout in miller.tests took 2.2 to 2.5 s there. It took a search to find this one, and the plan does come.

### For the owner to decide

These follow from README.md's open question, that the mason can't see the last stretch.

- **Should "Add a chisel" be able to spoil a layout that wins?** On Easy Bank, (250, -79), (765, 233), (396, 51) and (461, 87) deliver 791 kg. A press adds (560, 117), and the stone sticks 0.2 m short, with no warning. That happened to 49 of 147 generated winning layouts. Undo mends it.
- **Should it be able to make a far chisel miss?** TICKET.md says that every chisel that cut before still cuts. On Long Meadow, (1347, 382), (1078, 324), (773, 268), (738, 271), (696, 219), (306, -61) and (580, 118) all cut. A press adds (720, 228), and only seven of the eight then cut. The stone sticks 1.4 m short, where it was 1.1.
- **Should the button alone be able to win the first hill?** Five presses on an empty Easy Bank stick 1.6 m short, though (860, 297) as the fourth would earn three stars.

## 2027-01-08, a second review, at bc4e4aa

The code is as the first review found it, so I looked elsewhere. In Chromium, on the released page, I tried a slow, stalled or dead connection, blocked storage, the Back button, canceling the miller and asking again, keys on the timeline, high contrast, large text, and sixteen windows from 568×270 to 3440×1300. Some 11,000 random keys, clicks, touches and resizes raised no error and lost no score, and all 64 plans that I followed to the end delivered what was promised. In a native build I rolled 860,000 layouts, many of them near a win or with chisels where the stone stops. I checked the reason given for sticking, that a stuck stone rests on something, that each cut starts at its tip, and that the pieces' order changes no score, and found nothing wrong. No chisel that "Misses" made a cut, though few of those stones could have met one on the way back. Touch was emulated, and no real phone was tried.

### Bugs, worst first

None of them loses data or gives a wrong score.

1. **If the connection stalls after the page has loaded, the miller gives no plan.**
   - Input: open the page, and then have the server hold its answers, without refusing them. On an empty Easy Bank, press "Tip the block", "Skip to the end" and "Ask the miller". It's enough to hold assets/quick_miller-….wasm.
   - Right: a plan "within three seconds", as his ticket (d9fdfcd) says. README.md says that if his search can't be fetched, "the page finds the same plan", and it does when the request is refused.
   - Seen: the card still said "The miller is thinking…" after 130 s, with no word of the connection. I then let the server answer new requests, chose "No thanks", tipped and asked again, and had no plan 60 s later. A reload mends it, and that plan then takes 0.1 s. If the file is held for 10 s, he takes 10.1 s.

2. **On a phone, tipping the block throws away "Show all".**
   - Input: a touch screen of 390×664, on Easy Bank. Tap "Show all", "Tip the block", "Skip to the end" and "Adjust".
   - Right: the whole hill stays in view. viewport.stet says that the player's view "comes back after each roll", and it does after one tap of "Zoom out".
   - Seen: the roll is shown nearly three times as close, and Adjust comes back to the top of the hill, with the mill far off the screen. The same happens at 360×640 and 412×780, and on The Ditch at 667×331.

3. **Minor: on a short phone, a hill opens with half of the block cut off.**
   - Input: a touch screen of 375×553 or 360×560. Open The Ditch, with chisels at (255, -48) and (320, -50).
   - Right: the first view shows the block and its first swing, as it does at 390×664.
   - Seen: the top half of the block and both chisels' tips are above the canvas. A swipe brings them out.

### For the owner to decide

- **Should looking at another hill forget Undo?** On Easy Bank, set four chisels, press "Clear the hill", open The Ditch and come back. Undo does nothing, and the four are gone for good unless they were the best layout. Neither README.md nor the help warns of it.
- **May the page freeze when the miller can't be fetched?** README.md says that it "pauses". With the request refused, it answered nothing for 3.6 s on the twelve chisels of his ticket's case 7, and for 9.9 s on the layout of the first review's bug 3.
- **Should the gauge be in sight on a phone on its side?** At 740×280, "Show where" opens the replay with the whole gauge below the card's edge. The card can be scrolled to it.
