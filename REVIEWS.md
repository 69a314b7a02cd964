# Reviews

## 2027-01-08, at bf0374e

I played the built page in Chromium by mouse, keys and emulated touch, in windows from 320×568 to 1280×720. I tried double clicks, a drag off the canvas, keys in the help, Undo, two tabs, full storage, a save with too many pieces, and the replay on a slowed processor. On 40 layouts the page aimed as a native build did with the pieces in another order, and each of the miller's 32 plans delivered what he promised. In that native build I checked some 900,000 rolls, 633 plans and 1,327 aims. I found nothing wrong with the cuts, the tipping, the scores or what's saved. No real phone was tried.

### Bugs, worst first

1. **On a small phone, the miller's "Do it" and "No thanks" can't be seen or reached.**
   - Input: a touch screen of 320×568. On an empty Easy Bank, tap "Tip the block", "Skip to the end" and "Ask the miller". In a test, call `add_touch_screen()` before the page loads, since with a mouse the buttons show at this size.
   - Right: the card's buttons can be tapped. The miller's ticket (d9fdfcd) covers phones, and advice.tests says that they can be reached at this very size.
   - Seen: the card says "Step 1 of 3", but both buttons are wholly behind the toolbar, and no swipe brings them out. A tap where "Do it" lies presses "Chisel", which adds (620, 140) and ends the plan. On The Ditch with a best score, "Do it" is partly hidden at 375×553 and 360×560 too.

2. **On a phone, an aimed chisel can land behind the zoom buttons.**
   - Input: a touch screen of 390×664 or 375×667. On an empty Ditch, tap "Chisel" twice.
   - Right: TICKET.md says that the new chisel is "brought into view".
   - Seen: it's set at (920, 351), and the view doesn't move. The zoom buttons cover all but a sliver of it, and most of its number. The third, at (900, 354), is behind them too.

3. **The miller can take a little over three seconds.**
   - Input: on Miller's Rise, a ramp from 787 to 892, and chisels at (586, 176), (454, 109), (254, -48), (305, -21), (371, 31), (264, -5), (427, 122), (402, 90), (484, 135), (1213, 443), (689, 196) and (1201, 478). Tip the block, which stops dead, and ask him.
   - Right: a plan "within three seconds", as his ticket says.
   - Seen: 3.2 to 3.6 s in seven tries, on an idle four-core machine. The slowest layout in miller.tests took 2.2 to 2.5 s there. It took a search to find this one, and the plan does come.

### For the owner to decide

These follow from README.md's open question, that the mason can't see the last stretch.

- **Should "Add a chisel" be able to spoil a layout that wins?** On Easy Bank, (250, -79), (765, 233), (396, 51) and (461, 87) deliver 791 kg. A press adds (560, 117), and the stone sticks 0.2 m short, with no warning. That happened to 49 of 147 generated winning layouts. Undo mends it.
- **Should it be able to make a far chisel miss?** TICKET.md says that every chisel that cut before still cuts. On Long Meadow, (1347, 382), (1078, 324), (773, 268), (738, 271), (696, 219), (306, -61) and (580, 118) all cut. A press adds (720, 228), and only seven of the eight then cut. The stone sticks 1.4 m short, where it was 1.1.
- **Should the button alone be able to win the first hill?** Five presses on an empty Easy Bank stick 1.6 m short, though (860, 297) as the fourth would earn three stars.
