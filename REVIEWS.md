# Reviews

## 2027-01-09, after Renumber (aa5845f)

Points are in millimeters from the square's top left corner, with y going down. Cuts are made on a new sheet with the Straight tool, the grid on and One side.

### What I tried

- **The released page in Chromium,** by mouse, keyboard and emulated touch: odd sizes, leaving a field in several ways, pressing things twice, two tabs, a full storage, saving and opening, a file cut short, and 99 cuts of 1,500 points. The guide printed to PDF has a 15 cm square.
- **The rules, in tests that aren't committed:** Renumber on 11,500 sheets of up to about 30 cuts, some 40,000 adjustments, 21,000 clicked lines, 23,000 freehand cuts, twins on four sides, and removing each cut. Nothing panicked, and Renumber always gave the slow model's order. I saw no proved rule fail.

### Bugs

Both were seen in Chromium. Neither is in Renumber.

**1. After a Mirror that changes nothing, the page says that Undo will take it back, and Undo takes away earlier work.**

- Input: cut (30,0) (50,40) (70,0). Choose Adjust, pick piece 1, press Mirror, and then Undo. Any symmetric cut will do.
- Right: the cut is still there. The page has just said that Undo takes back the mirroring, and the Adjust ticket says "Each change is one step of Undo". It would be as good to say that nothing changed and promise no Undo, as Renumber does.
- Seen: "Cut 1 is mirrored. Undo will take it back." Undo then leaves a whole sheet. With two cuts, mirroring the first and pressing Undo removes the second, without a word. Redo brings it back, until the next change.
- Typing a Depth of 30.0 where it's already 30 does the same, with "Cut 1 is adjusted."

**2. On a touch screen, a typed Width or Depth is thrown away by a tap on the table.**

- Input, by touch at 1180 by 820: cut (20,0) (35,30) (50,0), and then (90,0) (105,20) (120,0). Choose Adjust, and tap piece 1. Tap Depth, type 60, and without Enter tap the bare table, the square or piece 2.
- Right: cut 1 runs (20,0) (35,60) (50,0). That's what a mouse click on the square or piece 2 gives, and what a tap on piece 1 or the list gives. The Adjust ticket says that all of it works by touch, and some phones' number pads have no Enter.
- Seen: cut 1 still has a Depth of 30, and nothing says that the size was dropped. It's the same for Width, and at a phone's size.

### For the owner to decide

- **A refused size can go unexplained.** With bug 2's cuts and a mouse, type a Depth of 200 and click piece 2. The change is rightly refused, but the page says only "Piece 2 is picked."
- **An unsaved design is one click from being lost,** as README.md says. Make a cut, click Lotus and reload, and the cut is gone for good. Clicking Lotus in a second tab replaces it too, and disables Undo in the first. Nothing asks first.
- **A line can creep in just two changes,** where README.md speaks of many. Cut (0,100) (35,90) (20,75) (0,65), and type a Depth of 1 and then 35. The corner at (20,75) is now at (19.25,75). The worst that I saw this way was 1.5 mm. Ten rounds of a 5 mm change and its opposite never crept over 0.6 mm.
- **Replay froze the page for 13 s** on 99 nested cuts of 1,500 points, where a load, a removal and Renumber each took under 2 s. A student is unlikely to have such a sheet.

## 2027-01-09, a second look (1f915d4)

Points and cuts are as above, unless a tool is named.

### What I tried

- **The released page in Chromium:** doors on curved edges, stretched curves, a finger that rolls as it taps, clicks during Replay, a line that's let go outside the table, shortcuts after their button has gone, 200 steps of Undo, and opening one file twice. The design was kept through Back after another tab had changed it, and through closing the tab at once. Cutting works with storage blocked. I looked at crowded guides, and at one of 99 steps printed from dark mode.
- **The rules, in tests that aren't committed:** 22,000 mixed cuts, adjustments, removals and renumberings, with the sheet cut again from its saved lines after each. Also some 50,000 removals, 17,000 cuts with Four sides, 500,000 clicked cuts on the grid and 1,900 curves. Nothing panicked, and a removal took only the cuts that hinged on it. Repeat skipped a side that would have fitted just 7 times. The 193 tests that can run as JavaScript pass there too.

### Bugs

All were seen in Chromium.

**1. A gently curved edge is taken as a hinge, or is refused for the wrong reason.**

- Input: with the Curve tool, cut (0,0) (75,15) (150,0). With Straight, cut (70,15) (75,45) (80,15). Undo, and cut (60,15) (75,45) (90,15).
- Right: both are left uncut, with "That edge is too curved or too short to be a hinge." SPEC.md asks for a single straight hinge. README.md says that a curved edge is refused, and that a curve's steps are under 8 mm.
- Seen: the first is cut. Its ends are 10 mm apart, but it hinges from (73.35,15) to (80,14.9), with a Width of 6.7, so it lands askew with its point at (74.1,-15). The second gets "That cut starts on one edge and ends on another", and "Come back to the edge where you started", which the student did.
- It isn't rare. Half of my random curves of four pins had a step of 8 mm or more, and so do Lotus and Whirlpool. A curve that's been stretched with Adjust gets the wrong reason too.

**2. On a phone, a tap that's meant to pick a piece can slide it.**

- Input, by emulated touch at 390 by 800: cut (20,0) (45,40) (70,0), and choose Adjust. Tap the flap, and let the finger move 4 pixels to the right before it lifts.
- Right: piece 1 is picked, and stays where it is. The Adjust ticket says that a click picks, and that it all works by touch. Chromium itself still counts 10 pixels as a tap.
- Seen: "Cut 1 is adjusted", and it runs (25,0) (50,40) (75,0). With 3 pixels it's only picked. I haven't tried a real phone.

**3. After opening the design that's already there, Undo takes away the last cut.** This is the first review's bug 1, by another way.

- Input: make two cuts, press Save design, Open that file to check it, and press Undo.
- Right: both cuts are there, since the page has just said "Undo brings back what you had."
- Seen: cut 2 is gone. Redo brings it back, until the next change.

**4. A click during Replay can land far from where it was aimed.**

- Input: cut (20,150) (30,140) (40,150), then (50,150) (60,140) (70,150), and then (20,0) (75,130) (130,0). Press Replay, and before the third cut plays, click the middle of the square's left edge.
- Right: the pin is at (0,75), where that edge was shown, or the click only stops the replay.
- Seen: the view jumps back, and a line is begun at (-45,75), on the bare table.

**5. Very rarely, one clicked straight line becomes two edges, and a good door on it is refused.**

- Input: cut (150,40) (90,85) (150,120), then (145,40) (120,5) (110,70), and then (145,40) (145,20) (130,20).
- Right: the third is cut. Both of its ends are on the line between cut 2's first two pins, and any straight edge can be a hinge.
- Seen: "That cut starts on one edge and ends on another", with one straight line marked. Cut 2 has a corner at (141,34.45) that nobody clicked and that can't be seen. Fewer than 1 in 10,000 of my clicked cuts had such a corner.

### For the owner to decide

- **Undo keeps only 200 steps,** where README.md says that it lasts until a reload. Each arrow key in Adjust is a step. Make a cut, click Lotus and nudge a piece 202 times, and Undo can't bring the cut back.
- **A double click on a row's remove button removes two cuts.** The page names only one, and one Undo brings back only one.
- **A curve that's stretched a lot turns into a polygon.** With Curve, cut (65,0) (75,10) (85,0), and give it a Width of 120 and a Depth of 60. It has flat sides of up to 13 mm, and is lopsided.
- **The numbers in the guide's finished picture can hide small flaps.** Twelve teeth in a row, each 5 mm wide and 10 mm deep, are almost wholly covered. The square to cut from can still be read.
