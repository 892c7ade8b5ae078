# Reviews

## 2027-01-09, after Renumber (aa5845f)

Points are in millimeters from the square's top left corner, with y going down. Cuts are made on a new sheet with the Straight tool, the grid on and One side.

### What I tried

- **The released page in Chromium,** by mouse, keyboard and emulated touch: odd sizes, leaving a field in several ways, pressing things twice, two tabs, a full storage, saving and opening, a file cut short, and 99 cuts of 1,500 points. The guide printed to PDF has a 15 cm square.
- **The rules, in tests that aren't committed:** Renumber on 11,500 sheets of up to about 30 cuts, some 40,000 adjustments, 21,000 clicked lines, 23,000 freehand cuts, twins on four sides, and removing each cut. Nothing panicked, and Renumber always gave the slow model's order. I saw no proved rule fail.

### Bugs

Both were seen in Chromium. Neither is in Renumber.

**1. After a Mirror that changes nothing, the page says that Undo will take it back, and Undo takes away earlier work.**

- Input: cut (30,0) (50,40) (70,0). Choose Adjust, pick piece 1, press Mirror, and then Undo. Any symmetric cut will do.
- Right: the cut is still there. The page has just said that Undo takes back the mirroring, and the Adjust ticket says "Each change is one step of Undo". It would be as good to say that nothing changed and promise no Undo, as Renumber does.
- Seen: "Cut 1 is mirrored. Undo will take it back." Undo then leaves a whole sheet. With two cuts, mirroring the first and pressing Undo removes the second, without a word. Redo brings it back, until the next change.
- Typing a Depth of 30.0 where it's already 30 does the same, with "Cut 1 is adjusted."

**2. On a touch screen, a typed Width or Depth is thrown away by a tap on the table.**

- Input, by touch at 1180 by 820: cut (20,0) (35,30) (50,0), and then (90,0) (105,20) (120,0). Choose Adjust, and tap piece 1. Tap Depth, type 60, and without Enter tap the bare table, the square or piece 2.
- Right: cut 1 runs (20,0) (35,60) (50,0). That's what a mouse click on the square or piece 2 gives, and what a tap on piece 1 or the list gives. The Adjust ticket says that all of it works by touch, and some phones' number pads have no Enter.
- Seen: cut 1 still has a Depth of 30, and nothing says that the size was dropped. It's the same for Width, and at a phone's size.

### For the owner to decide

- **A refused size can go unexplained.** With bug 2's cuts and a mouse, type a Depth of 200 and click piece 2. The change is rightly refused, but the page says only "Piece 2 is picked."
- **An unsaved design is one click from being lost,** as README.md says. Make a cut, click Lotus and reload, and the cut is gone for good. Clicking Lotus in a second tab replaces it too, and disables Undo in the first. Nothing asks first.
- **A line can creep in just two changes,** where README.md speaks of many. Cut (0,100) (35,90) (20,75) (0,65), and type a Depth of 1 and then 35. The corner at (20,75) is now at (19.25,75). The worst that I saw this way was 1.5 mm. Ten rounds of a 5 mm change and its opposite never crept over 0.6 mm.
- **Replay froze the page for 13 s** on 99 nested cuts of 1,500 points, where a load, a removal and Renumber each took under 2 s. A student is unlikely to have such a sheet.
