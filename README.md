# Offcuts Flipped Outward

This page is for the art class's "expanded square", which shows how dark and light shapes balance. You cut a shape from the edge of a dark square, and it swings outward, so the offcuts build a mirrored second picture round the first. The page saves that picture, and a numbered guide for cutting it from real paper.

These words are used throughout:

- A *door* is the piece that a cut frees, when it starts and ends on one straight edge.
- Its *hinge* is the stretch of that edge between the cut's two ends.
- A *flap* is a door that has swung over its hinge and lies flat.
- A *gap* is the place that it has left.
- A *band* is the strip between two cuts from the same edge, one inside the other. Nested bands lie flipped and in place by turns.
- A piece's *holder* is the piece that it hangs from.
- A *tip* is a corner of a piece where an earlier hinge ends. It may be all that the piece has left of that edge.
- A cut's *twin* is the same cut, turned, on another of the sides that Repeat is set to.

## Starting it

The page is HTML and SVG, and is written in Stet, whose pages are experimental. It has been tried only in Chromium. With Stet and Node 22.15 or later, run this in the project's folder, and open the address that it prints:

    stet run --watch

`stet test --scripts` runs the tests, and most of the page's need Chromium. `stet prove` checks the proofs, and `stet release` writes the site to site/dist.

## A first design

The square is 15 cm wide, and the grid's dots are 5 mm apart.

1. Press **New sheet**, and choose **Straight**.
2. Click the square's top left corner, its middle, and its top right corner. The triangle flips up, and the page says "Piece 1 flipped over the top edge."
3. Now cut that flap. Click its hinge eight dots from the left corner, then six dots above the hinge's middle, and last on the hinge eight dots from the right corner. The small triangle drops into the gap and leaves a band, and the page says "Piece 2 flipped back into place."
4. Press **Save design**. That gives offcuts-design.svg, a picture which **Open** can read back.
5. Press **Save guide**. That gives offcuts-guide.html, a page to print, with the numbered cuts at true size. Its two steps are "Cut from the top edge. Flip it over the top edge." and "Cut from the top edge. Leave it in place."

## How it works

The brief, SPEC.md, leaves much unsaid, so this has what was decided too.

### Cutting

- Draw a line that starts and ends on the same edge. Drag it with Freehand, or click out its pins with Straight or Curve. The arrow keys and Enter do that too, in steps of 5 mm, or of 1 mm with the grid off. A half-made line goes when the guide is opened.
- A line cuts only the piece that it lies on most.
- An end may overshoot its edge, or stop up to 4 mm short of it. It may cross another edge instead only within 4 mm of its own edge's corner.
- A refused line is shown, and has to be drawn again. It's told to go on the flap if its middle is in a gap, in the square or in a flap, and it touches paper only within 4 mm of its ends, with 0.05 mm to spare for rounding.
- Repeat makes the same cut on two or four sides. It skips a side where the cut would come out differently, and says how many it skipped, with the first one's reason. The overshoot is no part of the cut, and a copy that goes round an earlier gap is still the same cut.

### Hinges

- Any straight edge can be a hinge, even one that you cut. An edge counts as straight from 8 mm. A shorter one counts if it's in line with an earlier hinge, unless it's apart from that hinge and a short neighbor runs on within 10° of it, as a curve's steps do.
- Two separate edges that are in line make one hinge while both have paper at its ends. After that, they do only if an earlier hinge has joined them.
- A straight edge stays a hinge after cuts have used it up, and an end or a click within 4 mm of a tip is joined to it. A click by the far tip ends the line. If the line would clip the edges that meet at the tip, it's steered in between them, but it has to stay within 4 mm of the paper, and be mostly on it.
- A line that can be cut from the paper along an edge is cut there, and isn't joined to a tip. So a band that parts from its neighbor at about 2° or less can start a few millimeters from their shared end, and one beside a very shallow band can hinge on that band's edge.
- Wherever a line that's drawn with Curve bends, it's cut in steps of up to 5 mm, which count toward its 1,500 points. So it's no hinge, and nor are the examples' curves. A stretch that doesn't bend at all is one edge.
- A pin doesn't snap to a curve. A clicked line that starts on one ends, and is explained, once its third pin or a later one is within 4 mm of that cut.

### Flaps and bands

- Cut a flap again from its hinge, and its middle flips back. A door takes along whatever hangs from it, so cutting round a gap flips that gap's flap back too, and nested bands come out the same in any order. Bands may share one end or both, as in a fan of petals.
- A door that has just one end of an earlier hinge, or its holder's own hinge, is cut, and the earlier piece stays where it is. The pieces get glued down, so a hinge needs no paper.
- Flaps that hinge on a cut edge can collide. That isn't refused, and the overlap is striped and listed.
- Removing a cut also removes the cuts that hinged on its edges.

### Adjust

- Adjust changes a cut that's been made. Pick its piece on the table or in the list. Then drag it along its hinge, drag a handle, type its Width or Depth, or mirror it. The cuts that are inside it or hinge on its edges go along.
- The list picks only while Adjust is on. The pick stays with its cut through Undo, Renumber and the removal of others. It's dropped for another tool, another design or a change from another tab.
- A finger that stays within 10 pixels of where it came down is a tap, and picks what it came down on. A mouse or a pen drags from 2 pixels. Either can come back from there to make a smaller move.
- A drag moves by steps of 5 mm from where it began, or of 0.1 mm with the grid off. One that takes a handle to the other end or the hinge's line, or past it, is refused.
- The arrow keys slide the piece, or move the handle that has the focus. With Shift held, they carry it past other cuts. One that's square to the hinge moves nothing, and the page says that no cut changed, as it does after a drag that comes back to where it began.
- A typed Width or Depth is applied by Enter, by leaving its field, or by a press anywhere on the table. That press picks what was under it before the size was applied. If the size is refused or changes nothing, the page still says so after that pick, on the table or in the list.
- Repeat makes the same change to the cut's twins. A twin gets the same Width or Depth as was typed, and the same distance as was dragged or, from the depth handle, the same Depth. If a side has two twins, both are changed. A change is refused if one cut would have to follow two twins to different places.
- A change is refused if it leaves a hinge on an edge that no longer counts as straight. For this, any edge that's in line with an earlier hinge counts, even in a bend. A cut from a file that already has no straight edge, or is over 5 m long, can still be changed.

### Renumber

- Renumber numbers the cuts clockwise round the square from the top, so that the guide finishes one side before the next. A new cut still takes the next number.
- A cut belongs to the side that's nearest to the middle of its hinge, and is placed by whichever of its ends is met first. Ties go to the greater Width, the greater Depth and then the lower number. Places and sizes are compared exactly, and not to the tenth of a millimeter that's shown.
- The numbers are the order of cutting, so Renumber leaves the order round the square where that couldn't be cut. A cut that hinges on another's edge waits for it, even on another side, and then takes the first number that it can. The page says so. Renumber doesn't ask again whether an edge counts as straight.
- Rarely, a band would use up an edge that another cut needs. The later cuts that share an end with that one then wait for it. If a new order would still lose a cut or move its piece, that cut and those that end on its line keep their order among themselves. Either way, a neighbor may wait that needn't have. If even that isn't enough, no number changes.

### Undo and saving

- Undo keeps the last 200 steps, until a reload or until another tab changes the sheet. Each arrow key in Adjust is one step.
- To tell whether anything changed, cuts are compared exactly. A curve that looks symmetric is seldom so once it's rounded, so mirroring it is usually a step of Undo.
- Undo leaves the paper's color alone, even if Open changed it.
- The browser keeps only the current design, and New sheet, Open or an example replaces it without asking. Save design is the way to keep more. A browser that crashes can lose the last minute's cuts.

## What's proved, and what's only tested

**Every scrap of the sheet appears exactly once, in place or flipped.**

- It's proved that, after any cuts, each scrap is in exactly one piece, where a scrap is a point on a grid of 1/20,000 mm. No piece's outline is open, or crosses or touches itself. The areas add up to exactly the sheet's. Each piece is laid on the table once, with all of its corners.

**A piece hinges on the edge where its cut began and ended.**

- It's proved that a new piece's hinge joins the two ends of its cut. Each end is on an edge of the paper that runs along the hinge, or at a tip on that line. If a tip is used, edges or earlier hinges run the hinge's whole length.
- It's proved that the new piece is bounded by the cut and by old edges that don't stick out past the hinge. It hangs from the piece that it was cut from. No other piece changes shape, and every earlier cut keeps its line and its hinge.
- Turning a drawn line into that cut is only tested.

**A door takes along whatever hangs from it.**

- It's proved that a new piece takes just those of its holder's flaps that have both ends of their hinge on it. An end that has lost its paper counts if the cut goes round it.
- It's proved that a piece flips over its own hinge, then its holder's, and so on, always ending at the square.
- Where a flip lands a piece is only tested. So is the rule that nested bands, and cuts that don't touch, come out the same in any order.

**A cut with no single straight hinge is explained and left uncut.**

- It's proved that no cut is made without a hinge as above, and a refused line leaves the sheet as it was. No sheet has more than 99 cuts, a cut of over 1,500 points, a hinge under 2 mm or a piece under 4 mm².
- It's only tested that a curved edge is refused as a hinge. A curve is made of short straight steps, and the proof allows a hinge on any step of 2 mm. So does Open.
- It's only tested that good cuts are accepted, and that each refusal gives the right reason.

**Repeat never makes a cut of a different shape from the one that was drawn.** Each copy is checked as it's made. It has to be the drawn cut, turned, to within 1 mm.

- It's proved that a copy that fails the check leaves the sheet as it was, and each side is either cut or counted as skipped.
- It's only tested that the check itself is right, and that a copy that fits is made.

**Adjusting never adds, loses or renumbers a cut, or changes the line of one that doesn't go along. A refused change changes nothing.**

- It's proved that a refused change leaves the sheet as it was, and any other leaves as many cuts. A cut that doesn't go along keeps its number and its exact line. A cut goes along only if it's the picked one or a twin, or is inside or hinges on one that goes along. The search for these misses none.
- Telling whether one cut is inside another, hinges on it or is its twin is only tested.
- It's only tested that the picked cut and those that go along get the right change and keep their numbers, that a good change is accepted, and that a refusal names the right cuts.

**An adjusted design is one that could have been cut.** The lines are cut again from a whole sheet, in the same order.

- It's proved that everything above about scraps, hinges and limits still holds, and that each piece hinges between its cut's ends.
- Every change is checked, so that no cut grows past 5 m and no hinge's edge shrinks below 8 mm. That check is only tested.

**Renumber changes nothing but the numbers. Pressing it a second time changes nothing, and one Undo gives every cut its old number back.** The lines are cut again in the new order. That's checked on every press, and isn't used unless it gives the same design.

- Thanks to that check, it's proved that no piece is lost or added, and each keeps its outline, its cut's line, its hinge and its holder. All that's proved above of scraps, hinges and limits still holds.
- It's proved that a second press changes no number.
- The new order round the square, the count that's shown, the pick and Undo are only tested.

**Whenever the page promises an Undo, one Undo gives back the cuts as they were just before that action.** If Adjust, Open or an example leaves every cut as it was, the page says so, and Undo and Redo stay as they were.

- This is only tested, on random sessions.

The proofs cover the paper, and not the page that draws it or its controls. They rest on the checks that refuse a bad cut, whose quick search for crossings is proved to miss none. They also take on trust a few formulas that the code uses too, such as whether a point is on an edge or inside an outline. Those are only tested.

The rest is only tested too.

- Sheets that are cut at random test where the pieces land, removing a cut, replaying, saving and opening a design, Repeat, and the guide's hinges and where it numbers the pieces. They also compare the collisions with exact overlaps, and adjusting with a slow model.
- Chosen examples test the balance, the rest of the guide, the stripes, Undo and that a refusal leaves it alone, the browser's copy of the design, and the controls. The 15 cm square is measured in Chromium, both on the page and in the saved guide, but not on a printer.

## Its limits

- A hinge needs 2 mm, and a piece needs 4 mm². A sheet takes 99 cuts, each of up to 1,500 points and 5 m. With that many points, a load or a change takes a few seconds.
- Open doesn't hold a file's cuts to 5 m, so a hand-made file can be very slow.
- Overlaps are measured in rows of 1/8 mm, so a thinner one may be missed, and one under 1/4 mm² is ignored.
- Adjusting rounds each point, mostly by under 0.05 mm, so that hinges stay exactly on their edges, and now and then adds a corner that can't be seen. On a slanted hinge, a size can come out a tenth of a millimeter from the one that was typed. Bands that run within about 0.1 mm of each other there are now and then refused as crossing, and a slightly different size may do.
- That rounding can make a line creep in as few as two changes. Making a cut very shallow and then deep again can move a corner by a millimeter or more.
- A curve that's stretched a lot shows flat sides.
- Where a curve can't be told from a straight edge, the 8 mm rule decides. An edge follows its line to within about 0.05 mm. So a door can hinge on a nearly flat stretch of a freehand line or of a curve from an older file, on a curve that's been stretched by more than half, or on the first few millimeters of a bend after a straight stretch. Its ends may then move by up to 4 mm, and a wider door may be told that it ends on another edge.
- Very rarely, a clicked line gets a corner that can't be seen, and a door across that corner is refused.
- A click during Replay can land far from where it was aimed, since the view may jump as the replay stops.
- Replay is slow to start on the fullest sheet, where it can freeze the page for over 10 seconds.
- A double click on a row's remove button removes two cuts. The page names only one, and each is its own step of Undo.
- The numbers in the guide's finished picture can hide small flaps.

## The code

site/src/paper has the rules, with no vars or views.

- Begin at sheet.stet, which works in whole numbers on the uncut square, and decides on every cut. Its lemmas are in the folder proofs, and layout.stet says where the pieces land.
- scissors.stet proposes a cut for a drawn line, which is a `Stroke` from strokes.stet. course.stet follows the line, and landings.stet joins its ends to a tip or to an edge that straight.stet allows. grain.stet rounds it, wedge.stet steers it in to a tip, and curves.stet divides a curve. miss.stet and gaps.stet explain a refusal.
- adjust.stet changes a cut, which sizes.stet measures. followers.stet and twins.stet find what goes along, stretch.stet moves it, and redraw.stet and lattice.stet round it.
- order.stet has the order round the square, and renumber.stet cuts the sheet again in it.

site/src has the page, whose views app.stet puts together.

- studio.stet holds the design, and history.stet holds its steps of Undo. notices.stet holds what the page is saying, in words from sentences.stet.
- hand.stet holds the line that's being drawn, drag.stet holds a piece that's being moved, and typing.stet holds a size that's being typed.
- Most buttons go through commands.stet, and so do the shortcuts in keyboard.stet.

The tests are the .tests files beside the code, and what they share is in the two folders named helpers. There, random_sheets.tests cuts the random sheets. paper/adjust_model.tests is the slow model of adjusting.

The page uses Stet's look, icons, tabs, dialog, toasts, tooltips, shortcuts, file button and undo. It leaves out extra/zoomable, because that pans on a drag, and here a drag cuts. The view draws back by itself to fit the design. Adjust leaves out extra/gestures, which makes a pinch of a second finger that's ignored here, and widgets/range_slider, whose thumbs can't lie along a slanted hinge.
