import test_tabs { BrowserTab, css, open_tab }

import ./helpers/page {
  areas, begin_drag, bounds_of, click_at, coaching, drag, enter, guide_lines, headline, journeys,
  piece_bounds, piece_corners, point, sizes, tab_adjusting, tab_with,
}
import ./paper/helpers/samples { notch, path, two_peaks }

with test_tabs

const peak: List<(Int, Int)> = [(30, 0), (50, 40), (70, 0)]

test "a piece is slid, sized and stretched, and each is one step of Undo" {
  tab = tab_adjusting([peak], (50, -20))
  expect tab.texts(css(".size")) == ["Width 40 mm", "Depth 40 mm"]
  drag(tab, [(50, -20), (60, -30), (76, -12)])
  expect guide_lines(tab) == ["55,0 75,40 95,0"] and piece_corners(tab, 1).has((75, -40))
  enter(tab, "Width", "60")
  enter(tab, "Depth", "20")
  expect guide_lines(tab) == ["45,0 75,20 105,0"]
  drag(tab, [(105, 0), (125, 0)])
  expect guide_lines(tab) == ["45,0 85,20 125,0"] and areas(tab) == [21_700, 800]
  for _ in 0..4 { tab.click("Undo") }
  expect guide_lines(tab) == ["30,0 50,40 70,0"] and sizes(tab) == "40 by 40"
}

test "a door goes along with a slide, and collides as before" {
  lines: List<List<(Int, Int)>> = [
    [(30, 0), (30, 40), (60, 40), (60, 0)],
    [(60, 10), (100, 10), (100, 30), (60, 30)],
  ]
  tab = tab_adjusting(lines, (45, -20))
  drag(tab, [(45, -20), (55, -20)])
  expect guide_lines(tab)[1] == "70,10 110,10 110,30 70,30"
  expect tab.texts(css(".collisions small")) == ["They overlap by about 200 mm²."]
  click_at(tab, [(55, 20)])
  drag(tab, [(30, 20), (40, 20)])
  expect areas(tab) == [20_700, 1200, 600] and tab.count(css(".overlap")) == 0
  drag(tab, [(55, -20), (110, -20)])
  expect headline(tab) == "Cut 2 would leave the paper." and areas(tab) == [20_700, 1200, 600]
}

test "only where a drag ends counts" {
  tab = tab_adjusting(two_peaks, (35, -10))
  drag(tab, [(35, -10), (70, -10)])
  expect headline(tab) == "Cut 1 would cross cut 2."
  tab.click("Undo")
  expect areas(tab) == [22_050, 450]
  tab.click("Redo")
  drag(tab, [(35, -10), (55, -10)])
  drag(tab, [(55, -10), (80, -10), (125, -10)])
  expect guide_lines(tab) == ["110,0 125,30 140,0", "70,0 85,30 100,0"]
  expect tab.attribute("Piece 1", "aria-pressed") == "true"
}

test "a piece that's dragged into a flap becomes its band, and flips out again" {
  tab = tab_adjusting([[(100, 0), (110, 20), (120, 0)], [(20, 0), (50, 60), (80, 0)]], (110, -7))
  drag(tab, [(110, -7), (50, -7)])
  expect areas(tab) == [20_700, 200, 1600] and journeys(tab)[0] == "flipped back into place"
  expect bounds_of(tab, ".picked") == [40, 0, 60, 20]
  drag(tab, [(50, 7), (110, 7)])
  expect areas(tab) == [20_500, 200, 1800] and piece_bounds(tab, 1) == [100, -20, 120, 0]
}

test "a drag shows what it would do or why it can't, and Escape or Undo cancels it" {
  tab = tab_adjusting(two_peaks, (35, -10))
  saved = tab.stored(:local, "pattern")
  begin_drag(tab, [(35, -10), (70, -10)])
  expect headline(tab) == "Cut 1 would cross cut 2."
  expect bounds_of(tab, ".refused") == [55, -30, 85, 0] and piece_bounds(tab, 1) == [20, -30, 50, 0]
  point(tab, 46, -10)
  expect piece_bounds(tab, 1) == [30, -30, 60, 0] and tab.count(css(".refused")) == 0
  tab.press(each("escape", "ctrl+z"))
  point(tab, 50, -10)
  tab.pointer_up()
  expect piece_bounds(tab, 1) == [20, -30, 50, 0] and sizes(tab) == "30 by 30"
  expect tab.stored(:local, "pattern") == saved
}

test "a handle can't turn a cut inside out" {
  tab = tab_adjusting([peak], (50, -20))
  for way in [[(70, 0), (10, 0)], [(30, 0), (70, 0)], [(50, -40), (50, 20)]] {
    drag(tab, way)
    expect headline(tab) == "Cut 1 would be flattened or turned inside out."
    expect piece_corners(tab, 1) == [(30, 0), (50, -40), (70, 0)]
  }
}

test "a drag goes in steps of 5 mm only while the grid is on, and the view holds still for it" {
  tab = tab_adjusting([peak], (50, -20))
  begin_drag(tab, [(50, -40), (50, -56), (50, -58)])
  expect sizes(tab) == "40 by 60" and tab.attribute(css("#stage"), "viewBox") == "-60 -60 270 270"
  point(tab, 50, -47)
  tab.pointer_up()
  tab.click("Snap to a grid")
  drag(tab, [(30, 0), (23, 9)])
  expect piece_bounds(tab, 1) == [23, -45, 70, 0]
}

test "a piece on a flap follows the pointer, though its line on the guide goes the other way" {
  tab = tab_with([notch(30, 120, 60), path([(30, 10), (50, 20), (30, 40)])])
  tab.click("Adjust")
  drag(tab, [(22, -22), (22, -37)])
  expect guide_lines(tab)[1] == "30,25 50,35 30,55"
}

test "a finger drags on a phone, and a second one doesn't disturb it" {
  tab = tab_with([path(peak), notch(100, 130, 30)])
  tab.resize(360, 740)
  tab.tap("Adjust")
  stage = css("#stage")
  tab.finger_down(stage, 50.0, -15.0)
  tab.finger_move(stage, 55.0, -15.0)
  tab.finger_down(stage, 115.0, -15.0, finger: 2)
  tab.finger_move(stage, 135.0, -15.0, finger: 2)
  tab.finger_up(finger: 2)
  tab.finger_move(stage, 60.0, -15.0)
  tab.finger_up()
  tab.finger_down(stage, 68.0, -48.0)
  tab.finger_move(stage, 68.0, -38.0)
  tab.finger_up()
  expect piece_bounds(tab, 1) == [40, -30, 80, 0] and piece_bounds(tab, 2) == [100, -30, 130, 0]
  expect not tab.overflows_horizontally(css("html"))
}

test "a drag does nothing if the tool or the sheet has changed under it" {
  tab = tab_with([path(peak), notch(100, 130, 30)])
  tab.click("Adjust")
  begin_drag(tab, [(50, -15), (60, -15)])
  if each(true, false) { tab.press("s") } else { open_tab("/").click("Remove cut 2") }
  tab.pointer_up()
  expect piece_bounds(tab, 1) == [30, -40, 70, 0] and tab.count(css(".pin")) == 0
}

// Presses Tab, or Shift and Tab, until the control has the focus.
fn tab_to(tab: BrowserTab, control: Str, keys: Str = "tab") {
  for _ in 0..60 {
    if tab.is_focused(control) { return }
    tab.press(keys)
  }

  panic("the keyboard can't reach it")
}

test "a piece is picked, slid, sized, stretched and mirrored with the keyboard alone" {
  tab = tab_with([path(peak)])
  tab.press("a")
  tab_to(tab, "Piece 1")
  tab.press("enter")
  for key in List.filled(6, "right") + ["left", "up", "down"] { tab.press(key) }
  expect piece_bounds(tab, 1) == [55, -40, 95, 0]
  for (field, size) in [("Depth", "20"), ("Width", "60")] {
    tab_to(tab, field, keys: "shift+tab")
    enter(tab, field, size)
    tab.press("left")
  }

  expect piece_bounds(tab, 1) == [45, -20, 105, 0]
  tab_to(tab, "Right end handle")
  for _ in 0..4 { tab.press("right") }
  expect piece_corners(tab, 1) == [(45, 0), (85, -20), (125, 0)] and areas(tab) == [21_700, 800]
  tab_to(tab, "Depth handle")
  tab.press("up")
  tab_to(tab, "Snap to a grid", keys: "shift+tab")
  tab.press("space")
  tab.press("left")
  expect piece_bounds(tab, 1) == [44, -25, 124, 0]
  tab_to(tab, "Mirror")
  tab.press("enter")
  expect coaching(tab) == "No cut changed. Cut 1 comes out just as it was."
}

test "the arrow keys slide along a slanted hinge, the way that they point on the table" {
  tab = tab_with([path([(30, 0), (90, 80), (90, 0)]), path([(45, 20), (40, 55), (75, 60)])])
  for control in ["Adjust", "Piece 2"] { tab.click(control) }
  tab.press(each("right", "down"))
  expect guide_lines(tab)[1] == "48,24 43,59 78,64"
}

test "an arrow key stops at another cut, and with Shift it passes over in one step of Undo" {
  tab = tab_with([path([(50, 0), (55, 20), (60, 0)]), path([(60, 0), (65, 20), (70, 0)])])
  for control in ["Adjust", "Piece 1"] { tab.click(control) }
  tab.press("right")
  expect headline(tab) == "Cut 1 would cross cut 2."
  tab.key_down("shift")
  for _ in 0..4 { tab.press("right") }
  tab.key_up("shift")
  expect headline(tab) == "Cut 1 is adjusted." and piece_bounds(tab, 1) == [70, -20, 80, 0]
  tab.click("Undo")
  expect piece_bounds(tab, 1) == [50, -20, 60, 0] and tab.is_disabled("Undo")
}

test "the arrow keys slide the piece after a handle has been dragged" {
  tab = tab_adjusting([peak], (50, -20))
  drag(tab, [(70, 0), (80, 0)])
  tab.press("right")
  expect piece_bounds(tab, 1) == [35, -40, 85, 0]
}
