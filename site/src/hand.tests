import test_tabs { BrowserTab, css, open_tab, wait }

import ./helpers/page {
  areas, blank_sheet, click_at, corners_of, cut_straight, detail, drag, guide_lines, headline,
  journeys, piece_bounds, piece_corners, piece_count, tab_with,
}
import ./paper/helpers/samples { all_round, notch, path }
import ./paper/plane { Spot }

with test_tabs

test "straight lines snap to the grid, and are cut when they come back to the edge" {
  tab = blank_sheet()
  tab.click("Straight")
  click_at(tab, [(31, 1), (49, 41)])
  expect tab.count(css(".pin")) == 2 and piece_count(tab) == 1
  click_at(tab, [(81, -1)])
  expect piece_corners(tab, 1) == [(30, 0), (50, -40), (80, 0)]
  tab.click("Snap to a grid")
  click_at(tab, [(31, 149), (49, 121), (81, 151)])
  expect piece_corners(tab, 2) == [(31, 150), (49, 179), (81, 150)]
}

test "a curve is smooth, and passes through its pins" {
  tab = blank_sheet()
  tab.click("Curve")
  click_at(tab, [(0, 30), (40, 60), (0, 90)])
  expect piece_bounds(tab, 1) == [-40, 29, 0, 91]
  expect [(0, 30), (0, 90)].all(end => piece_corners(tab, 1).has(end))
  expect corners_of(tab, "#stage [data-piece='1']").size > 15
}

test "a double click ends a line, and doesn't start another" {
  tab = blank_sheet()
  tab.click("Straight")
  click_at(tab, [(30, 0), (50, 40), (80, 0), (80, 0)])
  expect piece_count(tab) == 2 and tab.count(css(".pin")) == 0
  click_at(tab, [(80, 0), (100, 40), (100, 40)])
  expect headline(tab) == "That cut stops in the middle of the paper."
}

test "a half-made line can lose a pin, be dropped, or be left for the freehand tool" {
  tab = blank_sheet()
  tab.click("Straight")
  drag(tab, [(30, 0), (50, 40)])
  expect tab.count(css(".pin")) == 2
  tab.press("backspace")
  expect tab.count(css(".pin")) == 1
  tab.click("Drop this line")
  expect tab.count(css(".pin")) == 0
  click_at(tab, [(30, 0), (50, 40)])
  tab.click("Freehand")
  expect tab.count(css(".draft")) == 0 and piece_count(tab) == 1
}

test "Redo with nothing to redo leaves a half-made line alone" {
  tab = blank_sheet()
  tab.click("Straight")
  click_at(tab, [(30, 0), (30, 40), (60, 50)])
  tab.press("ctrl+z")
  tab.press("ctrl+shift+z")
  expect tab.count(css(".pin")) == 2
}

test "a half-made line lasts until the sheet changes" {
  tab = open_tab("/")
  tab.focus(css("#stage"))
  for key in "down enter down down right enter".words() { tab.press(key) }
  was = tab.texts(css(".offcuts small"))
  step = each(
    "ctrl+shift+z",
    "s",
    "c",
    "Design",
    "Curve",
    "Snap to a grid",
    "Four sides",
    "Indigo",
    "Replay",
    "Save design",
    "Save guide",
    "How it works",
    "Garden",
    "Lotus",
    "Remove cut 3",
    "New sheet",
  )
  if step == step.lower_ascii() { tab.press(step) } else { tab.click(step) }
  is_same_sheet = tab.texts(css(".offcuts small")) == was
  expect tab.count(css(".pin")) == (if is_same_sheet { 2 } else { 0 })
}

test "a cut can be made with the keyboard alone" {
  tab = blank_sheet()
  tab.focus(css("#stage"))
  for key in "down enter down down right space up up right right enter".words() { tab.press(key) }
  wait(1s)
  expect piece_corners(tab, 1) == [(75, 0), (80, -10), (90, 0)]
}

fn tip_of(tab: BrowserTab) -> Spot {
  [x, y] = ["cx", "cy"].filter_map(name => tab.attribute(css(".cursor"), name)?.to_float())
    else panic("there's no cursor")
  Spot(x, y)
}

test "the keyboard's cursor comes back when the view has closed in past it" {
  tab = tab_with([notch(30, 60, 130)])
  tab.focus(css("#stage"))
  for _ in 0..25 { tab.press("up") }
  expect tip_of(tab) == Spot(75.0, -120.0)
  tab.click("New sheet")
  tab.focus(css("#stage"))
  for _ in 0..25 { tab.press("down") }
  expect tip_of(tab).y >= 0.0
}

test "wherever the cursor was left, an arrow key brings it into view, and the next one moves it" {
  (x, y) = each((75, -130), (280, 75), (75, 280), (-130, 75), (-130, 280))
  (key, step) = each(
    ("up", Spot(0.0, -5.0)),
    ("down", Spot(0.0, 5.0)),
    ("left", Spot(-5.0, 0.0)),
    ("right", Spot(5.0, 0.0)),
  )
  tab = tab_with([notch(30, 60, 130)])
  tab.focus(css("#stage"))
  tab.press("down")
  press_toward(tab, (x - 75) / 5, y / 5)
  tab.click("New sheet")
  tab.focus(css("#stage"))
  tab.press(key)
  first = tip_of(tab)
  expect is_in_view(first)
  tab.press(key)
  expect tip_of(tab) == (if is_in_view(first + step) { first + step } else { first })
}

test "with the grid off, the keyboard can pin between its dots" {
  tab = blank_sheet()
  tab.click("Straight")
  tab.click("Snap to a grid")
  tab.focus(css("#stage"))
  tab.press("down")
  tab.press("right")
  expect tip_of(tab) == Spot(76.0, 0.0)
}

test "with the grid off, the keyboard cuts a door between any whole millimeters" {
  (start, peak, depth, end) = (each(-3, 1), each(-7, 2), each(3, 8), each(4, 6))
  tab = blank_sheet()
  tab.click("Straight")
  tab.click("Snap to a grid")
  tab.focus(css("#stage"))
  tab.press("down")
  for (across, down) in [(start, 0), (peak - start, depth), (end - peak, -depth)] {
    press_toward(tab, across, down)
    tab.press("enter")
  }

  wait(1s)
  expect piece_corners(tab, 1) == [(75 + start, 0), (75 + peak, -depth), (75 + end, 0)].sorted()
}

// A whole sheet's view reaches 60 mm past each side.
fn is_in_view(spot: Spot) -> Bool { -60.0 < spot.x < 210.0 and -60.0 < spot.y < 210.0 }

fn press_toward(tab: BrowserTab, across: Int, down: Int) {
  for _ in 0..across.abs() {
    tab.press(if across < 0 { "left" } else { "right" })
  }

  for _ in 0..down.abs() {
    tab.press(if down < 0 { "up" } else { "down" })
  }
}

test "a repeated cut turns round the sheet, and is undone in one step" {
  tab = blank_sheet()
  tab.click("Straight")
  tab.click("Four sides")
  click_at(tab, [(30, 0), (50, 20)])
  expect tab.count(css(".echo")) == 3
  click_at(tab, [(80, 0)])
  expect piece_corners(tab, 2) == [(150, 30), (150, 80), (170, 50)]
  expect piece_corners(tab, 4) == [(-20, 100), (0, 70), (0, 120)]
  expect headline(tab) == "Pieces 1 to 4 are cut and flipped."
  tab.click("Undo")
  tab.click("Two sides")
  click_at(tab, [(30, 0), (50, 20), (80, 0)])
  expect piece_count(tab) == 3 and piece_corners(tab, 2) == [(70, 150), (100, 170), (120, 150)]
}

test "a copy that doesn't fit is explained, and the rest are cut" {
  tab = blank_sheet()
  tab.click("Straight")
  click_at(tab, [(150, 45), (100, 50), (150, 55)])
  tab.click("Four sides")
  click_at(tab, [(30, 0), (50, 20), (80, 0)])
  expect piece_count(tab) == 5
  expect tab.has_text(css(".coach"), "It was left uncut on 1 side. That cut leaves the paper")
}

test "Repeat stops at the 99th cut, and says how many sides it left" {
  set_time_limit(120s)
  top = List.filled_by(24, at => [(20 + 4 * at, 0), (22 + 4 * at, 5), (24 + 4 * at, 0)])
  teeth = top.flat_map(tooth => all_round(path(tooth)))
  tab = tab_with(teeth + [path([(10, 0), (12, 5), (14, 0)])])
  tab.click("Four sides")
  cut_straight(tab, [[(125, 0), (130, 5), (135, 0)]])
  expect headline(tab) == "Pieces 98 to 99 are cut and flipped."
  expect detail(tab) == "It was left uncut on 2 sides. This sheet has all the cuts it can hold."
  expect guide_lines(tab)[98..] == ["150,125 145,130 150,135"]
  tab.click("Undo")
  expect piece_count(tab) == 1 + 97
}

test "a line's overshoot doesn't nick a side that has no flap" {
  tab = tab_with([notch(30, 120, 60)])
  tab.click("Two sides")
  drag(tab, [(42, 3), (50, 0), (50, -20), (80, -20), (80, 0)])
  expect piece_count(tab) == 3
  [square, flap, middle] = areas(tab) else panic("there are three")
  expect square == 17_100 and flap + middle == 5400 and (middle - 600).abs() <= 10
  expect tab.has_text(
    css(".coach"),
    "It was left uncut on 1 side. That line doesn't cut into the paper.",
  )
}

test "a copy that would come out shorter, on another hinge, is skipped" {
  tab = tab_with([path([(30, 150), (30, 140), (120, 140), (120, 150)])])
  tab.click("Two sides")
  cut_straight(tab, [[(50, 0), (50, 30), (80, 30), (80, 0)]])
  expect areas(tab) == [20_700, 900, 900] and tab.count(css(".overlap")) == 0
  expect tab.has_text(
    css(".coach"),
    "It was left uncut on 1 side. It would have been a different cut there.",
  )
  tab.click("Undo")
  expect areas(tab) == [21_600, 900]
}

test "a copy that goes round an earlier gap is the same cut, and takes that flap along" {
  tab = tab_with([path([(80, 150), (80, 140), (90, 140), (90, 150)])])
  tab.click("Two sides")
  cut_straight(tab, [[(50, 0), (50, 30), (80, 30), (80, 0)]])
  expect areas(tab) == [20_700, 100, 900, 800] and journeys(tab)[0] == "flipped back into place"
  expect not tab.has_text(css(".coach"), "left uncut")
}

test "the right mouse button neither starts a line nor ends one" {
  tab = blank_sheet()
  tab.click("Straight")
  tab.right_click(css("#stage"))
  expect tab.count(css(".pin")) == 0
  tab.click(css("#stage"))
  expect tab.count(css(".pin")) == 1
  tab.right_click(css("#stage"))
  expect tab.count(css(".pin")) == 1
}

test "the right mouse button leaves a freehand line's refusal on show" {
  tab = blank_sheet()
  drag(tab, [(60, -9), (-9, 60)])
  tab.right_click(css("#stage"))
  expect tab.count(css(".refused")) == 1
  tab.click(css("#stage"))
  expect tab.count(css(".refused")) == 0
}
