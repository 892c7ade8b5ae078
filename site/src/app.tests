import test_tabs { css, open_tab, wait }

import ./helpers/page {
  areas, begin_drag, blank_sheet, bounds_of, coaching, cut_straight, drag, headline,
  open_last_download, piece_bounds, piece_count, point,
}

with test_tabs

test "README.md's first design comes out as it says" {
  tab = open_tab("/")
  tab.click("New sheet")
  cut_straight(tab, [[(0, 0), (75, 75), (150, 0)]])
  expect headline(tab) == "Piece 1 flipped over the top edge."
  cut_straight(tab, [[(40, 0), (75, -30), (110, 0)]])
  expect headline(tab) == "Piece 2 flipped back into place."
  for control in ["Save design", "New sheet"] { tab.click(control) }
  open_last_download(tab)
  expect areas(tab) == [16_875, 4575, 1050]
  tab.click("Save guide")
  wait(1s)
  [design, guide] = tab.downloads() else panic("there are two")
  expect design.name == "offcuts-design.svg" and guide.name == "offcuts-guide.html"
  expect guide.text().contains("<li>Cut from the top edge. Flip it over the top edge.</li>")
  expect guide.text().contains("<li>Cut from the top edge. Leave it in place.</li>")
}

test "a dragged cut flips outward, and cutting the flap flips its middle back" {
  tab = blank_sheet()
  drag(tab, [(30, -9), (30, 40), (110, 40), (110, -9)])
  expect headline(tab) == "Piece 1 flipped over the top edge."
  expect piece_bounds(tab, 1) == [30, -40, 110, 0]
  drag(tab, [(50, 9), (50, -20), (80, -20), (80, 9)])
  expect headline(tab) == "Piece 2 flipped back into place."
  expect piece_bounds(tab, 2) == [50, 0, 80, 20]
  expect piece_count(tab) == 3
}

test "a cut across a corner is explained and left uncut" {
  tab = blank_sheet()
  drag(tab, [(60, -9), (-9, 60)])
  expect headline(tab) == "That cut starts on one edge and ends on another."
  expect piece_count(tab) == 1
  expect tab.count(css(".refused")) == 1 and tab.count(css(".blamed")) == 2
  drag(tab, [(30, -9), (50, 40), (70, -9)])
  expect tab.count(css(".refused")) == 0 and piece_count(tab) == 2
}

test "a band that's drawn in the gap is told to go on the flap" {
  tab = blank_sheet()
  cut_straight(tab, [[(25, 0), (75, 60), (125, 0)]])
  tab.click("Freehand")
  for y in [-3, 0] {
    drag(tab, [(50, y), (75, 30), (100, y)])
    expect headline(tab) == "That line doesn't cut into the paper." and piece_count(tab) == 2
    expect coaching(tab).contains("The paper there has flipped, so draw on the flap.")
  }

  drag(tab, [(10, 0), (10, 20), (140, 20), (140, 0)])
  expect headline(tab) == "That cut leaves the paper and comes back."
  drag(tab, [(-30, 60), (-20, 80), (-30, 100)])
  expect headline(tab) == "That line doesn't cut into the paper."
    and not coaching(tab).contains("flap")
  drag(tab, [(50, 0), (75, -30), (100, 0)])
  [square, band, middle] = areas(tab) else panic("there are three")
  expect square == 19_500 and band + middle == 3000 and (middle - 750).abs() <= 5
}

test "Escape drops a line that's being dragged" {
  tab = blank_sheet()
  begin_drag(tab, [(30, -9), (50, 40), (70, -9)])
  expect tab.count(css(".draft")) == 1
  tab.press("escape")
  tab.pointer_up()
  expect tab.count(css(".draft")) == 0 and piece_count(tab) == 1
}

test "a second finger doesn't disturb the first one's line" {
  tab = blank_sheet()
  stage = css("#stage")
  tab.finger_down(stage, -9.0, 30.0)
  tab.finger_move(stage, 40.0, 30.0)
  tab.finger_down(stage, 120.0, 120.0, finger: 2)
  tab.finger_move(stage, 100.0, 170.0, finger: 2)
  tab.finger_up(finger: 2)
  tab.finger_move(stage, 40.0, 70.0)
  tab.finger_move(stage, -9.0, 70.0)
  tab.finger_up()
  wait(1s)
  expect piece_bounds(tab, 1) == [-40, 30, 0, 70]
}

test "the view draws back for a long flap, and the pointer still lands where it points" {
  tab = blank_sheet()
  drag(tab, [(30, -9), (30, 130), (60, 130), (60, -9)])
  drag(tab, [(40, 9), (40, -120), (50, -120), (50, 9)])
  expect piece_bounds(tab, 2) == [40, 0, 50, 120]
}

test "the hinge lights up, and a ghost shows where the line would land" {
  tab = blank_sheet()
  point(tab, 152, 40)
  expect bounds_of(tab, ".hinge") == [150, 0, 150, 150]
  point(tab, 100, 40)
  expect tab.count(css(".hinge")) == 0
  begin_drag(tab, [(159, 40), (110, 40), (110, 90)])
  expect bounds_of(tab, ".reflection") == [150, 40, 190, 90]
  point(tab, 159, 90)
  tab.pointer_up()
  wait(1s)
  begin_drag(tab, [(140, 50), (170, 50), (170, 80)])
  expect bounds_of(tab, ".reflection") == [130, 50, 150, 80]
}

test "a piece swings over like a door, unless motion is reduced" {
  tab = blank_sheet()
  begin_drag(tab, [(30, -9), (30, 40), (110, 40), (110, -9)])
  tab.pointer_up()
  wait(280ms)
  expect 0 < piece_bounds(tab, 1)[3] < 40
  tab.set_reduced_motion(true)
  begin_drag(tab, [(30, 159), (30, 130), (110, 130), (110, 159)])
  tab.pointer_up()
  expect piece_bounds(tab, 1) == [30, -40, 110, 0]
  expect piece_bounds(tab, 2) == [30, 150, 110, 170]
}

test "a flap that lands on other paper is named, and striped where it overlaps" {
  tab = blank_sheet()
  drag(tab, [(50, -9), (50, 70), (70, 70), (70, -9)])
  expect tab.count(css(".overlap")) == 0
  drag(tab, [(58, 20), (15, 20), (15, 45), (58, 45)])
  expect headline(tab) == "Piece 2 flipped over an edge of cut 1."
  expect tab.has_text(css(".coach"), "Piece 2 collides with the square.")
  expect bounds_of(tab, ".overlap") == [50, 20, 85, 45]
  expect tab.attribute(css(".overlap"), "clip-path") == "url(#under-0)"
  expect bounds_of(tab, "#under-0 path") == [0, 0, 150, 150]
}

test "the help opens, lists the shortcuts and closes" {
  tab = blank_sheet()
  tab.click("How it works")
  expect tab.is_visible("Cut a curve")
  tab.click("Close")
  expect not tab.is_visible("Cut a curve")
  tab.press("c")
  expect tab.attribute("Curve", "aria-pressed") == "true"
}

test "both screens fit a phone" {
  tab = open_tab("/")
  tab.resize(360, 740)
  expect not tab.overflows_horizontally(css("html"))
  tab.click("Cutting guide")
  expect not tab.overflows_horizontally(css("html"))
  expect not tab.overflows_horizontally(css(".lectern"))
}

test "pressing things at random breaks nothing" {
  set_time_limit(120s)
  open_tab("/").run_random_steps(60)
}
