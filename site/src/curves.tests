// Doors on edges that were cut with the Curve tool.
import test_tabs { BrowserTab, css, wait }

import ./helpers/page {
  areas, blank_sheet, click_at, cut_straight, drag, enter, headline, open_file, open_last_download,
  piece_count,
}

with test_tabs

const too_curved = "That edge is too curved or too short to be a hinge."

const narrow_door: List<(Int, Int)> = [(70, 15), (75, 45), (80, 15)]
const wide_door: List<(Int, Int)> = [(60, 15), (75, 45), (90, 15)]

fn tab_with_curve(pins: [(Int, Int)]) -> BrowserTab {
  tab = blank_sheet()
  tab.set_reduced_motion(true)
  tab.click("Curve")
  click_at(tab, pins)
  tab
}

fn expect_both_refused(tab: BrowserTab) {
  for door in [narrow_door, wide_door] {
    cut_straight(tab, [door])
    expect headline(tab) == too_curved and piece_count(tab) == 2 and tab.count(css(".pin")) == 0
  }
}

test "a door on a gentle curve is refused, and still is after a reload or in a saved design" {
  tab = tab_with_curve([(0, 0), (75, 15), (150, 0)])
  expect_both_refused(tab)
  tab.reload()
  expect_both_refused(tab)
  tab.click("Save design")
  tab.click("New sheet")
  open_last_download(tab)
  expect_both_refused(tab)
}

test "a door on a curve is explained at its last click, even if that's a little inside the paper" {
  tab = tab_with_curve([(0, 0), (75, 15), (150, 0)])
  tab.click(each("Straight", "Curve"))
  click_at(tab, [(40, 15), (40, 40), (60, 40)])
  expect tab.count(css(".pin")) == 3
  click_at(tab, [(60, 15)])
  expect headline(tab) == too_curved and tab.count(css(".pin")) == 0
}

test "a freehand door is refused on a curve that has been made deeper" {
  tab = tab_with_curve([(0, 0), (75, 15), (150, 0)])
  for control in ["Adjust", "Piece 1"] { tab.click(control) }
  enter(tab, "Depth", "20")
  expect headline(tab) == "Cut 1 is adjusted."
  tab.click("Freehand")
  drag(tab, [(70, 17), (75, 45), (80, 17)])
  expect headline(tab) == too_curved and piece_count(tab) == 2
}

test "a line from a straight edge can still be pinned beside a curve" {
  tab = tab_with_curve([(30, 0), (75, 15), (120, 0)])
  cut_straight(tab, [[(20, 0), (40, 20), (60, 15), (75, 40), (130, 0)]])
  expect headline(tab) == "Piece 2 flipped over the top edge."
}

test "a curve that an earlier version saved opens as it did, with the door on its long step" {
  cuts = "[[0,0],[1400000,298000],[1600000,298000],[3000000,0]],[[1400000,298000],[1500000,898000],[1600000,298000]]"
  text = "<svg><metadata>ink \{\"cuts\":[{cuts}]}</metadata></svg>"
  tab = blank_sheet()
  tab.set_reduced_motion(true)
  open_file(tab, "old.svg", text.bytes)
  expect areas(tab) == [21_158, 1192, 150]
}

test "doors that a curve refuses hinge on a like shape that was clicked with Straight" {
  tab = blank_sheet()
  cut_straight(tab, [[(0, 0), (50, 15), (100, 15), (150, 0)], narrow_door])
  expect areas(tab) == [20_850, 1500, 150]
  tab.click("Undo")
  cut_straight(tab, [wide_door])
  expect areas(tab) == [20_550, 1500, 450]
}
