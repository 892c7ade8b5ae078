// Doors on edges that were cut with the Curve tool.
import test_tabs { BrowserTab, css, wait }

import ./gestures { areas, blank_sheet, click_at, headline, piece_count, rule }

with test_tabs

const too_curved = "That edge is too curved or too short to be a hinge."

const narrow_door: List<(Int, Int)> = [(70, 15), (75, 45), (80, 15)]
const wide_door: List<(Int, Int)> = [(60, 15), (75, 45), (90, 15)]

fn tab_with_curve(pins: [(Int, Int)]) -> BrowserTab {
  tab = blank_sheet()
  tab.set_reduced_motion(true)
  tab.click("Curve")
  click_at(tab, pins)
  tab
}

fn expect_both_refused(tab: BrowserTab) {
  for door in [narrow_door, wide_door] {
    rule(tab, [door])
    expect headline(tab) == too_curved and piece_count(tab) == 2 and tab.count(css(".pin")) == 0
  }
}

test "a door on a gentle curve is refused, and still is after a reload or in a saved design" {
  tab = tab_with_curve([(0, 0), (75, 15), (150, 0)])
  expect_both_refused(tab)
  tab.reload()
  expect_both_refused(tab)
  tab.click("Save design")
  tab.click("New sheet")
  tab.add_file("curve.svg", "image/svg+xml", tab.downloads()[0].body)
  tab.type(css("input[type=file]"), "curve.svg")
  wait(1s)
  expect_both_refused(tab)
}

test "the same doors hinge on a gentle shape that was clicked with Straight" {
  tab = blank_sheet()
  rule(tab, [[(0, 0), (50, 15), (100, 15), (150, 0)], narrow_door])
  expect areas(tab) == [20_850, 1500, 150]
  tab.click("Undo")
  rule(tab, [wide_door])
  expect areas(tab) == [20_550, 1500, 450]
}
