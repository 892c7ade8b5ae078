// The Renumber button, from the page.
import test_tabs { BrowserTab, css, open_tab, wait }

import ./helpers/page {
  areas, blank_sheet, bounds_of, click_at, cut_straight, guide_lines, headline, journeys,
  open_last_download, picked, piece_bounds, piece_count, sizes, tab_adjusting, tab_storing,
  tab_with,
}
import ./paper/grid { Point, side, units_per_mm }
import ./paper/helpers/samples { corner_band, jagged_tooth, notch, path }

with test_tabs

const scattered: List<List<(Int, Int)>> = [
  [(20, 150), (30, 130), (40, 150)],
  [(100, 150), (115, 130), (130, 150)],
  [(0, 20), (20, 40), (0, 60)],
  [(0, 80), (20, 105), (0, 130)],
  [(100, 0), (120, 30), (140, 0)],
]

fn renumber_cuts(lines: [List<(Int, Int)>]) -> BrowserTab {
  tab = blank_sheet()
  cut_straight(tab, lines)
  tab.click("Renumber")
  tab
}

test "petals that were cut on four sides at once are numbered a side at a time" {
  tab = blank_sheet()
  expect tab.is_disabled("Renumber")
  tab.click("Four sides")
  cut_straight(tab, [[(45, 0), (75, 50), (105, 0)], [(60, 0), (75, -25), (90, 0)]])
  tab.click("Renumber")
  expect headline(tab) == "6 cuts got a new number."
  expect tab.texts(css(".coach span")) == ["The cuts go clockwise round the square, from the top."]
  expect areas(tab) == [16_500, 1125, 375, 1125, 375, 1125, 375, 1125, 375]

  // The second stage of a replay has both bands on the top edge, and nothing else.
  tab.click("Replay")
  wait(700ms)
  expect piece_count(tab) == 3 and areas(tab)[0] == 21_000

  tab.click("Cutting guide")
  expect tab.texts(css(".guide li")) == ["top", "right", "bottom", "left"].flat_map(edge => [
    "Cut from the {edge} edge. Flip it over the {edge} edge.",
    "Cut from the {edge} edge. Leave it in place.",
  ])
}

test "the bottom and the left are walked clockwise too" {
  tab = blank_sheet()
  cut_straight(tab, scattered)
  expect areas(tab) == [20_500, 200, 300, 400, 500, 600]
  tab.click("Renumber")
  expect headline(tab) == "3 cuts got a new number."
  expect areas(tab) == [20_500, 600, 300, 200, 500, 400]
}

test "the pick stays with its cut, a second press changes nothing, and one Undo goes back" {
  tab = tab_adjusting(scattered, (30, 160))
  expect picked(tab) == "Piece 1"
  tab.click("Renumber")
  expect picked(tab) == "Piece 3" and sizes(tab) == "20 by 20"
  tab.click("Renumber")
  expect headline(tab) == "No number changes." and picked(tab) == "Piece 3"
  tab.click("Undo")
  expect areas(tab) == [20_500, 200, 300, 400, 500, 600] and picked(tab) == "Piece 1"
  tab.click("Redo")
  expect areas(tab) == [20_500, 600, 300, 200, 500, 400] and picked(tab) == "Piece 3"

  // A pick that's made afterward goes back with its own cut.
  tab.click("Piece 5")
  tab.click("Undo")
  expect picked(tab) == "Piece 3" and sizes(tab) == "40 by 20"
}

test "undoing a Mirror that swapped two cuts' lines leaves the pick with its own cut" {
  tab = tab_with([notch(30, 120, 60), notch(40, 60, 20), notch(90, 110, 20)])
  for control in ["Adjust", "Piece 1", "Mirror", "Renumber", "Piece 2", "Undo"] {
    tab.click(control)
  }

  expect picked(tab) == "Piece 3" and bounds_of(tab, ".picked") == [40, 0, 60, 20]
  tab.click("Undo")
  expect picked(tab) == "Piece 3" and bounds_of(tab, ".picked") == [90, 0, 110, 20]
}

test "if no number would change, Undo and Redo stay as they were" {
  tab = tab_with([notch(10, 20, 10), notch(30, 50, 20)])
  tab.click("Renumber")
  expect headline(tab) == "No number changes." and tab.is_disabled("Undo")
  for control in ["Remove cut 2", "Undo", "Renumber"] { tab.click(control) }
  expect tab.is_disabled("Undo")
  tab.click("Redo")
  expect areas(tab) == [22_400, 100]
}

test "of two bands that start together, the wider comes first, and then the deeper" {
  outer = [(40, 0), (75, 60), (110, 0)]
  expect areas(renumber_cuts([[(40, 0), (60, 15), (80, 0)], outer])) == [20_400, 1800, 300]
  expect areas(renumber_cuts([[(40, 0), (75, 20), (110, 0)], [(40, 0), (75, 50), (110, 0)]]))
    == [20_750, 1050, 700]
}

test "the list and the collisions use the new numbers, and a new cut takes the next" {
  tab = renumber_cuts([
    [(100, 150), (115, 130), (130, 150)],
    [(30, 0), (30, 40), (60, 40), (60, 0)],
    [(60, 10), (100, 10), (100, 30), (60, 30)],
  ])
  expect areas(tab) == [20_200, 1200, 800, 300]
  expect journeys(tab)[1] == "flipped over an edge of cut 1"
  expect tab.has_text(css(".collisions"), "Piece 2 collides with the square.")
  expect tab.texts(css(".collisions small")) == ["They overlap by about 200 mm²."]
  cut_straight(tab, [[(0, 100), (20, 110), (0, 120)]])
  expect headline(tab) == "Piece 4 flipped over the left edge."
  cut_straight(tab, [[(5, 0), (10, 10), (15, 0)]])
  expect headline(tab) == "Piece 5 flipped over the top edge."
}

test "a door that's nearest to the top waits for its cut on the bottom, and the page says so" {
  gap = path([(90, 150), (90, 30), (60, 30), (60, 150)])
  tab = tab_with([gap, path([(85, 30), (75, 20), (65, 30)]), notch(120, 130, 10)])
  for title in ["3 cuts got a new number.", "No number changes."] {
    tab.click("Renumber")
    expect headline(tab) == title and tab.has_text(css(".coach"), "has to wait for another")
    expect areas(tab) == [18_700, 100, 3600, 100] and piece_bounds(tab, 3) == [65, 30, 85, 40]
    expect journeys(tab)[2] == "flipped over an edge of cut 2"
  }
}

test "a half-made line is dropped, so that one Undo brings back the numbers" {
  tab = tab_with([notch(30, 50, 20), notch(10, 20, 10)])
  tab.click("Curve")
  click_at(tab, [(90, 0), (100, 30)])
  tab.click("Renumber")
  expect areas(tab) == [22_000, 100, 400] and tab.count(css(".pin")) == 0
  tab.click("Undo")
  expect areas(tab) == [22_000, 400, 100]
}

test "Lotus's new numbers outlast saving and opening, and a reload" {
  set_time_limit(120s)
  tab = open_tab("/")
  tab.set_reduced_motion(true)
  tab.click("Lotus")
  before = guide_lines(tab)
  expected = [0, 6, 12, 18].flat_map(first => [4, 0, 1, 2, 3, 5].map(at => before[first + at]))
  tab.click("Renumber")
  expect headline(tab) == "20 cuts got a new number." and guide_lines(tab) == expected
  tab.reload()
  expect guide_lines(tab) == expected

  tab.click("Save design")
  tab.click("New sheet")
  open_last_download(tab)
  expect guide_lines(tab) == expected
}

// Each press takes a few seconds. The time limit is what finds one that takes minutes.
test "the fullest sheet of bands that share both ends can be numbered from the outside in" {
  set_time_limit(120s)
  tab = tab_storing(List.filled_by(99, number => corner_band(number)))
  tab.click("Renumber")
  expect headline(tab) == "98 cuts got a new number." and piece_count(tab) == 100
}

test "the fullest sheet of cuts side by side can be renumbered" {
  set_time_limit(120s)
  tab = tab_storing(List.filled_by(99, number => jagged_tooth(98 - number)))
  tab.click("Renumber")
  expect headline(tab) == "98 cuts got a new number." and piece_count(tab) == 100
}

test "a full sheet can be renumbered where half of the cuts wait for the other half" {
  set_time_limit(120s)
  gap = path([(14, 150), (1, 100), (1, 2), (149, 2), (149, 10), (130, 15), (130, 150)])
  doors = List.filled_by(48, at => {
    jagged_tooth(at + 1).map(it => Point { ..it, y: 2 * units_per_mm + it.y / 12 })
  })

  on_right = List.filled_by(50, at => {
    jagged_tooth(at).map(it => Point { x: side - it.y / 12, y: 12 * units_per_mm + it.x * 9 / 10 })
  })

  tab = tab_storing([gap] + doors + on_right)
  expect piece_count(tab) == 100
  tab.click("Renumber")
  expect headline(tab) == "99 cuts got a new number." and piece_count(tab) == 100
}
