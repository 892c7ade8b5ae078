// Bands that share their ends, as a student cuts them on the page.
import test_tabs { css, wait }

import ./helpers/page {
  areas, blank_sheet, bounds_of, click_at, cut_straight, headline, journeys, open_last_download,
  piece_corners, piece_count, point, tab_with,
}
import ./paper/helpers/samples { notch, path }

with test_tabs

const flipped_out = "flipped over the top edge"
const back_in_place = "flipped back into place"

const large_petal: List<(Int, Int)> = [(40, 0), (75, 60), (110, 0)]
const small_petal: List<(Int, Int)> = [(40, 0), (60, -15), (80, 0)]
const middle_petal: List<(Int, Int)> = [(40, 0), (70, -40), (100, 0)]
const shallow_band: List<(Int, Int)> = [(0, 0), (75, 20), (150, 0)]

test "a petal goes between two that share an end with it" {
  tab = blank_sheet()
  cut_straight(tab, [large_petal, small_petal, middle_petal])
  expect headline(tab) == "Piece 3 flipped back into place."
  expect areas(tab) == [20_400, 900, 300, 900]
  expect journeys(tab) == [flipped_out, flipped_out, back_in_place]
  tab.click("Cutting guide")
  expect tab.texts(css(".guide li")) == [
    "Cut from the top edge. Flip it over the top edge.",
    "Cut from the top edge. Flip it over the top edge.",
    "Cut from the top edge. Leave it in place.",
  ]
  expect tab.count(css(".fold")) == 1
}

test "a fan's picture is the same in all six orders" {
  set_time_limit(120s)
  order = each([0, 1, 2], [0, 2, 1], [1, 0, 2], [1, 2, 0], [2, 0, 1], [2, 1, 0])
  petals = [large_petal, middle_petal, small_petal]
  outlines: List<List<(Int, Int)>> = [
    [(40, 0), (70, -40), (75, -60), (100, 0), (110, 0)],
    [(40, 0), (60, 15), (70, 40), (80, 0), (100, 0)],
    [(40, 0), (60, -15), (80, 0)],
  ]
  tab = blank_sheet()
  tab.set_reduced_motion(true)
  for at, petal in order {
    // Each larger petal that's already cut has flipped this one's paper once.
    way = if order[..at].count(other => other < petal) % 2 == 0 { 1 } else { -1 }
    cut_straight(tab, [petals[petal].map(((x, y)) => (x, y.abs() * way))])
  }

  expect piece_count(tab) == 4
  for at, petal in order { expect piece_corners(tab, at + 1) == outlines[petal] }
}

test "a freehand petal is joined to the fan's point" {
  tab = blank_sheet()
  cut_straight(tab, [large_petal, small_petal])
  tab.click("Freehand")
  tab.point_at(css("#stage"), 41.5, -2.0)
  tab.pointer_down()
  for (x, y) in [(70.0, -40.0), (100.0, 0.0), (101.5, 2.0)] { tab.point_at(css("#stage"), x, y) }
  tab.pointer_up()
  wait(2s)
  expect journeys(tab) == [flipped_out, flipped_out, back_in_place]
  expect piece_corners(tab, 3).has((40, 0))
}

test "a click within 4 mm of the fan's point is joined to it, wherever the pin snaps" {
  set_time_limit(120s)
  (tool, uses_grid, start) = each(
    ("Straight", true, (37, 0)),
    ("Straight", true, (42, -3)),
    ("Straight", false, (43, 2)),
    ("Curve", true, (40, 3)),
    ("Curve", false, (42, -2)),
  )
  tab = tab_with([notch(40, 110, 70), path([(40, 0), (60, 15), (80, 0)])])
  tab.click(tool)
  if not uses_grid { tab.click("Snap to a grid") }
  click_at(tab, [start, (70, -30), (100, 0)])
  expect journeys(tab) == [flipped_out, flipped_out, back_in_place]
  expect piece_corners(tab, 3).has((40, 0))
  if tool == "Straight" { expect areas(tab)[3] == 600 }
}

test "a click on the paper by the other point ends the line" {
  tab = blank_sheet()
  tab.click("Curve")
  click_at(tab, [(0, 0), (75, 20), (150, 0)])
  tab.click("Snap to a grid")
  click_at(tab, [(3, 2), (75, 50), (147, 2)])
  expect journeys(tab) == [back_in_place, flipped_out] and tab.count(css(".pin")) == 0
  expect [(0, 0), (150, 0)].all(end => piece_corners(tab, 2).has(end))
}

test "a pin by the fan's point stays where it is for a cut on the paper beside it" {
  tab = blank_sheet()
  cut_straight(tab, [large_petal, small_petal, [(37, 0), (20, 20), (10, 0)]])
  expect piece_corners(tab, 3) == [(10, 0), (20, -20), (35, 0)]
}

test "a ghost shows where a band from a used-up edge would land" {
  tab = blank_sheet()
  cut_straight(tab, [shallow_band, [(0, 0), (75, 50)]])
  point(tab, 140, 10)
  expect bounds_of(tab, ".hinge") == [0, 0, 150, 0]
  expect bounds_of(tab, ".reflection") == [0, -50, 140, 0]
}

test "a band goes round one that has used up the edge, and is saved, opened and kept" {
  tab = blank_sheet()
  cut_straight(tab, [shallow_band, [(0, 0), (75, 50), (150, 0)]])
  expect areas(tab) == [18_750, 1500, 2250] and journeys(tab) == [back_in_place, flipped_out]
  tab.click("Save design")
  tab.click("New sheet")
  open_last_download(tab)
  tab.reload()
  tab.click("Replay")
  wait(2s)
  expect areas(tab) == [18_750, 1500, 2250] and journeys(tab) == [back_in_place, flipped_out]
  tab.click("Remove cut 1")
  expect areas(tab) == [18_750, 3750]
}

test "a band goes between two that share both of its ends" {
  tab = blank_sheet()
  cut_straight(tab, [large_petal, [(40, 0), (75, -20), (110, 0)], [(40, 0), (75, -40), (110, 0)]])
  expect areas(tab) == [20_400, 700, 700, 700]
  expect journeys(tab) == [flipped_out, flipped_out, back_in_place]
}

test "two corners that never had a straight edge between them are no hinge" {
  lines: List<List<(Int, Int)>> =
    each([shallow_band, [(0, 0), (60, 80), (150, 80)]], [large_petal, [(0, 0), (20, 70), (75, 60)]])
  tab = blank_sheet()
  cut_straight(tab, lines)
  expect headline(tab) == "That cut starts on one edge and ends on another."
  expect piece_count(tab) == 2 and tab.count(css(".blamed")) == 2
}

test "a fan is repeated on four sides" {
  tab = blank_sheet()
  tab.click("Four sides")
  for line in [
    [(40, 0), (75, 50), (110, 0)],
    [(40, 0), (60, -15), (80, 0)],
    [(40, 0), (70, -30), (100, 0)],
  ] {
    cut_straight(tab, [line])
    expect not tab.has_text(css(".coach"), "left uncut")
  }

  expect areas(tab) == [15_500] + List.filled(4, 850) + List.filled(4, 300) + List.filled(4, 600)
}
