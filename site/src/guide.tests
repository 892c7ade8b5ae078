import test_tabs { css }

import ./helpers/page { blank_sheet, bounds_of, click_at, cut_straight, piece_corners, tab_with }
import ./paper/helpers/samples { notch, path }
import ./paper/plane { Spot }

with test_tabs

const sideways = path([(40, 20), (10, 20), (10, 40), (40, 40)])

test "the guide numbers each cut where it's made, and each piece where it lands" {
  tab = tab_with([notch(40, 60, 60), notch(45, 55, 10), sideways])
  tab.click("Cutting guide")
  expect tab.texts(css(".guide li")) == [
    "Cut from the top edge. Flip it over the top edge.",
    "Cut from the top edge. Leave it in place.",
    "Cut from an edge of cut 1. Flip it over an edge of cut 1. Piece 3 collides with the square.",
  ]
  expect tab.texts(css(".template text")) == ["1", "2", "3"]
  expect bounds_of(tab, ".cut:nth-child(3)") == [10, 20, 40, 40]
  expect tab.attribute(css(".template text", text: "3"), "x") == "10"
  expect tab.attribute(css(".template text", text: "1"), "y") == "60"
  expect tab.count(css(".fold")) == 2 and bounds_of(tab, ".fold:last-child") == [40, 20, 40, 40]
  expect bounds_of(tab, ".finished [data-piece='3']") == [40, 20, 70, 40]
  expect tab.attribute(css(".finished text", text: "1"), "y")?.starts_with("-") == true
  expect tab.is_visible("It fits on a light sheet 27 cm square.")
}

test "a door on a flap's far edge is flipped twice, and the light sheet has room for it" {
  tab = blank_sheet()
  cut_straight(tab, [[(30, 0), (30, 60), (120, 60), (120, 0)], [(50, -60), (60, -50), (70, -60)]])
  expect piece_corners(tab, 2) == [(50, -60), (60, -70), (70, -60)]
  tab.click("Cutting guide")
  expect tab.texts(css(".guide li"))[1]
    == "Cut from an edge of cut 1. Flip it over an edge of cut 1, then over the top edge."
  expect tab.is_visible("It fits on a light sheet 29 cm square.")
}

test "the numbers of narrow bands don't cover one another in the finished design" {
  tab = tab_with(List.filled_by(4, band => notch(40 + 2 * band, 110 - 2 * band, 40 - 2 * band)))
  tab.click("Cutting guide")
  [first, third] = [1, 3].map(
    n => tab.bounding_box(css(".finished > svg > circle:nth-of-type({n})"))
  ) else panic("there are two")
  expect Spot(first.x, first.y).distance(Spot(third.x, third.y)) > first.width * 0.9
}

test "the printed square is 15 cm wide" {
  tab = tab_with([notch(40, 60, 60)])
  tab.click("Cutting guide")
  tab.set_printing(true)
  expect (tab.bounding_box(css(".template rect")).width / 96.0 * 25.4).is_near(150.0, 0.3)
  expect not tab.is_visible("Design")
}

test "a whole sheet's guide says so, and opening it drops a half-made line" {
  tab = blank_sheet()
  tab.click("Straight")
  click_at(tab, [(30, 0), (50, 40)])
  tab.click("Cutting guide")
  expect tab.has_text(css(".guide"), "There are no cuts yet.")
  tab.click("Design")
  expect tab.count(css(".pin")) == 0
}
