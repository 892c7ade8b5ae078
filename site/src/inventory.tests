import test_tabs { BrowserTab, css, wait }

import ./helpers/page {
  areas, begin_drag, blank_sheet, bounds_of, coaching, cut_straight, headline, piece_bounds,
  piece_count, tab_with,
}
import ./paper/helpers/samples { notch, path }

with test_tabs

const on_edge = path([(50, 60), (60, 80), (70, 60)])

test "a whole sheet has nothing to list" {
  tab = blank_sheet()
  expect tab.texts(css(".balance span")) == ["100% in place", "0% flipped"]
  expect tab.count(css(".offcuts li")) == 0 and tab.is_disabled("Replay")
}

test "the balance counts a band that's flipped back as in place" {
  tab = tab_with([notch(30, 120, 60), notch(45, 105, 30)])

  // The outer band is 5,400 - 1,800 of the sheet's 22,500 square millimeters.
  expect tab.texts(css(".balance span")) == ["84% in place", "16% flipped"]
  expect tab.attribute(css(".bar div"), "style")?.contains("84%") == true
  expect tab.texts(css(".offcuts strong")) == ["Piece 1", "Piece 2"]
  expect tab.texts(css(".offcuts small"))
    == ["flipped over the top edge", "flipped back into place"]
  expect tab.count(css(".collisions")) == 0
}

test "collisions are listed with their size" {
  tab = tab_with([notch(40, 60, 60), path([(40, 20), (10, 20), (10, 40), (40, 40)])])
  expect tab.is_visible("1 collision")
  expect tab.has_text(css(".collisions"), "Piece 2 collides with the square.")
  expect tab.texts(css(".collisions small")) == ["They overlap by about 200 mm²."]
}

test "pointing at a row outlines its piece, and the gap that it left" {
  tab = tab_with([notch(10, 20, 10), notch(30, 120, 60)])
  tab.hover(css(".offcuts strong", text: "Piece 2"))
  expect bounds_of(tab, ".chosen") == [30, -60, 120, 0]
  expect bounds_of(tab, ".offcuts li:last-child > svg path") == [30, -60, 120, 0]
  expect bounds_of(tab, ".gap") == [30, 0, 120, 60]
}

test "removing a cut says what went with it, and can be undone" {
  tab = tab_with([notch(30, 120, 60), notch(45, 105, 30), on_edge])
  tab.click("Remove cut 1")
  expect headline(tab) == "Cut 1 is removed, with 1 cut that hinged on it."
  expect piece_count(tab) == 2 and piece_bounds(tab, 1) == [45, -30, 105, 0]
  tab.click("Undo")
  tab.click("Remove cut 3")
  expect headline(tab) == "Cut 3 is removed." and piece_count(tab) == 3
}

test "removing a cut takes the door on its edge, and the door on that one's edge" {
  tab = blank_sheet()
  cut_straight(tab, [
    [(30, 0), (30, 40), (60, 40), (60, 0)],
    [(60, 10), (90, 10), (90, 30), (60, 30)],
    [(90, 15), (100, 20), (90, 25)],
    [(100, 0), (110, 5), (120, 0)],
  ])
  expect areas(tab) == [20_600, 1200, 600, 50, 50]
  tab.click("Remove cut 1")
  expect coaching(tab)
    == "Cut 1 is removed, with 2 cuts that hinged on it. Undo will bring it back."
  expect areas(tab) == [22_450, 50]
}

test "a replay makes the cuts again one at a time" {
  tab = tab_with([notch(30, 120, 60), notch(45, 105, 30), on_edge])
  tab.click("Replay")
  wait(100ms)
  expect piece_count(tab) == 2
  wait(3s)
  expect piece_count(tab) == 4 and tab.count(css(".door")) == 0
}

type Start = mouse | finger | enter | space

test "starting a line in any way ends a replay, so the line is drawn on the real sheet" {
  tab = tab_with([notch(30, 120, 60), notch(45, 105, 30), on_edge])
  tab.click(each("Freehand", "Curve"))
  tab.click("Replay")
  wait(100ms)
  expect piece_count(tab) == 2
  match each(Start.mouse, Start.finger, Start.enter, Start.space) {
    :mouse => begin_drag(tab, [(-9, 100)])
    :finger => tab.finger_down(css("#stage"), -9.0, 100.0)
    :enter => pin_with(tab, "enter")
    :space => pin_with(tab, "space")
  }

  expect tab.count(css(".draft")) == 1
  expect piece_count(tab) == 4 and tab.count(css(".door")) == 0
}

fn pin_with(tab: BrowserTab, key: Str) {
  tab.focus(css("#stage"))
  tab.press("down")
  tab.press(key)
}

test "where two flaps collide, one is striped where it lies on the other" {
  from_left = path([(60, 10), (40, 30), (60, 50)])
  from_right = path([(90, 10), (110, 30), (90, 50)])
  tab = tab_with([notch(60, 90, 60), from_left, from_right])
  expect tab.has_text(css(".collisions"), "Piece 3 collides with piece 2.")
  expect tab.texts(css(".collisions small")) == ["They overlap by about 50 mm²."]
  expect bounds_of(tab, ".overlap") == [70, 10, 90, 50]
  expect bounds_of(tab, "#under-0 path") == [60, 10, 80, 50]
}
