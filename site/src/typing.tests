import test_tabs { BrowserTab, css }

import ./helpers/page {
  areas, click_at, coaching, drag, enter, guide_lines, headline, picked, sizes, tab_adjusting,
  tab_with, tap_at,
}
import ./paper/helpers/samples { path }

with test_tabs

type Pointer = finger | mouse

fn press(tab: BrowserTab, pointer: Pointer, spot: (Int, Int)) {
  if pointer == :finger { tap_at(tab, spot) } else { click_at(tab, [spot]) }
}

fn tab_with_first_picked(pointer: Pointer) -> BrowserTab {
  tab = tab_with([path([(20, 0), (35, 30), (50, 0)]), path([(90, 0), (105, 20), (120, 0)])])
  tab.resize(1180, 820)
  tab.click("Adjust")
  press(tab, pointer, (35, -10))
  tab
}

test "a press anywhere on the table applies a typed size, and then picks" {
  pointer = each(Pointer.finger, :mouse)
  (spot, pick) = each(((105, -7), "Piece 2"), ((75, 100), ""), ((-30, 80), ""))
  tab = tab_with_first_picked(pointer)
  tab.type("Depth", "60")
  press(tab, pointer, spot)
  expect areas(tab) == [21_300, 900, 300] and picked(tab) == pick
  tab.click("Undo")
  expect areas(tab) == [21_750, 450, 300] and tab.is_disabled("Undo")
}

test "a size that's refused is explained, though the pick has changed" {
  pointer = each(Pointer.finger, :mouse)
  tab = tab_with_first_picked(pointer)
  tab.type("Depth", "200")
  press(tab, pointer, (105, -7))
  expect areas(tab) == [21_750, 450, 300] and picked(tab) == "Piece 2"
  expect coaching(tab).starts_with("Cut 1 would leave the paper.")
  expect coaching(tab).ends_with("Nothing was changed.") and tab.count(css(".at-fault")) == 1
}

// A row of the list has no spot. The others are two pieces, a handle, the square and the table.
const targets: List<((Int, Int)?, Text)> = [
  ((105, -7), "Piece 2"),
  ((35, -10), "Piece 1"),
  ((50, 0), "Piece 1"),
  ((75, 100), ""),
  ((-30, 80), ""),
  (none, "Piece 2"),
]

// A Depth of 140 draws the view back, and a Width of 10 takes piece 1's handle from under the
// press.
test "however a field is left, it's as if Enter came first, and the pick is what was aimed at" {
  set_time_limit(120s)
  pointer = each(Pointer.finger, :mouse)
  (field, size) =
    each(("Depth", "140"), ("Width", "10"), ("Width", "99"), ("Depth", "x"), ("Width", "30.0"))
  tab = tab_with_first_picked(pointer)
  before = areas(tab)
  enter(tab, field, size)
  (wanted, words) = (tab.stored(:local, "pattern"), coaching(tab))
  is_changed = areas(tab) != before
  for (spot, pick) in targets {
    if is_changed { tab.click("Undo") }
    expect areas(tab) == before and tab.is_disabled("Undo")
    for row in ["Piece 2", "Piece 1"] { tab.click(row) }
    tab.type(field, size)
    match (spot, pointer) {
      (some(on_table), _) => press(tab, pointer, on_table)
      (none, :finger) => tab.tap(pick)
      (none, :mouse) => tab.click(pick)
    }

    expect tab.stored(:local, "pattern") == wanted and picked(tab) == pick
    expect is_changed or coaching(tab) == words
  }
}

test "a size is applied once when Tab leaves its field, and not at all if it's typed back" {
  tab = tab_with_first_picked(:mouse)
  tab.type("Width", "40")
  tab.press("tab")
  for size in ["60", "30"] { tab.type("Depth", size) }
  click_at(tab, [(105, -7)])
  expect areas(tab) == [21_600, 600, 300] and sizes(tab) == "30 by 20"
  tab.click("Undo")
  expect tab.is_disabled("Undo")
}

fn tab_with_depth_typed() -> BrowserTab {
  tab = tab_adjusting([[(20, 0), (25, 30), (50, 0)]], (28, -10))
  tab.type("Depth", "60")
  tab
}

test "a click on Mirror applies a typed size first, as its own step of Undo" {
  tab = tab_with_depth_typed()
  tab.click("Mirror")
  expect guide_lines(tab) == ["20,0 45,60 50,0"]
  for line in ["20,0 25,60 50,0", "20,0 25,30 50,0"] {
    tab.click("Undo")
    expect guide_lines(tab) == [line]
  }
}

test "a click on a tool, on Save design or on the guide applies a typed size" {
  tab = tab_with_depth_typed()
  control = each("Straight", "Save design", "Cutting guide")
  tab.click(control)
  if control == "Save design" { expect tab.downloads()[0].text().contains("25,-60") }
  expect guide_lines(tab) == ["20,0 25,60 50,0"]
}

test "what became of a size is still said after a drag that moves nothing" {
  (size, words) = each(("60", "Cut 1 is adjusted."), ("200", "Cut 1 would leave the paper."))
  tab = tab_with_first_picked(:mouse)
  tab.type("Depth", size)
  drag(tab, [(35, -10), (35, -25)])
  expect headline(tab) == words
}

test "a reason goes with the next pick, once it has been seen" {
  tab = tab_with_first_picked(:mouse)
  enter(tab, "Depth", "200")
  click_at(tab, [(105, -7)])
  expect headline(tab) == "Piece 2 is picked."
  tab.type("Depth", "200")
  click_at(tab, [(35, -10)])
  expect headline(tab) == "Cut 2 would leave the paper."
  click_at(tab, [(105, -7)])
  expect headline(tab) == "Piece 2 is picked."
}

test "a size isn't applied to another piece after another tab has changed the sheet" {
  tab = tab_with_first_picked(:finger)
  tab.type("Depth", "60")
  tab.store(:local, "pattern", `{"cuts":[[[1800000,0],[2100000,400000],[2400000,0]]]}`)
  for _ in 0..2 { tap_at(tab, (105, -7)) }
  expect areas(tab) == [22_200, 300] and sizes(tab) == "30 by 20"
}
