// A Width or Depth that's left in its field, without Enter.
import test_tabs { BrowserTab, css }

import ./gestures { areas, click_at, coaching, picked, tab_with, tap_at }
import ./paper/samples { path }

with test_tabs

type Pointer = finger | mouse

fn press(tab: BrowserTab, pointer: Pointer, spot: (Int, Int)) {
  if pointer == :finger { tap_at(tab, spot) } else { click_at(tab, [spot]) }
}

fn tab_with_first_picked(pointer: Pointer) -> BrowserTab {
  tab = tab_with([path([(20, 0), (35, 30), (50, 0)]), path([(90, 0), (105, 20), (120, 0)])])
  tab.resize(1180, 820)
  tab.click("Adjust")
  press(tab, pointer, (35, -10))
  tab
}

test "a press anywhere on the table applies a typed size, and then picks" {
  pointer = each(Pointer.finger, :mouse)
  (spot, pick) = each(((105, -7), "Piece 2"), ((75, 100), ""), ((-30, 80), ""))
  tab = tab_with_first_picked(pointer)
  tab.type("Depth", "60")
  press(tab, pointer, spot)
  expect areas(tab) == [21_300, 900, 300] and picked(tab) == pick
  tab.click("Undo")
  expect areas(tab) == [21_750, 450, 300] and tab.is_disabled("Undo")
}

test "a size that's refused is explained, though the pick has changed" {
  pointer = each(Pointer.finger, :mouse)
  tab = tab_with_first_picked(pointer)
  tab.type("Depth", "200")
  press(tab, pointer, (105, -7))
  expect areas(tab) == [21_750, 450, 300] and picked(tab) == "Piece 2"
  expect coaching(tab).starts_with("Cut 1 would leave the paper.")
  expect coaching(tab).ends_with("Nothing was changed.") and tab.count(css(".at-fault")) == 1
}
