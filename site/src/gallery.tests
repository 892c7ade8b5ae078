import test_tabs { css, open_tab, wait }

import ./helpers/page { corners_of, drag, headline, piece_count, tab_with }
import ./paper/helpers/samples { notch }

with test_tabs

test "a first visit shows a line to trace, and tracing it makes a cut" {
  tab = open_tab("/")
  hint = corners_of(tab, ".hint path").chunks(10).list().map(run => run[0])
  drag(tab, hint.map(spot => (spot.x.to_int_clamped(), spot.y.to_int_clamped())))
  expect headline(tab) == "Piece 13 flipped over the left edge."
  expect tab.count(css(".hint")) == 0
}

test "an example takes the design's place, until that's undone" {
  tab = tab_with([notch(30, 120, 60)])
  tab.click("Shutters")
  wait(10s)
  expect piece_count(tab) == 19 and tab.is_visible("2 collisions")
  tab.click("Lotus")
  wait(1s)
  tab.click("Undo")
  tab.click("Undo")
  expect piece_count(tab) == 2
}
