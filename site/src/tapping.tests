// Telling a finger's tap from its drag, with Adjust.
import test_tabs { BrowserTab, css }

import ./gestures { headline, picked, piece_bounds, tab_with }
import ./paper/plane { Spot }
import ./paper/samples { path }

with test_tabs

const stage = css("#stage")

fn tab_of_size(width: Int, height: Int) -> BrowserTab {
  tab = tab_with([path([(20, 0), (45, 40), (70, 0)])])
  tab.resize(width, height)
  tab.tap("Adjust")
  tab
}

// The view is 270 mm across.
fn pixel_of(tab: BrowserTab) -> F64 {
  box = tab.bounding_box(stage)
  270.0 / min(box.width, box.height)
}

// The finger comes down at a spot of the table, and goes to each offset from there, in pixels.
fn roll(tab: BrowserTab, start: Spot, offsets: [Spot]) {
  tab.finger_down(stage, start.x, start.y)
  for spot in offsets.map(offset => start + offset * pixel_of(tab)) {
    tab.finger_move(stage, spot.x, spot.y)
  }

  tab.finger_up()
}

test "a tap that moves a few pixels only picks" {
  tab = tab_of_size(390, 800)
  roll(tab, Spot(45.0, -15.0), [Spot(each(4.0, 9.0), 0.0)])
  expect headline(tab) == "Piece 1 is picked." and piece_bounds(tab, 1) == [20, -40, 70, 0]
}

test "a finger that moves 20 pixels slides the piece" {
  tab = tab_of_size(390, 800)
  roll(tab, Spot(45.0, -15.0), [Spot(20.0, 0.0)])
  expect picked(tab) == "Piece 1" and piece_bounds(tab, 1) == [35, -40, 85, 0]
}
