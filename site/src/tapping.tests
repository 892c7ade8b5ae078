// Telling a finger's tap from its drag, with Adjust.
import random
import test_tabs { BrowserTab, css }

import ./helpers/page { headline, picked, piece_bounds, tab_with }
import ./paper/helpers/samples { path }
import ./paper/plane { Spot }

with test_tabs

const stage = css("#stage")

fn tab_of_size(width: Int, height: Int) -> BrowserTab {
  tab = tab_with([path([(20, 0), (45, 40), (70, 0)])])
  tab.resize(width, height)
  tab.tap("Adjust")
  tab
}

// The view is 270 mm across.
fn pixel_of(tab: BrowserTab) -> F64 {
  box = tab.bounding_box(stage)
  270.0 / min(box.width, box.height)
}

// The finger comes down at a spot of the table, and goes to each offset from there, in pixels.
fn roll(tab: BrowserTab, start: Spot, offsets: [Spot]) {
  tab.finger_down(stage, start.x, start.y)
  for spot in offsets.map(offset => start + offset * pixel_of(tab)) {
    tab.finger_move(stage, spot.x, spot.y)
  }

  tab.finger_up()
}

test "a tap that moves a few pixels only picks" {
  tab = tab_of_size(390, 800)
  roll(tab, Spot(45.0, -15.0), [Spot(each(4.0, 9.0), 0.0)])
  expect headline(tab) == "Piece 1 is picked." and piece_bounds(tab, 1) == [20, -40, 70, 0]
}

test "a finger that moves 20 pixels slides the piece" {
  tab = tab_of_size(390, 800)
  roll(tab, Spot(45.0, -15.0), [Spot(20.0, 0.0)])
  expect picked(tab) == "Piece 1" and piece_bounds(tab, 1) == [35, -40, 85, 0]
}

fn at_angle(degrees: F64) -> Spot { Spot(degrees.to_radians().cos(), degrees.to_radians().sin()) }

// The piece's middle, a spot just inside its edge, and its three handles.
const grips = [
  Spot(45.0, -15.0), Spot(56.0, -21.0), Spot(20.0, 0.0), Spot(70.0, 0.0), Spot(45.0, -40.0),
]

test "however a finger wanders within 10 pixels, on a piece or a handle, it moves nothing" {
  set_time_limit(120s)
  (width, height) = each((390, 800), (1180, 820))
  tab = tab_of_size(width, height)
  if each(true, false) { tab.tap("Snap to a grid") }
  var rng = random.new(width)
  for start in grips[..] + grips {
    roll(tab, start, [10.0 * rng.float(), 10.0].map(reach => at_angle(360.0 * rng.float()) * reach))
    expect headline(tab) == "Piece 1 is picked." and tab.is_disabled("Undo")
  }
}

test "a finger that has gone past 10 pixels drags, and can come back to make a small move" {
  tab = tab_of_size(390, 800)
  roll(tab, grips[0], [Spot(10.5, 0.0), Spot(6.0, 0.0)])
  expect piece_bounds(tab, 1) == [25, -40, 75, 0]
  roll(tab, Spot(50.0, -40.0), [Spot(10.5, 0.0), Spot(0.0, -6.0)])
  expect piece_bounds(tab, 1) == [25, -45, 75, 0]
}

test "a mouse drags from 2 pixels" {
  (pixels, left) = each((1.5, 20), (2.5, 22))
  tab = tab_of_size(390, 800)
  tab.click("Snap to a grid")
  tab.point_at(stage, 45.0, -15.0)
  tab.pointer_down()
  tab.point_at(stage, 45.0 + pixels * pixel_of(tab), -15.0)
  tab.pointer_up()
  expect piece_bounds(tab, 1)[0] == left
}

test "a mouse that slips by less than a step says nothing, unless it has gone past 10 pixels" {
  (pixels, words) = each((9.0, "Piece 1 is picked."), (11.0, "No cut changed."))
  tab = tab_of_size(390, 800)
  tab.point_at(stage, 45.0, -15.0)
  tab.pointer_down()
  for offset in [pixels, 3.0] { tab.point_at(stage, 45.0, -15.0 - offset * pixel_of(tab)) }
  tab.pointer_up()
  expect headline(tab) == words and tab.is_disabled("Undo")
}
