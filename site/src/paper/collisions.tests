import ./grid { Point }
import ./helpers/random_sheets { Style, random_sheet }
import ./helpers/samples { notch, path, sheet_with }
import ./layout { lay_out }
import ./plane { Line, Spot, bounds_of }

test "nested bands and neighbors that touch don't collide" {
  slanted = [path([(0, 150), (40, 100), (30, 150)]), path([(30, 150), (70, 100), (60, 150)])]
  sheet = sheet_with([notch(30, 120, 60), notch(45, 105, 45), notch(60, 90, 15)] + slanted)
  expect collisions_among(lay_out(sheet)).is_empty()
}

test "a flap that just fills a gap doesn't collide, and a longer one does" {
  for (left, area) in [(20, 0.0), (10, 200.0)] {
    sideways = path([(40, 20), (left, 20), (left, 40), (40, 40)])
    found = collisions_among(lay_out(sheet_with([notch(40, 60, 60), sideways])))
    expect found.size == (if area > 0.0 { 1 } else { 0 })
    expect found.all(it => it == Collision { under: 0, over: 2, area })
  }
}

test "two flaps that swing into one gap collide with each other" {
  from_left = path([(50, 10), (20, 10), (20, 40), (50, 40)])
  from_right = path([(100, 30), (130, 30), (130, 50), (100, 50)])
  found = collisions_among(lay_out(sheet_with([notch(50, 100, 60), from_left, from_right])))
  expect found == [Collision { under: 2, over: 3, area: 100.0 }]
  expect found[0].sentence() == "Piece 3 collides with piece 2."
}

test "two pointed flaps collide in a diamond" {
  from_left = path([(60, 10), (40, 30), (60, 50)])
  from_right = path([(90, 10), (110, 30), (90, 50)])
  found = collisions_among(lay_out(sheet_with([notch(60, 90, 60), from_left, from_right])))
  expect found == [Collision { under: 2, over: 3, area: 50.0 }]
}

test "a forked flap collides with its prongs, and not with the space between them" {
  gap = path([(0, 60), (80, 60), (80, 70), (0, 70)])
  fork = path([(10, 70), (10, 90), (20, 90), (20, 75), (40, 75), (40, 95), (60, 95), (60, 70)])
  expect collisions_among(lay_out(sheet_with([gap, fork])))
    == [Collision { under: 0, over: 2, area: 100.0 + 300.0 }]
}

test "an overlap counts from a quarter of a square millimeter" {
  // The flap is 2 mm wide, and overshoots the gap by 0.12 or 0.13 mm.
  (overshoot, count) = each((2400, 0), (2600, 1))
  tip = path([(20, 20), (20, 22)]).map(point => Point { ..point, x: point.x - overshoot })
  sheet = sheet_with([notch(40, 60, 60), path([(40, 20)]) + tip + path([(40, 22)])])
  expect collisions_among(lay_out(sheet)).size == count
}

test "a level overlap that's thinner than a row can be missed, however long it is" {
  // The flap is 100 mm long, and overshoots the gap by 0.05 mm.
  gap = path([(0, 60), (120, 60), (120, 70), (0, 70)])
  tip = path([(10, 80), (110, 80)]).map(point => Point { ..point, y: point.y + 1000 })
  pieces = lay_out(sheet_with([gap, path([(10, 70)]) + tip + path([(110, 70)])]))
  expect exact_overlap(pieces[0].corners, pieces[2].corners).is_near(5.0, 1e-6)
  expect collisions_among(pieces).is_empty()
}

// A model with no rows. An outline is the sum of the strips between its sides and the level y = 0,
// each counted by the way that its side runs. So two outlines share what their strips share.
fn exact_overlap(a: [Spot], b: [Spot]) -> F64 {
  var area = 0.0
  for i, from in a {
    for j, other in b {
      first = Line { from, to: a[(i + 1) % a.size] }
      second = Line { from: other, to: b[(j + 1) % b.size] }
      is_same_way = (first.from.x < first.to.x) == (second.from.x < second.to.x)
      area += shared_strip(first, second) * (if is_same_way { 1.0 } else { -1.0 })
    }
  }

  area.abs()
}

fn shared_strip(a: Line, b: Line) -> F64 {
  left = max(min(a.from.x, a.to.x), min(b.from.x, b.to.x))
  right = min(max(a.from.x, a.to.x), max(b.from.x, b.to.x))
  if right - left < 1e-9 { return 0.0 }
  (left_gap, right_gap) = (y_at(a, left) - y_at(b, left), y_at(a, right) - y_at(b, right))
  share = if left_gap * right_gap < 0.0 { left_gap / (left_gap - right_gap) } else { 0.5 }
  bend = left + (right - left) * share
  heights = [left, bend, right].map(x => min(y_at(a, x), y_at(b, x)))
  ((heights[0] + heights[1]) * (bend - left) + (heights[1] + heights[2]) * (right - bend)) / 2.0
}

fn y_at(line: Line, x: F64) -> F64 {
  line.from.y + (line.to.y - line.from.y) * (x - line.from.x) / (line.to.x - line.from.x)
}

// How far the first outline runs sideways, within the box round the second.
fn sideways_run(corners: [Spot], other: [Spot]) -> F64 {
  box = bounds_of(other)
  var run = 0.0
  for line in sides_of(corners) {
    own = bounds_of([line.from, line.to])
    if own.high.y < box.low.y or own.low.y > box.high.y { continue }
    run += max(0.0, min(own.high.x, box.high.x) - max(own.low.x, box.low.x))
  }

  run
}

test "the collisions agree with the exact overlaps" (style: Style, seed: u32) {
  set_time_limit(120s)
  pieces = lay_out(random_sheet(style, seed))
  found = collisions_among(pieces)
  expect found.all(it => 0 <= it.under < it.over < pieces.size)
  for over in pieces {
    for under in pieces[..over.number] {
      exact = exact_overlap(under.corners, over.corners)

      // A row of 1/8 mm misplaces a side by at most half of its height.
      run = sideways_run(under.corners, over.corners) + sideways_run(over.corners, under.corners)
      slack = run / 16.0
      match found.filter(it => it.under == under.number and it.over == over.number) {
        [] => expect exact < 0.25 + slack
        [collision] => expect exact > 1e-6 and (collision.area - exact).abs() <= slack
        else => panic("a collision is listed twice")
      }
    }
  }
}
