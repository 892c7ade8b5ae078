import random

import ./grid { side }
import ./helpers/samples { path }

fn random_spot(edit rng: random.Rng) -> Spot {
  Spot(rng.float(), rng.float()) * 148.0 + Spot(1.0, 1.0)
}

// How far a hinge's end might have to move to be exactly on the edge.
fn worst_gap(edge: Edge) -> F64 { line_of(edge).length() / F64(edge.steps()) / 2.0 }

test "a corner that's already good stays where it is" {
  corner = Point { x: 800_000, y: 508_750 }
  expect corner_near(spot_of(corner), path([(45, 10), (75, 30)]), 1.0) == corner
}

test "a corner goes on the grain only if there's slack for that" {
  spot = Spot(40.0 + 1.0 / 90.0, 30.0)
  expect corner_near(spot, [], 0.02) == Point { x: 800_000, y: 600_000 }
  expect corner_near(spot, [], 0.01) == Point { x: 800_222, y: 600_000 }
}

test "any two points can be joined by edges that take a hinge, by way of any spot" (seed: u32) {
  var rng = random.new(seed)
  spot = random_spot(edit rng)
  anchors = List.filled_by(1 + rng.below(2), _ => nearest_point(random_spot(edit rng)))
  corner = corner_near(spot, anchors, 0.0)
  expect spot_of(corner).distance(spot) < 0.25
  expect anchors.all(from => worst_gap(Edge { from, to: corner }) < 0.11)
}

test "a point along an edge is exactly on it, and its ends stay its ends" (seed: u32) {
  var rng = random.new(seed)
  from = nearest_point(random_spot(edit rng))
  edge = Edge { from, to: corner_near(random_spot(edit rng), [from], 0.0) }
  share = rng.float()
  point = point_along(edge, share, slack: 0.04) else panic("it's on the sheet")
  line = line_of(edge)
  expect edge.has(point) and spot_of(point).distance(line.from.toward(line.to, share)) < 0.11
  expect point_along(edge, 0.0) == edge.from and point_along(edge, 1.0) == edge.to
}

test "a point along an edge's line may be past its end, but not off the sheet" {
  edge = Edge { from: Point { x: 0, y: 0 }, to: Point { x: side / 2, y: 0 } }
  expect point_along(edge, 2.0) == Point { x: side, y: 0 } and point_along(edge, 2.01) is none
}
