// Finds whole points for the corners and ends of a cut that has been stretched. A hinge has to be
// exactly on its edge, so an edge is only of use if it passes through plenty of whole points.
import ./grid { Coordinate, Edge, Point }
import ./plane { Spot, line_of, nearest_point, spot_of }
import ./scissors { grain, on_grain }

// An edge with a whole point this often, in millimeters, can take a hinge anywhere.
const spacing = 0.1

pub fn is_whole(spot: Spot) -> Bool { spot_of(nearest_point(spot)).distance(spot) < 1e-9 }

// The whole point of the edge's line that's closest to this share of the way along the edge. If the
// grain has a point on the line there, it's that one. It's none if it would be off the sheet.
pub fn point_along(edge: Edge, share: F64) -> Point? {
  steps = edge.steps()
  step = (share * F64(steps)).round().to_int_clamped()
  point = Point {
    x: try Coordinate.of(edge.from.x + (edge.to.x - edge.from.x) / steps * step),
    y: try Coordinate.of(edge.from.y + (edge.to.y - edge.from.y) / steps * step),
  }

  tidy = on_grain(spot_of(point))
  is_corner = step == 0 or step == steps
  if not is_corner and edge.turn(tidy) == 0 and edge.has(tidy) == edge.has(point) {
    tidy
  } else {
    point
  }
}

// A corner by the spot whose edge to each anchor can take a hinge. The grain keeps level edges
// level, so it's preferred if it's within `slack` millimeters.
pub fn corner_near(spot: Spot, anchors: [Point], slack: F64) -> Point {
  (nearest, tidy) = (nearest_point(spot), on_grain(spot))
  if is_whole(spot) and suits(nearest, anchors) { return nearest }
  if spot_of(tidy).distance(spot) <= slack and suits(tidy, anchors) { return tidy }
  if suits(nearest, anchors) { return nearest }
  for reach in 0..3 {
    found = corners_round(nearest, anchors, reach).min_by(it => spot_of(it).distance(spot))
    if found is some(corner) { return corner }
  }

  nearest
}

fn suits(corner: Point, anchors: [Point]) -> Bool {
  anchors.all(from => Edge { from, to: corner }.steps() >= steps_needed(from, corner))
}

// The scissors give any edge as many steps as there are units in their grain.
fn steps_needed(from: Point, to: Point) -> Int {
  (line_of(Edge { from, to }).length() / spacing).ceil().to_int_clamped(1, grain)
}

// Every point of a grid that starts at an anchor suits that anchor, if the grid is coarse enough.
// So this tries many such grids, each at `reach` of its squares round the point.
fn corners_round(point: Point, anchors: [Point], reach: Int) -> List<Point> {
  anchor = anchors.max_by(it => steps_needed(it, point)) else panic("any point suits no anchors")
  least = steps_needed(anchor, point)
  var found = List<Point>()
  for pitch in least..=2 * least {
    across = (point.x - anchor.x + pitch / 2).floor_div(pitch)
    down = (point.y - anchor.y + pitch / 2).floor_div(pitch)
    for column in across - reach..=across + reach {
      for row in down - reach..=down + reach {
        x = Coordinate.of(anchor.x + column * pitch) else continue
        y = Coordinate.of(anchor.y + row * pitch) else continue
        if suits(Point { x, y }, anchors) { found.push(Point { x, y }) }
      }
    }
  }

  found
}
