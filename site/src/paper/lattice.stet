// Finds whole points along an edge, and for the corners of a cut that has been stretched. A hinge
// has to be exactly on its edge, so an edge is only of use if it has plenty of whole points.
import ./grain { grain, on_grain }
import ./grid { Coordinate, Edge, Point }
import ./plane { Spot, line_of, nearest_point, spot_of }

// An edge with a whole point this often, in millimeters, can take a hinge anywhere.
const spacing = 0.1

pub fn is_whole(spot: Spot) -> Bool { spot_of(nearest_point(spot)).is_at(spot) }

// Whether its whole points are further apart than they ever are on a long edge from the scissors.
pub fn is_coarse(edge: Edge) -> Bool { line_of(edge).length() / F64(edge.steps()) >= 0.25 }

// The whole point of the edge's line that's closest to this share of the way along the edge, or a
// point of the grain that's on the line within `slack` millimeters. It's none off the sheet.
pub fn point_along(edge: Edge, share: F64, slack: F64 = 0.0) -> Point? {
  steps = edge.steps()
  step = (share * F64(steps)).round().to_int_clamped()
  point = Point {
    x: try Coordinate.of(edge.from.x + (edge.to.x - edge.from.x) / steps * step),
    y: try Coordinate.of(edge.from.y + (edge.to.y - edge.from.y) / steps * step),
  }

  tidy = on_grain(spot_of(point))
  is_in_reach = spot_of(tidy).distance(spot_of(point)) <= slack and step != 0 and step != steps
  if is_in_reach and edge.turn(tidy) == 0 and edge.has(tidy) == edge.has(point) {
    tidy
  } else {
    point
  }
}

// A corner by the spot whose edge to each anchor can take a hinge. Corners on the grain give the
// same answer each time, so that's preferred if it's within `slack` millimeters.
pub fn corner_near(spot: Spot, anchors: [Point], slack: F64) -> Point {
  (nearest, tidy) = (nearest_point(spot), on_grain(spot))
  needs = anchors.map(from => Need { from, steps: steps_needed(from, nearest) })
  if is_whole(spot) and suits(nearest, needs) { return nearest }
  if spot_of(tidy).distance(spot) <= slack and suits(tidy, needs) { return tidy }
  closest_that_suits(spot, needs)
}

// The edge to this anchor has to have at least so many steps.
data Need { from: Point, steps: Int }

// No edge needs more steps than the scissors would be sure to give it.
fn steps_needed(from: Point, to: Point) -> Int {
  (line_of(Edge { from, to }).length() / spacing).ceil().to_int_clamped(1, grain)
}

fn suits(corner: Point, needs: [Need]) -> Bool {
  needs.all(need => Edge { from: need.from, to: corner }.steps() >= need.steps)
}

// Two anchors can't always both be suited, and then they get the best that can be had.
fn closest_that_suits(spot: Spot, needs: [Need]) -> Point {
  nearest = nearest_point(spot)
  if suits(nearest, needs) or needs.all(need => need.steps == 1) { return nearest }
  for reach in 0..3 {
    found = corners_round(nearest, needs, reach).min_by(it => spot_of(it).distance(spot))
    if found is some(corner) { return corner }
  }

  closest_that_suits(spot, needs.map(need => Need { ..need, steps: need.steps.ceil_div(2) }))
}

// Every point of a grid that starts at an anchor suits that anchor, if the grid is coarse enough.
// So this tries many such grids, each at `reach` of its squares round the point.
fn corners_round(point: Point, needs: [Need], reach: Int) -> List<Point> {
  Need { from, steps } = needs.max_by(need => need.steps) else panic("there's an anchor to suit")
  var found = List<Point>()
  for pitch in steps..=2 * steps {
    across = (point.x - from.x + pitch / 2).floor_div(pitch)
    down = (point.y - from.y + pitch / 2).floor_div(pitch)
    for column in across - reach..=across + reach {
      for row in down - reach..=down + reach {
        x = Coordinate.of(from.x + column * pitch) else continue
        y = Coordinate.of(from.y + row * pitch) else continue
        if suits(Point { x, y }, needs) { found.push(Point { x, y }) }
      }
    }
  }

  found
}
