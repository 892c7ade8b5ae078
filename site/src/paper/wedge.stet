// Where bands share an end, the paper between them narrows to a wedge. The last few millimeters of
// a drawn line often clip one of its two walls, so this finds a way in that keeps between them.
import math { pi }

import ./grain { exact_path }
import ./grid { Edge, Point }
import ./plane { Line, Spot, nearest_point, spot_of }
import ./strokes { reach, sampled }

// The way keeps this many millimeters from each wall, where there's room.
const clearance = 0.25

// The line's exact path, steered within reach of each end between the edges that meet there.
pub fn steered_path(outline: [Edge], from: Point, middle: [Spot], to: Point) -> List<Point> {
  first = middle.find_where(spot => spot.distance(spot_of(from)) > reach) else 0
  last = middle.find_last_where(spot => spot.distance(spot_of(to)) > reach) else 0
  if first >= last { return exact_path(from, middle, to) }
  (head, tail) =
    (way_in(outline, from, middle[first]), way_in(outline, to, middle[last]).reversed())
  head[..head.size - 1]
    + exact_path(head[head.size - 1], middle[first..last + 1], tail[0])
    + tail[1..]
}

// A path from a point on the outline toward a spot on the paper, which stops just short of that
// spot. It's only the point itself if that's partway along an edge.
fn way_in(outline: [Edge], start: Point, goal: Spot) -> List<Point> {
  var way: List<Point> = [start], reached = 0.0
  at = outline.find_where(edge => edge.from == start) else return way
  ring = (outline[at..] + outline[..at + 1]).map(edge => spot_of(edge.from))
  (tip, distance) = (ring[0], ring[0].distance(goal))
  (onward, back) = (wall(ring, distance), wall(ring.reversed(), distance))

  // The way turns wherever a wall does, and heads for the goal as nearly as the walls allow.
  for radius in (onward + back).map(spot => spot.distance(tip)).sorted() {
    if radius < reached + 0.01 or radius > distance - clearance { continue }
    first = bearing(tip, crossing(onward, radius))
    half = (turn(first + pi, bearing(tip, crossing(back, radius))) + pi) / 2.0
    room = max(0.0, half - clearance / radius)
    angle = first + half + turn(first + half, bearing(tip, goal)).clamp(-room, room)

    // A wedge can be narrower than the scissors' grain.
    way.push(nearest_point(tip + Spot(angle.cos(), angle.sin()) * radius))
    reached = radius
  }

  way
}

// The start of the ring, until it's `distance` away.
fn wall(ring: [Spot], distance: F64) -> List<Spot> {
  sampled(ring[..first_beyond(ring, distance) + 1])
}

fn first_beyond(wall: [Spot], radius: F64) -> Int {
  wall.find_where(spot => spot.distance(wall[0]) >= radius) else panic("the goal is off the paper")
}

// Where the wall first gets this far from its start.
fn crossing(wall: [Spot], radius: F64) -> Spot {
  at = first_beyond(wall, radius)
  step = Line { from: wall[at - 1], to: wall[at] }
  foot = step.foot(wall[0])
  along = max(0.0, radius * radius - foot.distance(wall[0]).pow(2.0)).sqrt()
  foot + (step.to - step.from) * (along / step.length())
}

fn bearing(from: Spot, to: Spot) -> F64 { (to.y - from.y).atan2(to.x - from.x) }

// The angle from one bearing to another, the short way round.
fn turn(from: F64, to: F64) -> F64 { (to - from).sin().atan2((to - from).cos()) }
