// An outline is the ring of edges round a piece of paper, clockwise. This file divides one in two
// without losing or doubling any of what it surrounds.
import ./grid { Edge, Point, edges_along, side }

pub fn square() -> List<Edge> {
  (top_left, top_right) = (Point { x: 0, y: 0 }, Point { x: side, y: 0 })
  (bottom_left, bottom_right) = (Point { x: 0, y: side }, Point { x: side, y: side })
  [
    Edge { from: top_left, to: top_right },
    Edge { from: top_right, to: bottom_right },
    Edge { from: bottom_right, to: bottom_left },
    Edge { from: bottom_left, to: top_left },
  ]
}

// The area is doubled so that it's a whole number.
pub fn double_area(outline: [Edge]) -> Int { outline.sum(edge => edge.sweep()) }

// How many times the outline goes clockwise round the point, which is 1 inside and 0 outside.
pub fn winding(outline: [Edge], point: Point) -> Int { outline.sum(edge => edge.crossing(point)) }

// The same outline, with a corner at the point if that's partway along one of its edges.
fn with_corner(outline: [Edge], corner: Point) -> List<Edge> {
  claim double_area(result) == double_area(outline)
  claim every point: Point { winding(result, point) == winding(outline, point) }

  at = outline.find_where(edge => edge.has(corner) and edge.from != corner and edge.to != corner)
    else return outline
  halves = [Edge { from: outline[at].from, to: corner }, Edge { from: corner, to: outline[at].to }]
  outline[..at] + halves + outline[at + 1..]
}

// The part of the outline from `start` on to `end`, and the part from there back to `start`.
pub fn arcs(outline: [Edge], start: Point, end: Point) -> (List<Edge>, List<Edge>)? {
  claim if result is some((near, far)) {
    double_area(near) + double_area(far) == double_area(outline) and every point: Point {
      winding(near, point) + winding(far, point) == winding(outline, point)
    }
  }

  ring = with_corner(with_corner(outline, start), end)
  first = try ring.find_where(edge => edge.from == start)
  turned = ring[first..] + ring[..first]
  prove double_area(turned) == double_area(ring)
  middle = try turned.find_where(edge => edge.from == end)
  proof sum_join(turned[..middle], turned[middle..], edge => edge.sweep())
  prove double_area(turned[..middle]) + double_area(turned[middle..]) == double_area(turned)
  (turned[..middle], turned[middle..])
}

// The other side of a cut: the same edges, walked the other way.
pub fn backward(edges: [Edge]) -> List<Edge> {
  claim double_area(result) == -double_area(edges)
  claim every point: Point { winding(result, point) == -winding(edges, point) }

  var back = List<Edge>()
  for edge in reverse edges { back.push(edge.reversed()) }
  back
}
