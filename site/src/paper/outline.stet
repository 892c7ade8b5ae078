// An outline is the ring of edges round a piece of paper, clockwise. This file divides one in two
// without losing or doubling any of what it surrounds.
import ./grid { Edge, Point, edges_along, side }

part proofs/levels
part proofs/tangles
part proofs/sides
part proofs/inside

pub fn square() -> List<Edge> {
  (top_left, top_right) = (Point { x: 0, y: 0 }, Point { x: side, y: 0 })
  (bottom_left, bottom_right) = (Point { x: 0, y: side }, Point { x: side, y: side })
  [
    Edge { from: top_left, to: top_right },
    Edge { from: top_right, to: bottom_right },
    Edge { from: bottom_right, to: bottom_left },
    Edge { from: bottom_left, to: top_left },
  ]
}

// The area is doubled so that it's a whole number. Claims use this version, which can't overflow.
pub spec fn swept(edges: [Edge]) -> Int { edges.sum(edge => edge.sweep()) }

pub fn double_area(outline: [Edge]) -> Int {
  claim result == swept(outline)

  outline.sum(edge => edge.sweep())
}

// How many times the outline goes clockwise round the point, which is 1 inside and 0 outside.
pub fn winding(outline: [Edge], point: Point) -> Int { outline.sum(edge => edge.crossing(point)) }

// The outline goes round no point the wrong way.
pub spec fn is_clockwise(edges: [Edge]) -> Bool {
  every point: Point { winding(edges, point) >= 0 }
}

// Whether the edges lead from `start` to `end` without a break.
pub spec fn leads(edges: [Edge], start: Point, end: Point) -> Bool {
  edges.size > 0
    and edges[0].from == start
    and edges[edges.size - 1].to == end
    and every at in 1..edges.size { edges[at - 1].to == edges[at].from }
}

pub spec fn is_closed(edges: [Edge]) -> Bool {
  edges.size > 0 and leads(edges, edges[0].from, edges[0].from)
}

// No two of the edges cross or touch, except where one ends and another begins.
pub spec fn is_untangled(edges: [Edge]) -> Bool {
  (every edge in edges { edge.from != edge.to }) and every i, a in edges {
    every j, b in edges { i == j or are_apart(a, b) }
  }
}

pub spec fn are_apart(a: Edge, b: Edge) -> Bool {
  opaque

  a.from != b.from
    and a.to != b.to
    and a != b.reversed()
    and not (straddles(a, b) and straddles(b, a))
    and not is_partway(a.from, b)
    and not is_partway(a.to, b)
    and not is_partway(b.from, a)
    and not is_partway(b.to, a)
}

// Whether the edge has an end on each side of the other's line.
pub spec fn straddles(edge: Edge, other: Edge) -> Bool {
  (first, second) = (other.turn(edge.from), other.turn(edge.to))
  (first < 0 and second > 0) or (first > 0 and second < 0)
}

pub spec fn is_partway(point: Point, edge: Edge) -> Bool {
  edge.has(point) and point != edge.from and point != edge.to
}

// The same outline, with a corner at the point if that's partway along one of its edges.
fn with_corner(outline: [Edge], corner: Point) -> List<Edge> {
  claim swept(result) == swept(outline)
  claim every point: Point { winding(result, point) == winding(outline, point) }
  claim if is_closed(outline) { is_closed(result) }
  claim if is_untangled(outline) { is_untangled(result) }

  at = outline.find_where(edge => edge.has(corner) and edge.from != corner and edge.to != corner)
    else return outline
  halves = [Edge { from: outline[at].from, to: corner }, Edge { from: corner, to: outline[at].to }]
  proof halving_keeps_untangled(outline, at, corner)
  outline[..at] + halves + outline[at + 1..]
}

fn starting_at(outline: [Edge], corner: Point) -> List<Edge> {
  claim swept(result) == swept(outline)
  claim every point: Point { winding(result, point) == winding(outline, point) }
  claim if is_closed(outline) { leads(result, corner, corner) }
  claim if is_untangled(outline) { is_untangled(result) }

  at = outline.find_where(edge => edge.from == corner) else panic("the point isn't on the outline")
  outline[at..] + outline[..at]
}

// The part of the outline from `start` on to `end`, and the part from there back to `start`.
pub fn arcs(outline: [Edge], start: Point, end: Point) -> (List<Edge>, List<Edge>) {
  claim swept(result.0) + swept(result.1) == swept(outline)
  claim every point: Point {
    winding(result.0, point) + winding(result.1, point) == winding(outline, point)
  }

  claim if is_closed(outline) and start != end {
    leads(result.0, start, end) and leads(result.1, end, start)
  }

  claim if is_untangled(outline) { is_untangled(result.0) and is_untangled(result.1) }

  ring = starting_at(with_corner(with_corner(outline, start), end), start)
  at = ring.find_where(edge => edge.from == end) else panic("the point isn't on the outline")
  (ring[..at], ring[at..])
}

// The other side of a cut: the same edges, walked the other way.
pub fn backward(edges: [Edge]) -> List<Edge> {
  claim swept(result) == -swept(edges)
  claim every point: Point { winding(result, point) == -winding(edges, point) }
  claim result.size == edges.size
  claim every at, edge in result { edge == edges[edges.size - 1 - at].reversed() }

  var back = List<Edge>()
  for edge in reverse edges { back.push(edge.reversed()) }
  back
}
