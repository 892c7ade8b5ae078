// Why no outline goes round a point the wrong way. This is the Jordan curve theorem, for polygons.
//
// Just outside an edge of an untangled outline, the winding is the same all along that edge, and on
// round each corner. Any other point has the winding beside the first edge to its east, or else 0.
part of outline

spec fn passing_east(edge: Edge, other: Edge, height: Int) -> Int {
  if is_east(edge, other) { passing(edge, height) } else { 0 }
}

// The winding beside an edge, on the side that has no paper.
spec fn outside_at(ring: [Edge], edge: Edge, height: Int) -> Int {
  ring.sum(other => passing_east(other, edge, height)) - (if drop(edge) > 0 { 0 } else { 1 })
}

spec fn outside(ring: [Edge], edge: Edge) -> Int {
  outside_at(ring, edge, level(downward(edge).from))
}

// This is 1 for a corner that's east of the edge, between its top and the level `height`.
spec fn in_shadow(corner: Point, edge: Edge, height: Int) -> Int {
  if level(downward(edge).from) < level(corner) <= height and westing(corner, edge) < 0 {
    1
  } else {
    0
  }
}

proof fn passing_shifts(other: Edge, edge: Edge, height: Int) {
  require other == edge or (are_apart(other, edge) and other.from != other.to)
  require passing(edge, height) != 0
  claim shifts_by_ends(other, edge, height)

  if are_abreast(other, edge, other.from) { east_from_between(other, edge, other.from) }
  if are_abreast(other, edge, other.to) { east_from_between(other, edge, other.to) }
}

spec fn shifts_by_ends(other: Edge, edge: Edge, height: Int) -> Bool {
  passing_east(other, edge, height) - passing_east(other, edge, level(downward(edge).from))
    == in_shadow(other.from, edge, height) - in_shadow(other.to, edge, height)
}

// A closed outline leaves the shadow as often as it enters it.
proof fn shifts_cancel(ring: [Edge], edge: Edge, height: Int, count: Int) {
  require is_closed(ring) and 1 <= count <= ring.size
  require every other in ring { shifts_by_ends(other, edge, height) }
  claim outside_at(ring[..count], edge, height) - outside(ring[..count], edge)
    == in_shadow(ring[0].from, edge, height) - in_shadow(ring[count - 1].to, edge, height)

  if count > 1 { shifts_cancel(ring, edge, height, count - 1) }
}

proof fn same_along_edge(ring: [Edge], at: Int, height: Int) {
  require is_closed(ring) and is_untangled(ring) and 0 <= at < ring.size
  require passing(ring[at], height) != 0
  claim outside_at(ring, ring[at], height) == outside(ring, ring[at])

  prove every other in ring { shifts_by_ends(other, ring[at], height) } by {
    passing_shifts(other, ring[at], height)
  }

  shifts_cancel(ring, ring[at], height, ring.size)
}

// The level at which an edge passes, that's closest to one of its ends.
spec fn level_by(end: Point, edge: Edge) -> Int {
  if end == downward(edge).from { level(end) } else { level(end) - 1 }
}

proof fn seen_from_end(other: Edge, edge: Edge, end: Point) {
  require is_end(end, edge) and edge.from != edge.to
  require other == edge or (are_apart(other, edge) and not is_end(end, other))
  claim passing_east(other, edge, level_by(end, edge)) == other.crossing(end)

  not_beside_itself(edge)
  crossing_by_levels(other, end)
  if are_abreast(other, edge, end) { east_from_between(other, edge, end) }
}

// Of all the edges, only the one that shares the corner counts differently there and beside it.
proof fn outside_by_corner(ring: [Edge], at: Int, neighbor: Int, corner: Point) {
  require is_closed(ring)
    and is_untangled(ring)
    and 0 <= at < ring.size
    and 0 <= neighbor < ring.size

  spec edge = ring[at]

  require (edge.to == corner and ring[neighbor].from == corner)
    or (edge.from == corner and ring[neighbor].to == corner)

  claim outside(ring, edge) == winding(ring, corner) - wedge(edge, ring[neighbor], corner)

  height = level_by(corner, edge)
  same_along_edge(ring, at, height)
  prove every i, other in ring {
    if i != neighbor { passing_east(other, edge, height) == other.crossing(corner) }
  } by {
    prove i == at or (are_apart(other, edge) and are_apart(other, ring[neighbor]))
    seen_from_end(other, edge, corner)
  }
}

// This is 1 if there's paper just east of the corner where the two edges join, and otherwise 0.
spec fn wedge(edge: Edge, neighbor: Edge, corner: Point) -> Int {
  (if drop(edge) > 0 { 0 } else { 1 }) - passing_east(neighbor, edge, level_by(corner, edge))
}

proof fn wedges_agree(first: Edge, second: Edge) {
  require are_apart(first, second) and are_apart(second, first) and first.to == second.from
  require first.from != first.to and second.from != second.to
  claim 0 <= wedge(first, second, first.to) <= 1
  claim wedge(first, second, first.to) == wedge(second, first, first.to)

  if (drop(first) > 0) != (drop(second) > 0) { one_is_east(first, second) }
}

proof fn same_all_round(ring: [Edge], at: Int) {
  require is_closed(ring) and is_untangled(ring) and 0 <= at < ring.size
  claim outside(ring, ring[at]) == outside(ring, ring[0])

  if at > 0 {
    same_all_round(ring, at - 1)
    outside_by_corner(ring, at, at - 1, ring[at].from)
    outside_by_corner(ring, at - 1, at, ring[at].from)
    wedges_agree(ring[at - 1], ring[at])
  }
}

proof fn leads_add_up(a: Edge, b: Edge, c: Edge, point: Point) {
  require drop(a) != 0 and drop(b) != 0 and drop(c) != 0
  claim if lead(a, b, point) >= 0 and lead(c, b, point) < 0 { lead(a, c, point) >= 0 }

  prove lead(a, c, point) * drop(b).abs()
    == lead(a, b, point) * drop(c).abs() - lead(c, b, point) * drop(a).abs()
}

// Whether a ray that goes east from the point hits the edge.
spec fn is_hit(edge: Edge, point: Point) -> Bool {
  passing(edge, level(point)) != 0 and westing(point, edge) > 0
}

// Which of the first `count` edges the ray hits first, or else -1.
spec fn first_hit(ring: [Edge], point: Point, count: Int) -> Int {
  if count <= 0 or count > ring.size { return -1 }
  best = first_hit(ring, point, count - 1)
  if not is_hit(ring[count - 1], point) { return best }
  if ring.get(best) is some(edge) and lead(ring[count - 1], edge, point) >= 0 {
    best
  } else {
    count - 1
  }
}

proof fn first_hit_is_nearest(ring: [Edge], point: Point, count: Int) {
  require 0 <= count <= ring.size

  spec first = first_hit(ring, point, count)
  claim first == -1 or (0 <= first < count and is_hit(ring[first], point))
  claim every at in 0..count {
    if is_hit(ring[at], point) {
      0 <= first < count and lead(ring[at], ring[first], point) >= 0
    }
  }

  if count > 0 {
    first_hit_is_nearest(ring, point, count - 1)
    prove every at in 0..count - 1 {
      if first == count - 1 and is_hit(ring[at], point) { lead(ring[at], ring[first], point) >= 0 }
    } by {
      leads_add_up(ring[at], ring[first_hit(ring, point, count - 1)], ring[first], point)
    }
  }
}

proof fn seen_past_first_hit(other: Edge, edge: Edge, point: Point) {
  require are_apart(other, edge) and is_hit(edge, point)
  require if is_hit(other, point) { lead(other, edge, point) >= 0 }
  claim other.crossing(point) == passing_east(other, edge, level(point))

  crossing_by_levels(other, point)
  if passing(other, level(point)) != 0 {
    east_at_every_level(other, edge, point)
    east_from_between(other, edge, point)
  }
}

proof fn no_less_than_outside(ring: [Edge], point: Point) {
  require is_closed(ring) and is_untangled(ring)
  claim winding(ring, point) == 0 or winding(ring, point) >= outside(ring, ring[0])

  first_hit_is_nearest(ring, point, ring.size)
  first = first_hit(ring, point, ring.size)
  if first == -1 {
    prove every edge in ring { edge.crossing(point) == 0 } by { crossing_by_levels(edge, point) }
  } else {
    edge = ring[first]
    prove every at, other in ring {
      if at != first {
        other.crossing(point) == passing_east(other, edge, level(point))
      }
    } by {
      seen_past_first_hit(other, edge, point)
    }

    sum_differs_at(
      ring,
      first,
      other => passing_east(other, edge, level(point)),
      other => other.crossing(point),
    )
    same_along_edge(ring, first, level(point))
    same_all_round(ring, first)
  }
}

// Which of the first `count` edges ends furthest to the east.
spec fn furthest_east(ring: [Edge], count: Int) -> Int {
  require 1 <= count <= ring.size
  claim 0 <= result < count and every at in 0..count { ring[at].to.x <= ring[result].to.x }

  if count == 1 { return 0 }
  best = furthest_east(ring, count - 1)
  if ring[count - 1].to.x > ring[best].to.x { count - 1 } else { best }
}

// Nothing goes round the corner that's furthest to the east.
proof fn outside_is_not_positive(ring: [Edge]) {
  require is_closed(ring) and is_untangled(ring)
  claim outside(ring, ring[0]) <= 0

  at = furthest_east(ring, ring.size)
  (corner, next) = (ring[at].to, if at + 1 == ring.size { 0 } else { at + 1 })
  prove every i, edge in ring { edge.crossing(corner) == 0 } by {
    prove edge.from == ring[if i == 0 { ring.size - 1 } else { i - 1 }].to
  }

  // The winding outside is the corner's less its wedge, and that's never negative.
  wedges_agree(ring[at], ring[next])
  outside_by_corner(ring, at, next, corner)
  same_all_round(ring, at)
}

proof fn wedges_fill_corner(first: Edge, second: Edge) {
  require first.to == second.from and first.from != first.to and second.from != second.to
  claim wedge(first, second, first.to) + wedge(first.reversed(), second.reversed(), first.to) == 1
}

// Two outlines run opposite ways through the start of `kept[at]`, and between them go round it.
pub proof fn both_go_clockwise(kept: [Edge], freed: [Edge], at: Int) {
  require is_closed(kept) and is_untangled(kept) and is_closed(freed) and is_untangled(freed)
  require 1 <= at < min(kept.size, freed.size)
  require freed[freed.size - at] == kept[at - 1].reversed()
  require freed[freed.size - at - 1] == kept[at].reversed()
  require winding(kept, kept[at].from) + winding(freed, kept[at].from) > 0
  claim is_clockwise(kept) and is_clockwise(freed)

  outside_by_corner(kept, at - 1, at, kept[at].from)
  outside_by_corner(freed, freed.size - at, freed.size - at - 1, kept[at].from)
  wedges_fill_corner(kept[at - 1], kept[at])
  same_all_round(kept, at - 1)
  same_all_round(freed, freed.size - at)
  outside_is_not_positive(kept)
  outside_is_not_positive(freed)

  // The windings outside the two add up to at least 0, and neither is positive.
  prove outside(kept, kept[0]) == 0 and outside(freed, freed[0]) == 0

  // No point's winding is less than that.
  prove every point: Point { winding(kept, point) >= 0 and winding(freed, point) >= 0 } by {
    no_less_than_outside(kept, point)
    no_less_than_outside(freed, point)
  }
}
