// Of two edges that don't cross, the same one is to the east at every level that they share.
part of outline

spec fn downward(edge: Edge) -> Edge {
  if drop(edge) > 0 { edge } else { edge.reversed() }
}

// This is positive if the point is west of the edge's line.
spec fn westing(point: Point, edge: Edge) -> Int {
  opaque

  downward(edge).turn(point)
}

// How the edge passes just below a level: 1 downward, -1 upward, or else 0.
spec fn passing(edge: Edge, height: Int) -> Int {
  if level(edge.from) <= height < level(edge.to) { return 1 }
  if level(edge.to) <= height < level(edge.from) { return -1 }
  0
}

// One of the two is wholly on one side of the other's line, and that decides it.
spec fn is_east(edge: Edge, other: Edge) -> Bool {
  opaque

  if straddles(edge, other) {
    return westing(other.from, edge) + westing(other.to, edge) > 0
  }

  westing(edge.from, other) + westing(edge.to, other) < 0
}

proof fn crossing_by_levels(edge: Edge, point: Point) {
  claim edge.crossing(point)
    == (if westing(point, edge) > 0 { passing(edge, level(point)) } else { 0 })
}

proof fn westing_is_turn(point: Point, edge: Edge) {
  claim westing(point, edge) == (if drop(edge) > 0 { edge.turn(point) } else { -edge.turn(point) })
}

proof fn not_beside_itself(edge: Edge) {
  claim westing(edge.from, edge) == 0 and westing(edge.to, edge) == 0 and not is_east(edge, edge)
}

// This is positive if, at the point's level, the edge is east of the other.
spec fn lead(edge: Edge, other: Edge, point: Point) -> Int {
  opaque

  westing(point, edge) * drop(other).abs() - westing(point, other) * drop(edge).abs()
}

proof fn lead_by_ends(edge: Edge, other: Edge, point: Point) {
  spec (top, bottom) = (downward(edge).from, downward(edge).to)
  claim lead(edge, other, point) == -lead(other, edge, point)
  claim lead(other, edge, point)
    == westing(top, other) * (level(bottom) - level(point))
      + westing(bottom, other) * (level(point) - level(top))

  turn_by_ends(downward(other), downward(edge), point)
  prove drop(downward(edge)) == drop(edge).abs() and drop(downward(other)) == drop(other).abs()
}

spec fn reaches(edge: Edge, point: Point) -> Bool {
  edge.from != edge.to and level(downward(edge).from) <= level(point) <= level(downward(edge).to)
}

spec fn is_end(point: Point, edge: Edge) -> Bool { point == edge.from or point == edge.to }

// Both edges reach the point's level, and it isn't where they join.
spec fn are_abreast(a: Edge, b: Edge, point: Point) -> Bool {
  are_apart(a, b)
    and reaches(a, point)
    and reaches(b, point)
    and not (is_end(point, a) and is_end(point, b))
}

proof fn abreast_is_off_line(edge: Edge, other: Edge, point: Point) {
  require are_abreast(edge, other, point)
  claim other.turn(edge.from) != 0 or level(edge.from) != level(point)
  claim other.turn(edge.to) != 0 or level(edge.to) != level(point)
  claim other.turn(edge.from) != 0 or other.turn(edge.to) != 0

  // An end that's on the other's line, and level with part of it, would touch it.
  levels_differ(other.from, point)
  levels_differ(other.to, point)
  levels_differ(downward(edge).from, downward(other).from)
  in_line_both_ways(other, edge)
  partway_by_levels(edge.from, other)
  partway_by_levels(edge.to, other)
  partway_by_levels(other.from, edge)
  partway_by_levels(other.to, edge)
}

proof fn lead_from_one_side(edge: Edge, other: Edge, point: Point) {
  require are_abreast(edge, other, point) and not straddles(edge, other)
  claim lead(other, edge, point) != 0
  claim sign(lead(other, edge, point)) == sign(westing(edge.from, other) + westing(edge.to, other))

  (top, bottom) = (downward(edge).from, downward(edge).to)
  lead_by_ends(edge, other, point)
  product_sign(westing(top, other), level(bottom) - level(point))
  product_sign(westing(bottom, other), level(point) - level(top))

  // The lead weighs the westings of the two ends, which have the same sign.
  westing_is_turn(edge.from, other)
  westing_is_turn(edge.to, other)
  abreast_is_off_line(edge, other, point)
}

proof fn east_at_every_level(edge: Edge, other: Edge, point: Point) {
  require are_abreast(edge, other, point)
  claim lead(edge, other, point) != 0
  claim is_east(edge, other) == (lead(edge, other, point) > 0)

  if straddles(edge, other) {
    lead_from_one_side(other, edge, point)
  } else {
    lead_from_one_side(edge, other, point)
  }
}

// A point that's on one edge, or between the two, shows which is to the east.
proof fn east_from_between(edge: Edge, other: Edge, point: Point) {
  require are_abreast(edge, other, point)
  claim if westing(point, other) <= 0 <= westing(point, edge) { is_east(edge, other) }
  claim if westing(point, edge) <= 0 <= westing(point, other) { not is_east(edge, other) }

  east_at_every_level(edge, other, point)
  product_sign(westing(point, edge), drop(other).abs())
  product_sign(westing(point, other), drop(edge).abs())
}

// Where an outline turns back up or down, just one of the two edges is east of the other.
proof fn one_is_east(first: Edge, second: Edge) {
  require are_apart(first, second) and are_apart(second, first) and first.to == second.from
  require drop(first) < 0 < drop(second) or drop(second) < 0 < drop(first)
  claim is_east(first, second) != is_east(second, first)

  nearer = if drop(first).abs() < drop(second).abs() { first.from } else { second.to }
  east_at_every_level(first, second, nearer)
  east_at_every_level(second, first, nearer)
}
