// The arithmetic that the other proofs about outlines rest on.
//
// A point's level is its place in reading order, but from right to left along each row. That's like
// tilting the rows a hair, so no two points are level, and a flat edge is no special case.
part of outline

spec fn level(point: Point) -> Int { point.y * (side + 1) - point.x }

proof fn levels_differ(a: Point, b: Point) { claim a == b or level(a) != level(b) }

spec fn drop(edge: Edge) -> Int { level(edge.to) - level(edge.from) }

spec fn sign(number: Int) -> Int {
  if number > 0 { 1 } else if number < 0 { -1 } else { 0 }
}

proof fn product_sign(a: Int, b: Int) {
  claim sign(a * b) == (if b > 0 { sign(a) } else if b < 0 { -sign(a) } else { 0 })
}

proof fn partway_by_levels(point: Point, edge: Edge) {
  claim is_partway(point, edge)
    == (edge.turn(point) == 0
      and (level(edge.from) < level(point) < level(edge.to)
        or level(edge.to) < level(point) < level(edge.from)))
}

// How far a point is from a line can be worked out from how far an edge's ends are.
proof fn turn_by_ends(line: Edge, edge: Edge, point: Point) {
  claim line.turn(point) * drop(edge) - edge.turn(point) * drop(line)
    == line.turn(edge.from) * (level(edge.to) - level(point))
      + line.turn(edge.to) * (level(point) - level(edge.from))
}
