test "the square surrounds its own area, clockwise" {
  expect double_area(square()) == 2 * side * side
  expect winding(square(), Point { x: 7, y: 9 }) == 1
  expect winding(backward(square()), Point { x: 7, y: 9 }) == -1
}

test "two points on one edge divide an outline into a short arc and a long one" {
  (start, end) = (Point { x: side, y: 10 }, Point { x: side, y: 30 })
  (near, far) = arcs(square(), start, end)
  expect near == [Edge { from: start, to: end }]
  expect far.size == 5 and far[0].from == end and far[4].to == start
}

test "arcs from corner to corner add no empty edges" {
  ring = square()
  (near, far) = arcs(ring, ring[3].from, ring[3].to)
  expect near == ring[3..] and far == ring[..3]
}
