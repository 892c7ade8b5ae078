fn edge(x1: Coordinate, y1: Coordinate, x2: Coordinate, y2: Coordinate) -> Edge {
  Edge { from: Point { x: x1, y: y1 }, to: Point { x: x2, y: y2 } }
}

test "an edge has the points between its ends, and none beside or beyond them" {
  slope = edge(0, 0, 6, 3)
  expect slope.has(Point { x: 4, y: 2 }) and slope.has(Point { x: 6, y: 3 })
  expect not slope.has(Point { x: 4, y: 3 }) and not slope.has(Point { x: 8, y: 4 })
}

test "edges are in line across a gap, but not if they're parallel or opposed" {
  expect edge(0, 0, 2, 1).is_in_line_with(edge(6, 3, 8, 4))
  expect not edge(0, 0, 2, 1).is_in_line_with(edge(8, 4, 6, 3))
  expect not edge(0, 0, 2, 1).is_in_line_with(edge(6, 4, 8, 5))
}

test "edges meet where they cross, touch or overlap" {
  base = edge(0, 5, 10, 5)
  expect base.meets(edge(5, 0, 5, 9)) and base.meets(edge(5, 0, 5, 5))
  expect base.meets(edge(8, 5, 12, 5)) and edge(2, 5, 3, 5).meets(base)
  expect not base.meets(edge(5, 0, 5, 4)) and not base.meets(edge(11, 0, 11, 9))
}

test "edges may be allowed to share a corner, but not to double back from it" {
  corner = Point { x: 10, y: 5 }
  expect not edge(0, 5, 10, 5).meets(edge(10, 5, 3, 9), allowed: [corner])
  expect edge(0, 5, 10, 5).meets(edge(10, 5, 3, 5), allowed: [corner])
}
