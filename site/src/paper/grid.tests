fn edge(x1: Coordinate, y1: Coordinate, x2: Coordinate, y2: Coordinate) -> Edge {
  Edge { from: Point { x: x1, y: y1 }, to: Point { x: x2, y: y2 } }
}

test "an edge has the points between its ends, and none beside or beyond them" {
  slope = edge(0, 0, 6, 3)
  expect slope.has(Point { x: 4, y: 2 }) and slope.has(Point { x: 6, y: 3 })
  expect not slope.has(Point { x: 4, y: 3 }) and not slope.has(Point { x: 8, y: 4 })
}

test "edges are in line across a gap, but not if they're parallel or opposed" {
  expect edge(0, 0, 2, 1).is_in_line_with(edge(6, 3, 8, 4))
  expect not edge(0, 0, 2, 1).is_in_line_with(edge(8, 4, 6, 3))
  expect not edge(0, 0, 2, 1).is_in_line_with(edge(6, 4, 8, 5))
}

test "edges meet where they cross, touch or overlap" {
  base = edge(0, 5, 10, 5)
  expect base.meets(edge(5, 0, 5, 9)) and base.meets(edge(5, 0, 5, 5))
  expect base.meets(edge(8, 5, 12, 5)) and edge(2, 5, 3, 5).meets(base)
  expect not base.meets(edge(5, 0, 5, 4)) and not base.meets(edge(11, 0, 11, 9))
}

test "edges may be allowed to share a corner, but not to double back from it" {
  corner = Point { x: 10, y: 5 }
  expect not edge(0, 5, 10, 5).meets(edge(10, 5, 3, 9), allowed: [corner])
  expect edge(0, 5, 10, 5).meets(edge(10, 5, 3, 5), allowed: [corner])
}

// A model that walks along the edge, one whole point at a time.
fn points_on(line: Edge) -> List<Point> {
  (across, down) = (line.to.x - line.from.x, line.to.y - line.from.y)
  steps = max(1, across.gcd(down))
  List.filled_by(steps + 1, at => Point {
    x: line.from.x + across / steps * at,
    y: line.from.y + down / steps * at,
  })
}

const dots = List.filled_by(25, at => Point { x: at % 5, y: at / 5 })
const small_edges = dots.flat_map(from => dots.map(to => Edge { from, to }))

test "every small edge has just the points that a walk along it visits" {
  for line in small_edges {
    expect dots.all(dot => line.has(dot) == points_on(line).has(dot))
  }
}

test "small edges are in line just if a walk along one can go on along the other" {
  lines = small_edges.filter(line => line.from != line.to)
  for line in lines {
    (start, next) = (line.from, points_on(line)[1])
    walk = List.filled_by(
      9,
      at => (start.x + (next.x - start.x) * (at - 4), start.y + (next.y - start.y) * (at - 4)),
    )
    for other in lines {
      places = (walk.find((other.from.x, other.from.y)), walk.find((other.to.x, other.to.y)))
      expect line.is_in_line_with(other) == (places is (some(first), some(last)) and first < last)
    }
  }
}

test "progress starts at zero, and grows with each point of a walk along an edge" {
  for line in small_edges.filter(line => line.from != line.to) {
    walk = points_on(line).map(point => line.progress(point))
    expect walk[0] == 0
    for at in 1..walk.size { expect walk[at] > walk[at - 1] }
  }
}
