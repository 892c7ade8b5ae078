// Exact geometry on the uncut sheet. Every coordinate is a whole number, so no paper is lost to
// rounding. x runs to the right and y runs down, as they do in SVG.

pub const units_per_mm = 20_000
pub const side_mm = 150
pub const side = side_mm * units_per_mm

pub type Coordinate = Int where 0 <= it <= side
pub data Point { x: Coordinate, y: Coordinate }

// An edge of a piece has its paper on the right, as one walks from `from` to `to`.
pub data Edge { from: Point, to: Point }

pub fn Edge.reversed(self) -> Edge { Edge { from: @to, to: @from } }

pub fn Edge.is_shorter_than(self, length: Coordinate) -> Bool {
  claim never panics

  (@to.x - @from.x).pow(2) + (@to.y - @from.y).pow(2) < length.pow(2)
}

// How many steps it takes from one whole point of the edge to the next, to get along all of it.
pub fn Edge.steps(self) -> Int { (@to.x - @from.x).gcd(@to.y - @from.y) }

// This is positive if the point is to the right of the edge's line, and zero if it's on that line.
pub fn Edge.turn(self, point: Point) -> Int {
  (@to.x - @from.x) * (point.y - @from.y) - (@to.y - @from.y) * (point.x - @from.x)
}

// This is zero at the edge's start, and grows as the point goes the way that the edge does.
pub fn Edge.progress(self, point: Point) -> Int {
  (@to.x - @from.x) * (point.x - @from.x) + (@to.y - @from.y) * (point.y - @from.y)
}

pub fn Edge.has(self, point: Point) -> Bool {
  min(@from.x, @to.x) <= point.x <= max(@from.x, @to.x)
    and min(@from.y, @to.y) <= point.y <= max(@from.y, @to.y)
    and @turn(point) == 0
}

// Whether the two edges lie on one line, and point the same way.
pub fn Edge.is_in_line_with(self, other: Edge) -> Bool {
  agreement = (@to.x - @from.x) * (other.to.x - other.from.x)
    + (@to.y - @from.y) * (other.to.y - other.from.y)
  @turn(other.from) == 0 and @turn(other.to) == 0 and agreement > 0
}

// The same, whichever way they point.
pub fn Edge.has_on_its_line(self, other: Edge) -> Bool {
  @turn(other.from) == 0 and @turn(other.to) == 0
}

fn Edge.separates(self, a: Point, b: Point) -> Bool {
  (first, second) = (@turn(a), @turn(b))
  (first < 0 and second > 0) or (first > 0 and second < 0)
}

// Whether the two edges cross or touch anywhere but at the `allowed` points.
pub fn Edge.meets(self, other: Edge, allowed: [Point] = []) -> Bool {
  (@separates(other.from, other.to) and other.separates(@from, @to))
    or @holds_an_end_of(other, allowed)
    or other.holds_an_end_of(self, allowed)
}

fn Edge.holds_an_end_of(self, other: Edge, allowed: [Point]) -> Bool {
  (@has(other.from) and not allowed.has(other.from))
    or (@has(other.to) and not allowed.has(other.to))
}

// The edge's term in the shoelace formula. Round an outline, these add up to twice its area.
pub fn Edge.sweep(self) -> Int { @from.x * @to.y - @to.x * @from.y }

// How the edge crosses a ray that goes right from the point: 1 downward, -1 upward, or else 0.
pub fn Edge.crossing(self, point: Point) -> Int {
  if @from.y <= point.y < @to.y and @turn(point) > 0 { return 1 }
  if @to.y <= point.y < @from.y and @turn(point) < 0 { return -1 }
  0
}

// The edges that join each point of a path to the next.
pub fn edges_along(path: [Point]) -> List<Edge> {
  require path.size >= 1

  List.filled_by(path.size - 1, i => Edge { from: path[i], to: path[i + 1] })
}
