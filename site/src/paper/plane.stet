// Geometry on the table, in millimeters. The sheet lies with its top left corner at (0, 0).
import ./grid { Edge, Point, side, units_per_mm }

// Two figures that are this close differ only by the error of floating-point arithmetic.
pub const float_error = 1e-9

pub data Spot { x: F64, y: F64 }
pub Spot is vector

pub fn Spot.new(x: F64, y: F64) -> Spot { Spot { x, y } }

pub fn spot_of(point: Point) -> Spot { Spot(F64(point.x), F64(point.y)) / F64(units_per_mm) }

pub fn nearest_point(spot: Spot) -> Point {
  scaled = (spot * F64(units_per_mm)).rounded(1.0)
  Point { x: scaled.x.to_int_clamped(0, side), y: scaled.y.to_int_clamped(0, side) }
}

pub fn Spot.dot(self, other: Spot) -> F64 { @x * other.x + @y * other.y }

pub fn Spot.distance(self, other: Spot) -> F64 { (other - self).dot(other - self).sqrt() }

pub fn Spot.is_at(self, other: Spot) -> Bool { @distance(other) < float_error }

pub fn Spot.toward(self, other: Spot, share: F64) -> Spot { self + (other - self) * share }

pub fn Spot.rounded(self, step: F64) -> Spot {
  Spot((@x / step).round(), (@y / step).round()) * step
}

pub data Line { from: Spot, to: Spot }

pub fn line_of(edge: Edge) -> Line { Line { from: spot_of(edge.from), to: spot_of(edge.to) } }

pub fn Line.length(self) -> F64 { @from.distance(@to) }

pub fn Line.middle(self) -> Spot { @from.toward(@to, 0.5) }

// The spot that's this many millimeters along the line.
pub fn Line.at(self, distance: F64) -> Spot { @from.toward(@to, distance / @length()) }

// One millimeter square to the line, toward the side that an edge has its paper on.
pub fn Line.inward(self) -> Spot { Spot(@from.y - @to.y, @to.x - @from.x) / @length() }

// How far along the line the spot is, where `from` is 0 and `to` is 1.
pub fn Line.share(self, spot: Spot) -> F64 {
  along = @to - @from
  if @from == @to { 0.0 } else { (spot - @from).dot(along) / along.dot(along) }
}

// The closest spot on the line, as if that went on past its ends.
pub fn Line.foot(self, spot: Spot) -> Spot { @from.toward(@to, @share(spot)) }

pub fn Line.passes(self, spot: Spot) -> Bool { @foot(spot).is_at(spot) }

pub fn Line.nearest(self, spot: Spot) -> Spot { @from.toward(@to, @share(spot).clamp(0.0, 1.0)) }

pub fn Line.distance(self, spot: Spot) -> F64 { @nearest(spot).distance(spot) }

pub fn Line.mirror(self, spot: Spot) -> Spot { spot.toward(@foot(spot), 2.0) }

// Where the line crosses the level `y`, if it does.
pub fn Line.x_at(self, y: F64) -> F64? {
  if (@from.y <= y) == (@to.y <= y) { return none }
  @from.x + (@to.x - @from.x) * (y - @from.y) / (@to.y - @from.y)
}

pub fn sides_of(corners: [Spot]) -> List<Line> {
  List.filled_by(corners.size, at => Line {
    from: corners[at],
    to: corners[(at + 1) % corners.size],
  })
}

pub fn surrounds(sides: [Line], spot: Spot) -> Bool {
  sides.count(line => line.x_at(spot.y) is some(x) and x > spot.x) % 2 == 1
}

// How far the spot is inside the outline. It's negative outside.
pub fn depth_in(sides: [Line], spot: Spot) -> F64 {
  var gap = F64.infinity()
  for line in sides { gap = min(gap, line.distance(spot)) }
  if surrounds(sides, spot) { gap } else { -gap }
}

pub data Bounds { low: Spot, high: Spot }

pub fn bounds_of(corners: [Spot]) -> Bounds {
  var low = corners[0], high = corners[0]
  for corner in corners {
    low = Spot(min(low.x, corner.x), min(low.y, corner.y))
    high = Spot(max(high.x, corner.x), max(high.y, corner.y))
  }

  Bounds { low, high }
}

pub fn Bounds.has(self, spot: Spot) -> Bool {
  @low.x <= spot.x <= @high.x and @low.y <= spot.y <= @high.y
}
