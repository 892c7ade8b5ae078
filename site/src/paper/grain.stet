// Rounds a drawn line to whole points, in such a way that its edges can take a hinge later.
import ./grid { Point, side, units_per_mm }
import ./plane { Spot, spot_of }
import ./strokes { simplified }

// Corners are rounded to a grain of 1,000 units. An edge between two such corners passes through
// at least 1,000 whole points, whatever its slope, so a later cut can end exactly on it.
pub const grain = 1000
pub const grain_mm = F64(grain) / F64(units_per_mm)

pub fn is_on_grain(point: Point) -> Bool { point.x % grain == 0 and point.y % grain == 0 }

pub fn on_grain(spot: Spot) -> Point {
  x = (spot.x / grain_mm).round().to_int_clamped(0, side / grain)
  y = (spot.y / grain_mm).round().to_int_clamped(0, side / grain)
  Point { x: x * grain, y: y * grain }
}

// An end that's off the grain gets a short edge of its own, so that the long ones stay on it.
pub fn exact_path(from: Point, middle: [Spot], to: Point) -> List<Point> {
  var line: List<Spot> = middle
  if is_on_grain(from) { line.insert(0, spot_of(from)) }
  if is_on_grain(to) { line.push(spot_of(to)) }
  var path: List<Point> = [from]
  for point in simplified(line, grain_mm).map(on_grain) + [to] {
    if path.last() != point { path.push(point) }
  }

  path
}
