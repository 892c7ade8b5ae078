// A cut's Width and Depth. A cut can go round a corner, so its deepest point may be behind its
// hinge.
import ./grid { Point, units_per_mm }
import ./plane { Spot, line_of, spot_of }
import ./sheet { Cut }

// These two are in millimeters.
pub fn width_of(cut: Cut) -> F64 { line_of(cut.hinge).length() }

pub fn depth_of(cut: Cut) -> F64 {
  F64(depth_times_width(cut)) / width_of(cut) / F64(units_per_mm * units_per_mm)
}

// In the grid's units this is a whole number, so it can be compared exactly.
pub fn depth_times_width(cut: Cut) -> Int {
  cut.path.map(point => offset_of(cut, point)).max() else panic("a cut has points")
}

// The point that's farthest from the hinge's line, or the middle of a flat stretch there.
pub fn deepest(cut: Cut) -> Spot {
  farthest = depth_times_width(cut)
  first = cut.path.find_where(point => offset_of(cut, point) == farthest) else panic("it's there")
  last = if offset_of(cut, cut.path[first + 1]) == farthest { first + 1 } else { first }
  spot_of(cut.path[first]).toward(spot_of(cut.path[last]), 0.5)
}

// How far the point is from the hinge's line, times the Width.
fn offset_of(cut: Cut, point: Point) -> Int { cut.hinge.turn(point).abs() }
