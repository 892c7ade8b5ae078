// Cuts for the tests to share. All of their measurements are in millimeters.
import ./grid { Point, units_per_mm }
import ./plane { Spot }
import ./sheet { Sheet }

pub fn path(corners: [(Int, Int)]) -> List<Point> {
  corners.map(((x, y)) => Point { x: x * units_per_mm, y: y * units_per_mm })
}

// A rectangle that's cut from the top edge.
pub fn notch(left: Int, right: Int, depth: Int) -> List<Point> {
  path([(left, 0), (left, depth), (right, depth), (right, 0)])
}

pub fn sheet_with(paths: [List<Point>]) -> Sheet {
  var made = Sheet()
  for each_path in paths {
    made.cut(each_path) catch reason { panic("{reason.title}") }
  }

  made
}

pub fn spots(corners: [(Int, Int)]) -> List<Spot> { corners.map(((x, y)) => Spot(F64(x), F64(y))) }

// The corners to the nearest millimeter, sorted, so that it doesn't matter where a ring starts.
pub fn whole_corners(corners: [Spot]) -> List<(Int, Int)> {
  var found = List<(Int, Int)>()
  for corner in corners {
    whole = (corner.x.round().to_int_clamped(), corner.y.round().to_int_clamped())
    if not found.has(whole) { found.push(whole) }
  }

  found.sorted()
}
