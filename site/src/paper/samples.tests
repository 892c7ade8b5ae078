// Cuts for the tests to share. All of their measurements are in millimeters.
import ./grid { Point, units_per_mm }
import ./sheet { Sheet }

pub fn path(corners: [(Int, Int)]) -> List<Point> {
  corners.map(((x, y)) => Point { x: x * units_per_mm, y: y * units_per_mm })
}

// A rectangle that's cut from the top edge.
pub fn notch(left: Int, right: Int, depth: Int) -> List<Point> {
  path([(left, 0), (left, depth), (right, depth), (right, 0)])
}

pub fn sheet_with(paths: [List<Point>]) -> Sheet {
  var made = Sheet()
  for each_path in paths {
    made.cut(each_path) catch reason { panic("{reason.title}") }
  }

  made
}
